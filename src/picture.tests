import codec
import sha256
import ./evening
import ./looking { attribute, number, picture_of, placed, texts, things, words }
import ./picture/shades { Shade }
import ./reading { told }
import ./seeds { Seed }

test "the picture is headed with the title, the couple and the seed" (seed: Seed) {
  people = evening.draw_setup(seed).cast
  svg = picture_of(seed)
  expect svg.contains(">Nobody Noticed the Durian</text>")
  expect svg.contains(">{people.husband} and {people.wife.name}, of {people.home}</text>")
  expect svg.contains(", seed {seed}</text>")
}

test "the same seed draws the same picture" (seed: Seed) {
  expect picture_of(seed) == picture_of(seed)
}

// If you change the picture on purpose, look at seed 1348 again, and then change the hash.
test "seed 1348's picture is kept byte for byte" {
  expect codec.hex(sha256.sha256(picture_of(1348)))
    == "c2e75953402d0742f6031e0c3a6fdd78c63d33175d520af424d64174854adf91"
}

test "the picture needs no script and no other file" (seed: Seed) {
  svg = picture_of(seed)
  expect ["<script", "<image", "@import"].all(tag => not svg.contains(tag))
  expect svg.count("href=") == svg.count("href=\"#") and svg.count("url(") == svg.count("url(#")
  for use in svg.split_text("href=\"#").list()[1..] {
    expect svg.count(" id=\"{use.cut('"').0}\"") == 1
  }
}

test "the key has every shade and every mark" {
  legend = picture_of(8).cut_text(">Key<").1?.cut_text("<title>").0 else panic("there's a key")
  for shade in Shade.all {
    expect legend.contains("fill=\"{shade.fill}\"") and legend.contains(">{shade.word()}: ")
  }

  for figure in "him her whiff objection whisper teller heart saucer half".words() {
    expect not placed(legend, figure).is_empty()
  }

  expect legend.contains("url(#arrowhead)")
}

test "nothing is drawn twice, or besides the things that the evening has" (seed: Seed) {
  (story, setup, night) = told(seed)
  drawn = things(seed)
  found = drawn.map(thing => copy thing.hover)
  in_cutaways = (setup.route.legs.size + 1) * (19 + 1)
  in_chart = night.diary.entries.count(entry => entry.what is not :objected)
  halves = found.count(hover => hover.starts_with("Half for "))
  expect found.size == in_cutaways + in_chart + story.count("* For ") + halves + 1
  expect Set.of(found).size == found.size

  // Every mark belongs to one of those, apart from the key's.
  evening_only = picture_of(seed).cut_text(">Key<").0
  for figure in "him whiff objection whisper teller heart saucer half".words() {
    expect placed(evening_only, figure).size
      == drawn.sum(thing => placed(thing.markup, figure).size)
  }
}

// The most room that a <text> could take. slow/measure_text.sh has a browser measure it.
fn extent(text: Str) -> Rect {
  (x, y, size) = (number(text, "x"), number(text, "y"), number(text, "font-size"))
  expect size >= 12
  width = ink.widest(words(text), size)
  left = match attribute(text, "text-anchor") {
    "start" => x
    "end" => x - width
    else => x - width / 2
  }

  Rect {
    left,
    top: y - (size * 93).ceil_div(100),
    right: left + width,
    bottom: y + size.ceil_div(4),
  }
}

fn check_lettering(svg: Str) {
  height = number(svg, "height")
  expect attribute(svg, "viewBox") == "0 0 1600 {height}"
  boxes = texts(svg).map(text => (words(text), extent(text)))
  for index, (said, a) in boxes {
    expect 40 <= a.left and a.right <= 1560 and 40 <= a.top and a.bottom <= height - 40
    for (other, b) in boxes[..index] {
      if a.left < b.right and b.left < a.right and a.top < b.bottom and b.top < a.bottom {
        panic("\"{said}\" overlaps \"{other}\"")
      }
    }
  }
}

test "no text is under 12 pixels, overlaps other text or leaves the page" (seed: Seed) {
  check_lettering(picture_of(seed))
}

// The most kindnesses, the most from one person, the longest evening and the shortest, in the first
// 200,000, and then the longest seed.
test "no text is too small, overlaps or leaves the page on the busiest evenings" {
  check_lettering(picture_of(each(4, 21958, 6825, 28370, 18446744073709551615)))
}

test "no text is too small, overlaps or leaves the page with the longest heading" {
  check_lettering(picture_of(18446744073709551615, 24))
}
