import ./looking { hovers, placed, things }
import ./picture/shades { Shade }
import ./reading { told }

test "it's headed with the title, the couple and the seed" (seed: Seed) {
  people = evening.draw_setup(seed).cast
  svg = draw(seed)
  expect svg.contains(">Nobody Noticed the Durian</text>")
  expect svg.contains(">{people.husband} and {people.wife.name}, of {people.home}</text>")
  expect svg.contains(", seed {seed}</text>")
}

test "the same seed draws the same picture" (seed: Seed) { expect draw(seed) == draw(seed) }

test "it needs no script and no other file" (seed: Seed) {
  svg = draw(seed)
  expect ["<script", "<image", "<style"].all(tag => not svg.contains(tag))
  expect svg.count("href=") == svg.count("href=\"#") and svg.count("url(") == svg.count("url(#")
  for use in svg.split_text("href=\"#").list()[1..] {
    expect svg.count(" id=\"{use.cut('"').0}\"") == 1
  }
}

test "the key has every shade and every mark" {
  legend = draw(8).cut_text(">Key<").1?.cut_text("<title>").0 else panic("there's a key")
  for shade in Shade.all {
    expect legend.contains("fill=\"{shade.fill}\"") and legend.contains(">{shade.word()}: ")
  }

  for figure in "him her whiff objection whisper teller heart saucer half".words() {
    expect not placed(legend, figure).is_empty()
  }

  expect legend.contains("url(#arrowhead)")
}

test "nothing is drawn twice, or besides the things that the evening has" (seed: Seed) {
  (story, setup, night) = told(seed)
  found = hovers(seed)
  in_cutaways = (setup.route.legs.size + 1) * (19 + 1)
  in_chart = night.diary.entries.count(entry => entry.what is not :objected)
  halves = found.count(hover => hover.starts_with("Half for "))
  expect found.size == in_cutaways + in_chart + story.count("* For ") + halves + 1
  expect Set.of(found).size == found.size

  // Every mark belongs to one of those, apart from the key's.
  evening_only = draw(seed).cut_text(">Key<").0
  for figure in "him whiff objection whisper teller heart saucer half".words() {
    expect placed(evening_only, figure).size
      == things(seed).sum(thing => placed(thing.markup, figure).size)
  }
}
