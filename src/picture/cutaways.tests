// These compare the finished picture with the printed story and with the air.
import /src/looking { Thing, attribute, hovers, number, picture_of, placed, texts, things, words }
import /src/reading { clock_of, paragraphs, told }
import /src/seeds { Seed }

// Each chapter's heading, with the first time that begins a paragraph in it, if one does.
fn openings(seed: Seed) -> List<(Text, Text)> {
  var found = List<(Text, Text)>(), heading: Text? = none
  for paragraph in paragraphs(seed) {
    if paragraph.cut_text(" ---") is (title, some(_)) { heading = title }
    if paragraph[0].is_digit() and paragraph[1] == ':' and heading.take() is some(title) {
      found.push((title, paragraph.first_bytes(4)))
    }
  }

  found
}

fn cutaway_times(seed: Seed) -> List<Text> {
  hovers(seed).filter(hover => hover.contains(" he is in ")).map(hover => "{hover.first_bytes(4)}")
}

test "each chapter but the last has a cutaway, with its title and its first time" (seed: Seed) {
  lettering = texts(picture_of(seed)).map(text => words(text).upper_ascii())
  expected = openings(seed)
  expect expected.size == told(seed).0.count("~ What happened ~") - 1
  expect cutaway_times(seed) == expected.map(opening => copy opening.1)
  for (title, time) in expected {
    expect lettering.find(title) is some(at) and lettering[at + 1] == time
  }
}

fn is_inside(point: Point, thing: Thing) -> Bool {
  0 < point.x - number(thing.markup, "x") < number(thing.markup, "width")
    and 0 < point.y - number(thing.markup, "y") <= number(thing.markup, "height")
}

test "every place is shaded by the air in that minute, and the couple are in theirs" (seed: Seed) {
  (page, _, night) = told(seed)
  drawn = things(seed)
  wives = placed(picture_of(seed), "her")
  for index, (_, time) in openings(seed) {
    now = night.minutes[clock_of(page).minute(time)]
    [him] = drawn.filter(thing => thing.hover == "{time} he is in {now.fruit.title}")
      else panic("he's drawn once")

    for place in Place.all {
      if place == :street { continue }
      [area] = drawn.filter(thing => thing.hover.starts_with("{time} {place.title}: "))
        else panic("each place is drawn once")

      (word, shade) = match now.air.at(place) {
        0 => ("none", Shade.none_at_all)
        1..=999 => ("faint", Shade.faint)
        1000..=9999 => ("plain", Shade.plain)
        else => ("strong", Shade.strong)
      }

      expect area.hover.ends_with(": {word}") and attribute(area.markup, "fill") == shade.fill
      if place == now.fruit { expect is_inside(placed(him.markup, "him")[0], area) }
      if place == :her_room { expect is_inside(wives[index], area) }
    }
  }
}

test "seeds 8, 55 and 1 have their known cutaways" {
  expect cutaway_times(8) == ["6:21", "6:25", "6:31", "6:35", "6:38", "6:46", "6:52", "6:53"]
  expect hovers(8).has("6:21 he is in the porch") and hovers(8).has("6:21 her room: none")
  expect cutaway_times(55).size == 6 and cutaway_times(1).size == 7
  expect cutaway_times(1).last() == "7:07"
}
