// These compare the finished chart with the diary and the printed story.
import /src/looking { Thing, attribute, hovers, number, picture_of, placed, texts, things, words }
import /src/reading { PrintedClock, clock_of, told }
import /src/seeds { Seed }

// The chart as a reader has it, with the evening that it should show.
data Reading {
  drawn: List<Thing>,
  lettering: List<Text>,
  people: Cast,
  entries: List<Entry>,
  clock: PrintedClock,
}

fn read_chart(seed: Seed) -> Reading {
  (story, setup, night) = told(seed)
  Reading {
    drawn: things(seed),
    lettering: texts(picture_of(seed).cut_text(">The Chain<").1 else panic("there's a chart")),
    people: setup.cast,
    entries: night.diary.entries,
    clock: clock_of(story),
  }
}

fn Reading.name(self, who: Role) -> Text { @people.person(who).name }

fn Reading.only(self, hover: Str) -> Thing {
  [thing] = @drawn.filter(thing => thing.hover == hover) else panic("it isn't drawn once: {hover}")
  thing
}

// The name and title at the left of each line, with the name's baseline.
fn Reading.margin(self) -> List<(Text, Int)> {
  in_margin = @lettering.filter(text => number(text, "x") < 100)
  in_margin.chunks(2).map(pair => ("{words(pair[0])}, {words(pair[1])}", number(pair[0], "y")))
}

// Whether this point is level with that person's name, and at that minute by the printed clock.
fn Reading.is_at(self, point: Point, who: Role, minute: Int) -> Bool {
  times = @lettering.filter(text => words(text).size == 4 and words(text)[1] == ':')
  (first, last) = (times[0], times[times.size - 1])
  (early, late) = (@clock.minute(words(first)), @clock.minute(words(last)))
  (x0, x1) = (number(first, "x"), number(last, "x"))
  x = x0 + (minute - early) * (x1 - x0) / (late - early)
  (point.x - x).abs() <= 3
    and left <= point.x <= right
    and @margin()
      .any(((label, y)) => label.starts_with("{@name(who)}, ") and (point.y - y).abs() < 9)
}

test "everyone who found out has a line, the earliest first and then by name" (seed: Seed) {
  chart = read_chart(seed)
  var expected = List<(Int, Text)>()
  for role in Role.all {
    first = chart.entries.first_where(entry => entry.who == role) else continue
    expected.push((first.minute, "{chart.name(role)}, {chart.people.person(role).title}"))
  }

  expect chart.margin().map(line => copy line.0) == expected.sorted().map(line => copy line.1)
  expect chart.margin().map(line => line.1).is_sorted()
}

test "each finding-out is drawn once, on its person's line at its time, and no other is" (
  seed: Seed,
) {
  chart = read_chart(seed)
  for entry in chart.entries {
    subject = "{chart.clock.time(entry.minute)} {chart.name(entry.who)}"
    if entry.what is :was_told(by, _) {
      thing = chart.only("{subject} is told by {chart.name(by)}")
      expect chart.is_at(placed(thing.markup, "teller")[0], by, entry.minute)
      expect chart.is_at(placed(thing.markup, "whisper")[0], entry.who, entry.minute)
    } else if entry.what is :smelled {
      mark = if entry.who is :manager | :neighbor { "objection" } else { "whiff" }
      expect chart.is_at(
        placed(chart.only("{subject} smells it").markup, mark)[0],
        entry.who,
        entry.minute,
      )
    }
  }

  expect chart.drawn.count(
    thing => thing.hover.ends_with(" smells it") or thing.hover.contains(" is told by ")
  ) == chart.margin().size
}

fn count(seed: Seed, phrase: Str) -> Int { hovers(seed).count(hover => hover.contains(phrase)) }

test "the charts of seeds 8, 55 and 1 have their known numbers of lines and whispers" {
  (seed, lines, whispers) = each((8, 12, 1), (55, 12, 0), (1, 11, 2))
  expect read_chart(Seed(seed)).margin().size == lines
    and count(Seed(seed), " is told by ") == whispers
}

test "Suda comes before Wendell in seed 8, and seed 1's manager has no line" {
  expect read_chart(8).margin()[..5].map(line => "{line.0.cut(',').0}")
    == ["Suda", "Wendell", "Lucia", "Effie", "Mrs. Pillai"]
  expect hovers(8).has("6:21 Wendell smells it") and hovers(8).has("6:23 Lucia is told by Wendell")
  expect not picture_of(1).contains("the manager")
}

test "the clock runs on for someone who smells it after he has arrived" {
  chart = read_chart(56374)
  last = chart.entries.last_where(entry => entry.what is :smelled) else panic("someone does")
  expect last.minute > chapters.arrival(told(56374).2)
  thing = chart.only("{chart.clock.time(last.minute)} {chart.name(last.who)} smells it")
  expect left < number(thing.markup, "x") <= right
}

// Where the arrow in this markup starts, bends and ends, if there is one.
fn arrow_in(markup: Str) -> (Point, Point, Point)? {
  tag = try markup.split('<').first_where(tag => tag.contains("arrowhead"))
  steps = attribute(tag, "d").replace("M", "").replace("Q", " ")
  [x0, y0, x1, y1, x2, y2] = steps.words().filter_map(word => word.to_int()) else panic("one curve")
  (Point { x: x0, y: y0 }, Point { x: x1, y: y1 }, Point { x: x2, y: y2 })
}

fn is_beside(a: Point, b: Point) -> Bool { (a.x - b.x).abs() <= 14 and (a.y - b.y).abs() <= 14 }

// The mark that's drawn for an entry. An objection's is where the objector smelled it.
fn Reading.mark(self, entry: Entry) -> Thing {
  subject = "{@clock.time(entry.minute)} {@name(entry.who)}"
  :helped(kindness) = entry.what else return @only("{subject} smells it")
  cause = @entries[kindness.cause else return @only("{subject} helps: {kindness.mercy.caption}")]
  @only(
    "{subject} helps, because of {@name(cause.who)} at {@clock.time(cause.minute)}: {kindness.mercy.caption}"
  )
}

fn center(thing: Thing) -> Point {
  (placed(thing.markup, "heart") + placed(thing.markup, "objection"))[0]
}

fn check_kindnesses(seed: Seed) {
  chart = read_chart(seed)
  for entry in chart.entries {
    :helped(kindness) = entry.what else continue
    thing = chart.mark(entry)
    heart = center(thing)
    expect chart.is_at(heart, entry.who, entry.minute)

    caption = "{chart.clock.time(entry.minute)} {kindness.mercy.caption}"
    [label] = chart.lettering.filter(text => words(text) == caption) else panic("one caption")
    expect (number(label, "x") - heart.x).abs() <= 8 and (number(label, "y") - heart.y).abs() < 70

    expect (arrow_in(thing.markup) is none) == (kindness.cause is none)
    if arrow_in(thing.markup) is some((from, _, to)) and kindness.cause is some(cause) {
      expect is_beside(from, center(chart.mark(chart.entries[cause]))) and is_beside(to, heart)
    }
  }

  expect chart.drawn.count(thing => thing.hover.contains(" helps"))
    == chart.entries.count(entry => entry.what is :helped(_))
}

test "each kindness is drawn once, with its caption and an arrow from its cause" (seed: Seed) {
  check_kindnesses(seed)
}

// These have the most kindnesses, the most from one person, and the longest aftermath, in the
// first 200,000.
test "each kindness is drawn once, with its caption and arrow, on the busiest evenings" {
  check_kindnesses(each(4, 21958, 6825))
}

// This goes by the picture alone.
test "no heart is left of where its line starts, and every arrow runs to the right" (seed: Seed) {
  drawn = things(seed)
  starts = drawn.flat_map(thing => {
    ["whiff", "objection", "whisper"].flat_map(figure => placed(thing.markup, figure))
  })

  for thing in drawn {
    for mark in placed(thing.markup, "heart") + placed(thing.markup, "teller") {
      expect starts.any(start => start.y == mark.y and start.x <= mark.x)
    }

    if arrow_in(thing.markup) is some((from, bend, to)) {
      expect from.x <= bend.x <= to.x and from.x < to.x
    }
  }
}

test "the charts of seeds 8, 55 and 1 have their known numbers of kindnesses and arrows" {
  (seed, kindnesses, arrows) = each((8, 14, 7), (55, 9, 4), (1, 11, 5))
  expect count(Seed(seed), " helps") == kindnesses
  expect count(Seed(seed), ", because of ") == arrows
  expect things(Seed(seed)).sum(thing => thing.markup.count("url(#arrowhead)")) == arrows
}

test "the kindnesses of seeds 8, 55, 1 and 4 are drawn with their known causes and times" {
  expect hovers(8).has("6:21 Wendell helps: the little one")
  expect hovers(8).has("6:24 Lucia helps, because of Wendell at 6:21: the cot")
  expect count(55, "6:39 Casimir helps, because of Mrs. Rasmussen at 6:32: ") == 1
  expect count(55, "6:46 Signe helps, because of Casimir at 6:39: ") == 1
  expect count(55, "6:49 Mr. Grimaldi helps: ") == 1
  for name in ["Anton", "Marguerite", "Nell"] {
    expect count(55, "{name} smells it") == 1 and count(55, "{name} helps") == 0
  }

  expect hovers(1).count(hover => hover.starts_with("7:07 ") and hover.contains(" helps")) == 2
  expect count(4, " helps") == 19
}

fn check_arrowheads(seed: Seed) {
  drawn = things(seed).filter(thing => thing.hover.contains(" helps"))
  for (_, bend, tip) in drawn.filter_map(thing => arrow_in(thing.markup)) {
    // This is the middle of the arrowhead.
    (dx, dy) = (bend.x - tip.x, bend.y - tip.y)
    length = (dx * dx + dy * dy).isqrt()
    head = Point { x: tip.x + 6 * dx / length, y: tip.y + 6 * dy / length }
    for thing in drawn {
      // A kindness's first shape is the room for its caption.
      (x, y) = (head.x - number(thing.markup, "x"), head.y - number(thing.markup, "y"))
      expect not (-2 < x < number(thing.markup, "width") + 2
        and -2 < y < number(thing.markup, "height") + 2)
    }
  }
}

test "no caption hides the head of an arrow" (seed: Seed) { check_arrowheads(seed) }

test "the caption of the five sieves doesn't hide the head of an arrow in seed 6825" {
  check_arrowheads(6825)
}
