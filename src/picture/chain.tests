// These compare the finished chart with the diary and the printed story.
import /src/looking { Thing, hovers, number, placed, texts, things, words }
import /src/picture
import /src/reading { time_after, told }
import /src/seeds { Seed }

// The chart as a reader has it, with the evening that it should show.
data Reading {
  drawn: List<Thing>,
  lettering: List<Text>,
  people: Cast,
  entries: List<Entry>,
  start: Int,
}

fn read_chart(seed: Seed) -> Reading {
  (story, setup, night) = told(seed)
  Reading {
    drawn: things(seed),
    lettering: texts(picture.draw(seed).cut_text(">The Chain<").1 else panic("there's a chart")),
    people: setup.cast,
    entries: night.diary.entries,
    start: time_after(story, "At"),
  }
}

fn Reading.time(self, minute: Int) -> Text {
  "{(@start + minute) / 60}:{((@start + minute) % 60).zero_pad(2)}"
}

fn Reading.name(self, who: Role) -> Text { @people.person(who).name }

fn Reading.only(self, hover: Str) -> Thing {
  [thing] = @drawn.filter(thing => thing.hover == hover) else panic("it isn't drawn once: {hover}")
  thing
}

// The name and title at the left of each line, with the name's baseline.
fn Reading.margin(self) -> List<(Text, Int)> {
  in_margin = @lettering.filter(text => number(text, "x") < 100)
  in_margin.chunks(2).map(pair => ("{words(pair[0])}, {words(pair[1])}", number(pair[0], "y")))
}

// Whether this point is level with that person's name, and at that minute by the printed clock.
fn Reading.is_at(self, point: Point, who: Role, minute: Int) -> Bool {
  clock = @lettering.filter(text => words(text).size == 4 and words(text)[1] == ':')
  (first, last) = (clock[0], clock[clock.size - 1])
  (early, late) = (time_after("At {words(first)}", "At"), time_after("At {words(last)}", "At"))
  (x0, x1) = (number(first, "x"), number(last, "x"))
  x = x0 + (@start + minute - early) * (x1 - x0) / (late - early)
  (point.x - x).abs() <= 3
    and left <= point.x <= right
    and @margin()
      .any(((label, y)) => label.starts_with("{@name(who)}, ") and (point.y - y).abs() < 9)
}

test "everyone who found out has a line, the earliest first and then by name" (seed: Seed) {
  chart = read_chart(seed)
  var expected = List<(Int, Text)>()
  for role in Role.all {
    first = chart.entries.first_where(entry => entry.who == role) else continue
    expected.push((first.minute, "{chart.name(role)}, {chart.people.person(role).title}"))
  }

  expect chart.margin().map(line => copy line.0) == expected.sorted().map(line => copy line.1)
  expect chart.margin().map(line => line.1).is_sorted()
}

test "each finding-out is drawn once, on its person's line at its time, and no other is" (
  seed: Seed,
) {
  chart = read_chart(seed)
  for entry in chart.entries {
    subject = "{chart.time(entry.minute)} {chart.name(entry.who)}"
    if entry.what is :was_told(by, _) {
      thing = chart.only("{subject} is told by {chart.name(by)}")
      expect chart.is_at(placed(thing.markup, "teller")[0], by, entry.minute)
      expect chart.is_at(placed(thing.markup, "whisper")[0], entry.who, entry.minute)
    } else if entry.what is :smelled {
      mark = if entry.who is :manager | :neighbor { "objection" } else { "whiff" }
      expect chart.is_at(
        placed(chart.only("{subject} smells it").markup, mark)[0],
        entry.who,
        entry.minute,
      )
    }
  }

  expect chart.drawn.count(
    thing => thing.hover.ends_with(" smells it") or thing.hover.contains(" is told by ")
  ) == chart.margin().size
}

fn count(seed: Seed, phrase: Str) -> Int { hovers(seed).count(hover => hover.contains(phrase)) }

test "the ticket's evenings have these lines and whispers" {
  (seed, lines, whispers) = each((8, 12, 1), (55, 12, 0), (1, 11, 2))
  expect read_chart(Seed(seed)).margin().size == lines
    and count(Seed(seed), " is told by ") == whispers
}

test "Suda comes before Wendell in seed 8, and seed 1's manager has no line" {
  expect read_chart(8).margin()[..5].map(line => "{line.0.cut(',').0}")
    == ["Suda", "Wendell", "Lucia", "Effie", "Mrs. Pillai"]
  expect hovers(8).has("6:21 Wendell smells it") and hovers(8).has("6:23 Lucia is told by Wendell")
  expect not picture.draw(1).contains("the manager")
}

test "the clock runs on for someone who smells it after he has arrived" {
  chart = read_chart(56374)
  last = chart.entries.last_where(entry => entry.what is :smelled) else panic("someone does")
  expect last.minute > chapters.arrival(told(56374).2)
  thing = chart.only("{chart.time(last.minute)} {chart.name(last.who)} smells it")
  expect left < number(thing.markup, "x") <= right
}
