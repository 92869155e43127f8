// The first tests here make up the air. The rest read the reports off the finished page, and
// compare them with the evening.
import random
import /src/air { Air }
import /src/reading { clock_of, paragraphs, told }
import /src/seeds { Seed }
import ./chapters

fn minutes_of(airs: [Air]) -> List<Snapshot> {
  airs.map(air => Snapshot { fruit: :lobby, scene: none, air })
}

test "a report names the rooms that have just been reached, and the highest duct" {
  var before = Air.new(), cards = Deck.new(random.new(1)), climb = Climb.new()
  before.release(:lobby, 1000)
  var now = copy before
  unchanged = minutes_of([before, now])
  expect climb.advance([], unchanged, 1, 2) is none
  expect worded(edit cards, "7:05", rooms_reached(unchanged, 1, 2), none) is none

  for place in [Place.office, :first_duct, :second_duct, :her_room] { now.release(place, 1000) }
  now.release(:kitchen, 999)
  minutes = minutes_of([before, now])
  duct = climb.advance([], minutes, 1, 2)
  new_rooms = rooms_reached(minutes, 1, 2)
  text = worded(edit cards, "7:05", new_rooms, duct) else panic("there's news")
  expect text.starts_with("By 7:05 the smell had ")
  expect text.ends_with(" the office, and had climbed as far as the second-floor duct.")
  expect not text.contains("lobby") and not text.contains("her room")
}

test "a room that clears and fills again is named only the first time" {
  var full = Air.new()
  full.release(:office, 1000)
  minutes = minutes_of([Air.new(), full, Air.new(), full])
  expect rooms_reached(minutes, 1, 3) == [:office]
  expect rooms_reached(minutes, 3, 4) == []
}

// Minutes 0 to 6, in all but the first of which this duct can be smelled.
fn filling(duct: Place) -> List<Snapshot> {
  var full = Air.new()
  full.release(duct, 1000)
  minutes_of(List.filled_by(7, minute => if minute == 0 { Air.new() } else { copy full }))
}

test "a lower duct is named only if it's above the last, and nobody above it has smelled it" {
  var climb = Climb.new()
  minutes = filling(:second_duct)
  maid = Entry { minute: 5, who: :maid, place: :third_floor, what: :smelled }
  expect climb.advance([maid], minutes, 1, 6) is none
  expect climb.advance([maid], minutes, 1, 5) == :second_duct
  expect climb.advance([], minutes, 1, 7) is none
}

test "her floor waits for her nose, and is then reported once, even with no other news" {
  var climb = Climb.new(), cards = Deck.new(random.new(1))
  minutes = filling(:fourth_duct)
  wife = Entry { minute: 5, who: :wife, place: :her_room, what: :smelled }
  expect climb.advance([wife], minutes, 1, 5) is none

  duct = climb.advance([wife], minutes, 5, 6)
  expect worded(edit cards, "7:05", [], duct)
    == "By 7:05 the smell had climbed as far as the fourth-floor duct."
  expect climb.advance([wife], minutes, 1, 7) is none
}

// A paragraph that says where the smell has got to. `floor` is that of the duct that it names.
data Report { words: Text, time: Text, minute: Int, floor: Int?, next_heading: Text }

// The story's reports. It checks that a duct is named only at the end of one.
fn reports(seed: Seed) -> List<Report> {
  printed = paragraphs(seed)
  clock = clock_of(printed.join(" "))
  var found = List<Report>()
  for index, words in printed {
    duct = Place.all.first_where(place => words.ends_with(" had climbed as far as {place.title}."))
    climbs = if duct is none { 0 } else { 1 }
    expect words.count("climbed as far as") == climbs and words.count("-floor duct") == climbs

    if duct is none and not words.starts_with("By ") { continue }
    ["By", time, "the", "smell", "had", ..] = words.words().list() else panic("it opens so")
    next_heading = printed[index + 1]
    found.push(Report { words, time, minute: clock.minute(time), floor: duct?.floor, next_heading })
  }

  found
}

// What's reported at this time, if anything is.
fn said_at(printed: [Report], time: Str) -> Text? {
  copy printed.first_where(report => report.time == time)?.words
}

// Each floor that the smell is said to have climbed to, after the time of its report.
fn climb_in(printed: [Report]) -> List<(Text, Int)> {
  printed.filter_map(report => (report.time, try report.floor))
}

test "the smell doesn't go back down to the third floor" {
  printed = reports(46)
  expect climb_in(printed) == [("7:23", 4)]
  expect said_at(printed, "7:30") == "By 7:30 the smell had been shown into the stairwell."
}

test "the smell doesn't reach the fourth floor twice, and a report with no other news goes" {
  printed = reports(9)
  expect climb_in(printed) == [("6:44", 4)]
  expect said_at(printed, "6:54") is none
}

test "the smell isn't put at the third floor when she has smelled it on the fourth" {
  printed = reports(23)
  expect climb_in(printed) == [("8:23", 4)]
  expect said_at(printed, "8:34")
    == "By 8:34 the smell had let itself into the boiler room and the stairwell."
}

test "a chapter that ends in the very minute when she smells it reports her floor" {
  printed = reports(1)
  expect told(1).0.contains("had known since 6:42, when he was in the porch")
  expect climb_in(printed) == [("6:42", 4)]
  expect said_at(printed, "6:46")
    == "By 6:46 the smell had put its feet up in the lounge and the office."
}

test "seed 7 names one duct, at the end of the chapter in which she smells it" {
  expect climb_in(reports(7)) == [("8:17", 4)]
}

test "the reported climb never goes down or repeats itself" (seed: Seed) {
  floors = reports(seed).filter_map(report => report.floor)
  expect not floors.is_empty()
  expect floors.is_sorted() and Set.of(floors).size == floors.size
}

test "the smell is never said to be lower than someone who has smelled it" (seed: Seed) {
  (_, _, night) = told(seed)
  for report in reports(seed) {
    floor = report.floor else continue
    for entry in night.diary.entries {
      if entry.what is :smelled and entry.minute <= report.minute {
        expect entry.place.floor <= floor
      }
    }
  }
}

test "the climb ends on her floor, in the first chapter by whose end she knows" (seed: Seed) {
  (story, setup, night) = told(seed)
  [smelled] = night.diary.entries.filter(entry => entry.who == :wife) else panic("one entry")
  ends = chapters.cut(setup.route, night).map(chapter => chapter.until - 1)
  end = ends.first_where(minute => minute >= smelled.minute) else panic("she knows before he's in")
  expect climb_in(reports(seed)).last() == (clock_of(story).time(end), 4)
}

// Reports leave out the outdoors, the elevator and her room, and have other rules for the ducts.
fn is_reported_room(place: Place) -> Bool {
  place is not :street | :porch | :elevator | :her_room and not place.name.ends_with("_duct")
}

fn check_reported_rooms(seed: Seed) {
  (story, setup, night) = told(seed)
  printed = reports(seed)
  var unreported = Place.all.filter(place => is_reported_room(place))
  for chapter in chapters.cut(setup.route, night) {
    minutes = night.minutes[chapter.from..chapter.until]
    due = unreported.filter(place => minutes.any(minute => minute.air.at(place) >= 1000))
    unreported.retain(place => not due.has(place))

    words = said_at(printed, clock_of(story).time(chapter.until - 1)) else ""
    corridors = due.count(place => place.name.ends_with("_floor"))
    expect words.contains(" floors of corridor") == (corridors > 1)
    if corridors > 1 {
      expect words.contains(" {page.spelled(corridors)} floors of corridor")
    }

    expect Place.all.filter(place => is_reported_room(place) and words.contains(place.title))
      == due.filter(place => corridors == 1 or not place.name.ends_with("_floor"))
  }
}

test "each room is reported once, in the first chapter in which it could be noticed" (seed: Seed) {
  check_reported_rooms(seed)
}

test "each room is reported once on evenings when one has faded by its chapter's end" {
  check_reported_rooms(each(95, 107))
}

test "a room that smells only in mid-chapter is reported at the end of that chapter" {
  (seed, time, next) = each((95, "8:49", "6. THE CORRIDOR"), (107, "6:40", "5. THE STAIRS"))
  [only] = reports(Seed(seed)).filter(report => report.words.contains("boiler room"))
    else panic("one report names it")

  expect only.time == time and only.next_heading.starts_with(next)
  expect only.words.ends_with(" the boiler room.") and only.words.count(" the ") == 2
  expect not only.words.contains(" and ") and not only.words.contains(",")
}

test "seed 95's first four reports are kept word for word" {
  expect reports(95).first_items(4).map(report => copy report.words) == [
    "By 8:26 the smell had checked into the lobby.",
    page.flowed("""
      By 8:30 the smell had let itself into the lounge and the office, and had climbed as far as the
      fourth-floor duct.
      """),
    page.flowed("""
      By 8:33 the smell had been shown into the kitchen, a second-floor bedroom and three floors of
      corridor.
      """),
    "By 8:42 the smell had taken possession of the stairwell and the fourth-floor corridor.",
  ]
}
