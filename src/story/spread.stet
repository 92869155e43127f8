// Reports how far the smell has got.
import random
import /src/air { Air }
import /src/diary { Entry }
import /src/evening { Snapshot }
import /src/hotel { Place }
import /src/page
import ./deck { Deck }

// About what an ordinary nose would notice, in whiffs.
pub const noticeable = 1000

// Her room is left out, since that's kept for the last chapter.
const rooms: List<Place> = [
  :lobby,
  :lounge,
  :office,
  :kitchen,
  :boiler_room,
  :first_floor,
  :second_floor,
  :guest_room,
  :third_floor,
  :stairs,
  :fourth_floor,
]

const lower_ducts: List<Place> = [:first_duct, :second_duct, :third_duct]

spec fn is_noticed_before(minutes: [Snapshot], place: Place, until: Int) -> Bool {
  any minute, snapshot in minutes { minute < until and snapshot.air.at(place) >= 1000 }
}

// The rooms to name in the report of the minutes from `from` up to `until`.
pub fn rooms_reached(minutes: [Snapshot], from: Int, until: Int) -> List<Place> {
  // A room is named when it's first noticed, for however short a time, and never again.
  claim every place: Place {
    result.has(place)
      == (rooms.has(place)
        and is_noticed_before(minutes, place, until)
        and not is_noticed_before(minutes, place, from))
  }

  rooms.filter(place => {
    first = minutes.find_where(snapshot => snapshot.air.at(place) >= noticeable) else return false
    from <= first < until
  })
}

fn is_corridor(place: Place) -> Bool {
  place is :first_floor | :second_floor | :third_floor | :fourth_floor
}

// Several corridors are counted, since they're dull to list.
fn named(places: [Place]) -> Text {
  corridors = places.count(place => is_corridor(place))
  if corridors < 2 { return page.listed(places.map(place => "{place.title}")) }
  others = places.filter(place => not is_corridor(place)).map(place => "{place.title}")
  page.listed(others + ["{page.spelled(corridors)} floors of corridor"])
}

expect named([:lobby, :first_floor]) == "the lobby and the first-floor corridor"
expect named([:first_floor, :third_floor, :stairs]) == "the stairwell and two floors of corridor"

// The floor of the last duct that a report named. The air can't tell us that, since a duct clears
// and fills again.
pub type Climb { floor: Int = 0 }

pub fn Climb.new() -> Climb { Climb {} }

// Returns the duct to name in the report that's made at `minute`, if there is one. `before` is how
// things stood at the last report.
pub fn Climb.advance(edit self, entries: [Entry], minute: Int, before: Air, now: Air) -> Place? {
  // The climb never goes down or repeats itself.
  claim if result is some(duct) { old @floor < duct.floor == @floor } else { @floor == old @floor }

  // Nobody higher up has smelled it yet.
  claim every entry in entries {
    if result is some(duct) and entry.what is :smelled and entry.minute <= minute {
      entry.place.floor <= duct.floor
    }
  }

  // Her floor is named as soon as she has smelled it, and no sooner.
  claim (result == :fourth_duct)
    == (old @floor < 4 and any entry in entries {
      entry.who == :wife and entry.what is :smelled and entry.minute <= minute
    })

  // Her nose is far keener than an ordinary one, so it's hers that decides for her floor.
  she_knows = entries.any(entry => entry.who == :wife and has_smelled(entry, minute))
  reached: Place? = if she_knows {
    :fourth_duct
  } else {
    lower_ducts.last_where(place => before.at(place) < noticeable <= now.at(place))
  }

  duct = try reached
  is_outdone = entries.any(entry => has_smelled(entry, minute) and entry.place.floor > duct.floor)
  if duct.floor <= @floor or is_outdone { return none }
  @floor = duct.floor
  duct
}

fn has_smelled(entry: Entry, minute: Int) -> Bool {
  entry.what is :smelled and entry.minute <= minute
}

// Returns none if there's nothing new.
pub fn report(edit deck: Deck, time: Str, new_rooms: [Place], new_duct: Place?) -> Text? {
  var doings = List<Text>()
  if not new_rooms.is_empty() {
    verb = deck.deal("spread", [
      "let itself into",
      "taken possession of",
      "made itself at home in",
      "checked into",
      "paid a call on",
      "put its feet up in",
      "been shown into",
    ])

    doings.push("had {verb} {named(new_rooms)}")
  }

  if new_duct is some(duct) { doings.push("had climbed as far as {duct.title}") }
  if doings.is_empty() { return none }
  "By {time} the smell {doings.join(", and ")}."
}

fn minutes_of(airs: [Air]) -> List<Snapshot> {
  airs.map(air => Snapshot { fruit: :lobby, scene: none, air })
}

test "a report names the rooms that have just been reached, and the highest duct" {
  var before = Air.new(), cards = Deck.new(random.new(1)), climb = Climb.new()
  before.release(:lobby, 1000)
  var now = copy before
  expect climb.advance([], 5, before, now) is none
  expect report(edit cards, "7:05", rooms_reached(minutes_of([before, now]), 1, 2), none) is none

  for place in [Place.office, :first_duct, :second_duct, :her_room] { now.release(place, 1000) }
  now.release(:kitchen, 999)
  duct = climb.advance([], 5, before, now)
  new_rooms = rooms_reached(minutes_of([before, now]), 1, 2)
  text = report(edit cards, "7:05", new_rooms, duct) else panic("there's news")
  expect text.starts_with("By 7:05 the smell had ")
  expect text.ends_with(" the office, and had climbed as far as the second-floor duct.")
  expect not text.contains("lobby") and not text.contains("her room")
}

test "a room that clears and fills again is named only the first time" {
  var full = Air.new()
  full.release(:office, 1000)
  minutes = minutes_of([Air.new(), full, Air.new(), full])
  expect rooms_reached(minutes, 1, 3) == [:office]
  expect rooms_reached(minutes, 3, 4) == []
}

test "a lower duct is named only if it's above the last, and nobody above it has smelled it" {
  var full = Air.new(), climb = Climb.new()
  full.release(:second_duct, 1000)
  maid = Entry { minute: 5, who: :maid, place: :third_floor, what: :smelled }
  expect climb.advance([maid], 5, Air.new(), full) is none
  expect climb.advance([maid], 4, Air.new(), full) == :second_duct
  expect climb.advance([], 6, Air.new(), full) is none
}

test "her floor waits for her nose, and is then reported once, even with no other news" {
  var full = Air.new(), climb = Climb.new(), cards = Deck.new(random.new(1))
  full.release(:fourth_duct, 1000)
  wife = Entry { minute: 5, who: :wife, place: :her_room, what: :smelled }
  expect climb.advance([wife], 4, Air.new(), full) is none

  duct = climb.advance([wife], 5, full, full)
  expect report(edit cards, "7:05", [], duct)
    == "By 7:05 the smell had climbed as far as the fourth-floor duct."
  expect climb.advance([wife], 6, Air.new(), full) is none
}
