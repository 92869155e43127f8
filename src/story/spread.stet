// Reports how far the smell has got.
import random
import /src/air { Air }
import /src/hotel { Place }
import /src/page
import ./deck { Deck }

// About what an ordinary nose would notice, in whiffs.
const noticeable = 1000

// Her room is left out, since that's kept for the last chapter.
const rooms: List<Place> = [
  :lobby,
  :lounge,
  :office,
  :kitchen,
  :boiler_room,
  :first_floor,
  :second_floor,
  :guest_room,
  :third_floor,
  :stairs,
  :fourth_floor,
]

const ducts: List<Place> = [:first_duct, :second_duct, :third_duct, :fourth_duct]

fn is_corridor(place: Place) -> Bool {
  place is :first_floor | :second_floor | :third_floor | :fourth_floor
}

// Several corridors are counted, since they're dull to list.
fn named(places: [Place]) -> Text {
  corridors = places.count(place => is_corridor(place))
  if corridors < 2 { return page.listed(places.map(place => "{place.title}")) }
  others = places.filter(place => not is_corridor(place)).map(place => "{place.title}")
  page.listed(others + ["{page.spelled(corridors)} floors of corridor"])
}

expect named([:lobby, :first_floor]) == "the lobby and the first-floor corridor"
expect named([:first_floor, :third_floor, :stairs]) == "the stairwell and two floors of corridor"

// The floor of the last duct that a report named. The air can't tell us that, since a duct clears
// and fills again.
pub type Climb { floor: Int = 0 }

pub fn Climb.new() -> Climb { Climb {} }

// Returns the duct that this report is to name, if there is one.
fn Climb.advance(edit self, before: Air, now: Air) -> Place? {
  // The climb never goes down or repeats itself.
  claim if result is some(duct) { old @floor < duct.floor == @floor } else { @floor == old @floor }

  duct = try ducts.last_where(place => {
    place.floor > @floor and before.at(place) < noticeable <= now.at(place)
  })

  @floor = duct.floor
  duct
}

// `before` is how things stood at the last report. Returns none if there's nothing new.
pub fn report(edit deck: Deck, edit climb: Climb, time: Str, before: Air, now: Air) -> Text? {
  new_rooms = rooms.filter(place => before.at(place) < noticeable <= now.at(place))
  new_duct = climb.advance(before, now)
  var doings = List<Text>()
  if not new_rooms.is_empty() {
    verb = deck.deal("spread", [
      "let itself into",
      "taken possession of",
      "made itself at home in",
      "checked into",
      "paid a call on",
      "put its feet up in",
      "been shown into",
    ])

    doings.push("had {verb} {named(new_rooms)}")
  }

  if new_duct is some(duct) { doings.push("had climbed as far as {duct.title}") }
  if doings.is_empty() { return none }
  "By {time} the smell {doings.join(", and ")}."
}

test "it names the rooms that have just been reached, and the highest duct" {
  var before = Air.new(), cards = Deck.new(random.new(1)), climb = Climb.new()
  before.release(:lobby, 1000)
  var now = copy before
  expect report(edit cards, edit climb, "7:05", before, now) is none

  for place in [Place.office, :first_duct, :second_duct, :her_room] { now.release(place, 1000) }
  now.release(:kitchen, 999)
  text = report(edit cards, edit climb, "7:05", before, now) else panic("there's news")
  expect text.starts_with("By 7:05 the smell had ")
  expect text.ends_with(" the office, and had climbed as far as the second-floor duct.")
  expect not text.contains("lobby") and not text.contains("her room")
}
