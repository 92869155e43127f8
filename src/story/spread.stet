// Reports how far the smell has got.
import /src/diary { Entry }
import /src/evening { Evening, Snapshot }
import /src/hotel { Place }
import /src/page
import /src/watch { Watch }
import ./deck { Deck }

// About what an ordinary nose would notice, in whiffs.
pub const noticeable = 1000

// The places that a report can name as rooms. Her room is kept for the last chapters. The street
// and the porch are outdoors, the elevator's smell is told in its own chapter, and the ducts have
// the climb.
const rooms: List<Place> = [
  :lobby,
  :lounge,
  :office,
  :kitchen,
  :boiler_room,
  :first_floor,
  :second_floor,
  :guest_room,
  :third_floor,
  :stairs,
  :fourth_floor,
]

const lower_ducts: List<Place> = [:first_duct, :second_duct, :third_duct]

// Says where the smell got to in the minutes from `from` up to `until`, or returns none if there's
// nothing new. Call it for each chapter in turn, with the same `climb`.
pub fn report(
  edit deck: Deck,
  edit climb: Climb,
  night: Evening,
  watch: Watch,
  from: Int,
  until: Int,
) -> Text? {
  new_rooms = rooms_reached(night.minutes, from, until)
  new_duct = climb.advance(night.diary.entries, night.minutes, from, until)
  worded(edit deck, watch.time(until - 1), new_rooms, new_duct)
}

// This has its own 1000, and not `noticeable`, so that a slip in the constant fails the claim
// below.
spec fn is_noticed_before(minutes: [Snapshot], place: Place, until: Int) -> Bool {
  any minute, snapshot in minutes { minute < until and snapshot.air.at(place) >= 1000 }
}

// The rooms to name in the report of the minutes from `from` up to `until`.
fn rooms_reached(minutes: [Snapshot], from: Int, until: Int) -> List<Place> {
  // A room is named when it's first noticed, for however short a time, and never again.
  claim every place: Place {
    result.has(place)
      == (rooms.has(place)
        and is_noticed_before(minutes, place, until)
        and not is_noticed_before(minutes, place, from))
  }

  rooms.filter(place => {
    first = minutes.find_where(snapshot => snapshot.air.at(place) >= noticeable) else return false
    from <= first < until
  })
}

// The floor of the last duct that a report named. The air can't tell us that, since a duct clears
// and fills again.
pub type Climb { floor: Int = 0 }

pub fn Climb.new() -> Climb { Climb {} }

// The duct to name in the report of the minutes from `from` up to `until`, if there is one.
fn Climb.advance(
  edit self,
  entries: [Entry],
  minutes: [Snapshot],
  from: Int,
  until: Int,
) -> Place? {
  // The climb never goes down or repeats itself.
  claim if result is some(duct) { old @floor < duct.floor == @floor } else { @floor == old @floor }

  // Nobody higher up has smelled it yet.
  claim every entry in entries {
    if result is some(duct) and entry.what is :smelled and entry.minute < until {
      entry.place.floor <= duct.floor
    }
  }

  // Her floor is named as soon as she has smelled it, and no sooner.
  claim (result == :fourth_duct)
    == (old @floor < 4 and any entry in entries {
      entry.who == :wife and entry.what is :smelled and entry.minute < until
    })

  // Her nose is far keener than an ordinary one, so it's hers that decides for her floor.
  she_knows = entries.any(entry => entry.who == :wife and has_smelled_before(entry, until))
  reached: Place? = if she_knows {
    :fourth_duct
  } else {
    (before, now) = (minutes[from - 1].air, minutes[until - 1].air)
    lower_ducts.last_where(place => before.at(place) < noticeable <= now.at(place))
  }

  duct = try reached
  is_outdone =
    entries.any(entry => has_smelled_before(entry, until) and entry.place.floor > duct.floor)
  if duct.floor <= @floor or is_outdone { return none }
  @floor = duct.floor
  duct
}

fn has_smelled_before(entry: Entry, until: Int) -> Bool {
  entry.what is :smelled and entry.minute < until
}

fn worded(edit deck: Deck, time: Str, new_rooms: [Place], new_duct: Place?) -> Text? {
  var doings = List<Text>()
  if not new_rooms.is_empty() {
    verb = deck.deal("spread", [
      "let itself into",
      "taken possession of",
      "made itself at home in",
      "checked into",
      "paid a call on",
      "put its feet up in",
      "been shown into",
    ])

    doings.push("had {verb} {named(new_rooms)}")
  }

  if new_duct is some(duct) { doings.push("had climbed as far as {duct.title}") }
  if doings.is_empty() { return none }
  "By {time} the smell {doings.join(", and ")}."
}

fn is_corridor(place: Place) -> Bool {
  place is :first_floor | :second_floor | :third_floor | :fourth_floor
}

// Several corridors are counted, since they're dull to list.
fn named(places: [Place]) -> Text {
  corridors = places.count(place => is_corridor(place))
  if corridors < 2 { return page.listed(places.map(place => "{place.title}")) }
  others = places.filter(place => not is_corridor(place)).map(place => "{place.title}")
  page.listed(others + ["{page.spelled(corridors)} floors of corridor"])
}

expect named([:lobby, :first_floor]) == "the lobby and the first-floor corridor"
expect named([:first_floor, :third_floor, :stairs]) == "the stairwell and two floors of corridor"
