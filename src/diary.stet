// The record of what everyone knew and did. The story is written from this and nothing else, so the
// rule that nobody reacts too soon is kept here.
import ./air { Air }
import ./cast { Nose, Role }
import ./hotel { Place }
import ./trouble { Mercy }

pub data Kindness {
  setup: Text,
  mercy: Mercy,
  cause: Size?,  // The entry that made it necessary, or none if he did, by turning up.
}

pub type Happening = smelled | was_told(by: Role, from: Place) | objected | helped(Kindness)

pub data Entry { minute: Int, who: Role, place: Place, what: Happening }

pub fn Entry.informs(self, role: Role) -> Bool {
  @who == role and @what is :smelled | :was_told(_, _)
}

// Whether the smell or a whisper reached this person in one of the first `count` entries.
pub spec fn was_reached(entries: [Entry], count: Int, role: Role) -> Bool {
  any i in 0..min(count, entries.size) {
    entries[i].who == role and entries[i].what is :smelled | :was_told(_, _)
  }
}

pub type Diary { pub readonly entries: List<Entry> = [], pub readonly minute: Int = 0 }
  // Nobody reacts before the smell or a whisper has reached them.
  claim every i, entry in @entries {
    if entry.what is :objected | :helped(_) { was_reached(@entries, i, entry.who) }
  }

  // Nobody whispers what they don't know.
  claim every i, entry in @entries {
    if entry.what is :was_told(by, _) { was_reached(@entries, i, by) }
  }

  // So no rumor starts by itself: until someone has smelled it, nothing happens at all.
  claim @entries.is_empty() or @entries[0].what is :smelled

  // Earlier in the diary is never later on the clock.
  claim every entry in @entries { entry.minute <= @minute }
  claim every i in 1..@entries.size { @entries[i - 1].minute <= @entries[i].minute }

pub fn Diary.new() -> Diary { Diary {} }

pub fn Diary.advance(edit self) { @minute += 1 }

pub fn Diary.knows(self, role: Role) -> Bool {
  claim result == was_reached(@entries, @entries.size, role)

  @entries.any(entry => entry.informs(role))
}

// Returns true if this is how they find out.
pub fn Diary.sniff(edit self, who: Role, place: Place, nose: Nose, air: Air) -> Bool {
  claim result == (air.at(place) >= nose and not (old self).knows(who))
  claim if result { @knows(who) } else { identical(self, old self) }

  if air.at(place) < nose or @knows(who) { return false }
  @entries.push(Entry { minute: @minute, who, place, what: :smelled })
  true
}

pub fn Diary.whisper(edit self, by: Role, from: Place, who: Role, place: Place) {
  proved require @knows(by)

  @entries.push(Entry { minute: @minute, who, place, what: :was_told(by, from) })
}

// Returns the position of the new entry.
pub fn Diary.object(edit self, who: Role, place: Place) -> Size {
  proved require @knows(who)

  @entries.push(Entry { minute: @minute, who, place, what: :objected })
  @entries.size - 1
}

// Returns the position of the new entry.
pub fn Diary.help(edit self, place: Place, take kindness: Kindness) -> Size {
  proved require @knows(kindness.mercy.helper)

  who = kindness.mercy.helper
  @entries.push(Entry { minute: @minute, who, place, what: :helped(kindness) })
  @entries.size - 1
}

test "a faint smell or one in another room tells nobody, and nobody finds out twice" {
  var diary = Diary.new(), air = Air.new()
  air.release(:lobby, 10)
  expect not diary.sniff(:porter, :lobby, 11, air)
  expect not diary.sniff(:cook, :kitchen, 1, air)
  expect diary.sniff(:porter, :lobby, 10, air)
  expect not diary.sniff(:porter, :lobby, 10, air)
  expect Role.all.filter(role => diary.knows(role)) == [:porter]
}

test "a whisper tells one person" {
  var diary = Diary.new(), air = Air.new()
  air.release(:lobby, 10)
  _ = diary.sniff(:porter, :lobby, 1, air)
  diary.advance()
  diary.whisper(:porter, :lobby, :cook, :kitchen)
  expect Role.all.filter(role => diary.knows(role)) == [:porter, :cook]
  expect diary.entries.map(entry => entry.minute) == [0, 1]
}
