// The record of what everyone knew and did. The story and the picture take every finding-out and
// kindness from this, so the rule that nobody reacts too soon is kept here. Where he and the smell
// were is in the evening's snapshots.
import ./air { Air }
import ./cast { Cast, Role }
import ./hotel { Place }
import ./trouble { Mercy }

pub data Kindness {
  setup: Text,
  mercy: Mercy,
  cause: Size?,  // The entry that made it necessary, or none if he did, by turning up.
}

pub type Happening = smelled | was_told(by: Role, from: Place) | objected | helped(Kindness)

pub data Entry { minute: Int, who: Role, place: Place, what: Happening }

pub fn Entry.informs(self, role: Role) -> Bool {
  @who == role and @what is :smelled | :was_told(_, _)
}

// Whether the smell or a whisper reached this person in one of the first `count` entries.
pub spec fn was_reached(entries: [Entry], count: Int, role: Role) -> Bool {
  any i in 0..min(count, entries.size) {
    entries[i].who == role and entries[i].what is :smelled | :was_told(_, _)
  }
}

// Whether the entry at `cause` is a kindness or an objection, from before this minute.
pub spec fn came_before(entries: [Entry], cause: Size, minute: Int) -> Bool {
  cause < entries.size
    and entries[cause].what is :objected | :helped(_)
    and entries[cause].minute < minute
}

pub type Diary { pub readonly entries: List<Entry> = [], pub readonly minute: Int = 0 }
  // Nobody reacts before the smell or a whisper has reached them.
  claim every i, entry in @entries {
    if entry.what is :objected | :helped(_) { was_reached(@entries, i, entry.who) }
  }

  // A kindness is put down to whoever did it, so nobody is thanked for another's.
  claim every entry in @entries {
    if entry.what is :helped(kindness) { entry.who == kindness.mercy.helper }
  }

  // What made a kindness necessary came first, so the picture's arrows run forward in time.
  claim every entry in @entries {
    if entry.what is :helped(kindness) and kindness.cause is some(cause) {
      came_before(@entries, cause, entry.minute)
    }
  }

  // Nobody whispers what they don't know.
  claim every i, entry in @entries {
    if entry.what is :was_told(by, _) { was_reached(@entries, i, by) }
  }

  // Only staff whisper, and only to staff.
  claim every entry in @entries {
    if entry.what is :was_told(by, _) { by.is_staff and entry.who.is_staff }
  }

  // So nobody lets the manager or a guest in on it, or spoils her surprise.
  claim every entry in @entries {
    if entry.who is :manager | :neighbor | :passenger | :child | :wife {
      entry.what is not :was_told(_, _)
    }
  }

  // Each person finds out just once, and is still at their post when they do.
  claim every i, entry in @entries {
    if entry.what is :smelled | :was_told(_, _) {
      not was_reached(@entries, i, entry.who) and entry.place == entry.who.post
    }
  }

  // So no rumor starts by itself: until someone has smelled it, nothing happens at all.
  claim @entries.is_empty() or @entries[0].what is :smelled

  // Earlier in the diary is never later on the clock.
  claim @minute >= 0
  claim every entry in @entries { 0 <= entry.minute <= @minute }
  claim every i in 1..@entries.size { @entries[i - 1].minute <= @entries[i].minute }

pub fn Diary.new() -> Diary { Diary {} }

pub fn Diary.advance(edit self) {
  proved require @minute < Int.max_value()

  @minute += 1
}

pub fn Diary.knows(self, role: Role) -> Bool {
  claim result == was_reached(@entries, @entries.size, role)

  @entries.any(entry => entry.informs(role))
}

// Everyone starts at their post, and stays wherever their last kindness took them.
pub fn Diary.place_of(self, role: Role) -> Place {
  claim if not @knows(role) { result == role.post }

  @entries.last_where(entry => entry.who == role)?.place else role.post
}

// Returns true if this is how they find out.
pub fn Diary.sniff(edit self, who: Role, cast: Cast, air: Air) -> Bool {
  // It's their own nose, in the place where they stand.
  claim result
    == (air.at((old self).place_of(who)) >= cast.person(who).nose and not (old self).knows(who))

  claim if result { @knows(who) } else { identical(self, old self) }

  if @knows(who) { return false }
  place = @place_of(who)
  if air.at(place) < cast.person(who).nose { return false }
  @entries.push(Entry { minute: @minute, who, place, what: :smelled })
  true
}

pub fn Diary.whisper(edit self, by: Role, who: Role) {
  proved require @knows(by) and not @knows(who)
  proved require by.is_staff and who.is_staff

  what = Happening.was_told(by, @place_of(by))
  @entries.push(Entry { minute: @minute, who, place: @place_of(who), what })
}

// Returns the position of the new entry.
pub fn Diary.object(edit self, who: Role) -> Size {
  proved require @knows(who)

  @entries.push(Entry { minute: @minute, who, place: @place_of(who), what: :objected })
  @entries.size - 1
}

// Returns the position of the new entry.
pub fn Diary.help(edit self, place: Place, take kindness: Kindness) -> Size {
  proved require @knows(kindness.mercy.helper)
  proved require if kindness.cause is some(cause) { came_before(@entries, cause, @minute) }

  who = kindness.mercy.helper
  @entries.push(Entry { minute: @minute, who, place, what: :helped(kindness) })
  @entries.size - 1
}
