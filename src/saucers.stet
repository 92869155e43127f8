// How she shares out the fruit.
import ./cast { Role }
import ./diary { Entry }

// He buys a big one. The smallest has a piece for everyone in the cast, and two over.
pub type Pieces = Int where 14 <= it <= 19

// `entry` is the place in the diary of what it's for.
pub data Saucer { helper: Role, entry: Size }
pub data Sharing { saucers: List<Saucer>, kept: Int }

// Whether this entry is a kindness by `helper` that left her something to go on.
spec fn gives_away(entry: Entry, helper: Role) -> Bool {
  entry.who == helper and entry.what is :helped(kindness) and kindness.mercy.clue is not none
}

pub fn share(pieces: Pieces, entries: [Entry]) -> Sharing {
  // Every thank-you answers something that its receiver really did.
  claim every saucer in result.saucers {
    saucer.entry < entries.size and gives_away(entries[saucer.entry], saucer.helper)
  }

  // Each helper she can guess gets one saucer, and nobody else gets any.
  claim every role: Role {
    result.saucers.count(saucer => saucer.helper == role)
      == if entries.any(entry => gives_away(entry, role)) { 1 } else { 0 }
  }

  // No piece is lost or made up, and there's always enough for two.
  claim result.kept + result.saucers.size == pieces
  claim result.kept >= 2

  var saucers = List<Saucer>()
  for done, helper in Role.all {
    invariant every role: Role {
      saucers.count(saucer => saucer.helper == role)
        == if Int(role) < done and entries.any(entry => gives_away(entry, role)) { 1 } else { 0 }
    }

    latest = entries.find_last_where(entry => {
      entry.who == helper and entry.what is :helped(kindness) and kindness.mercy.clue is not none
    })

    if latest is some(entry) { saucers.push(Saucer { helper, entry }) }
  }

  Sharing { kept: pieces - saucers.size, saucers }
}

// Half a piece, passed on by someone who got a saucer. `entry` is the kindness that it's for.
pub data Half { from: Role, to: Role, entry: Size }

// Whether this half goes to someone who cleared up after a kindness of the giver's.
spec fn repays(entries: [Entry], half: Half) -> Bool {
  half.entry < entries.size
    and entries[half.entry].who == half.to
    and entries[half.entry].what is :helped(kindness)
    and kindness.cause is some(cause)
    and cause < entries.size
    and entries[cause].who == half.from
    and entries[cause].what is :helped(_)
}

// Helpers know what she can't: who got them out of trouble. Each shares with one who has no saucer.
pub fn pass_on(entries: [Entry], thanked: [Role]) -> List<Half> {
  claim every half in result {
    repays(entries, half) and thanked.has(half.from) and not thanked.has(half.to)
  }

  var halves = List<Half>()
  for index, entry in entries {
    :helped(kindness) = entry.what else continue
    cause = kindness.cause else continue
    from = entries[cause].who
    if entries[cause].what is not :helped(_) { continue }
    if not thanked.has(from) or thanked.has(entry.who) { continue }
    if halves.any(half => half.from == from or half.to == entry.who) { continue }
    halves.push(Half { from, to: entry.who, entry: index })
  }

  halves
}
