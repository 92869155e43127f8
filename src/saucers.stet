// How she shares out the fruit.
import ./cast { Role }
import ./diary { Entry }

// He buys a big one. The smallest has a piece for everyone in the cast, and two over.
pub type Pieces = Int where 14 <= it <= 19

// `entry` is the place in the diary of what it's for.
pub data Saucer { helper: Role, entry: Size }
pub data Sharing { saucers: List<Saucer>, kept: Int }

// Whether this entry is a kindness by `helper` that left her something to go on.
spec fn gives_away(entry: Entry, helper: Role) -> Bool {
  entry.who == helper and entry.what is :helped(kindness) and kindness.mercy.clue is not none
}

pub fn share(pieces: Pieces, entries: [Entry]) -> Sharing {
  // Every thank-you answers something that its receiver really did.
  claim every saucer in result.saucers {
    saucer.entry < entries.size and gives_away(entries[saucer.entry], saucer.helper)
  }

  // If she can guess several of one person's kindnesses, it's for the last.
  claim every saucer in result.saucers {
    every later in saucer.entry + 1..entries.size { not gives_away(entries[later], saucer.helper) }
  }

  // Each helper she can guess gets one saucer, and nobody else gets any.
  claim every role: Role {
    result.saucers.count(saucer => saucer.helper == role)
      == if entries.any(entry => gives_away(entry, role)) { 1 } else { 0 }
  }

  // No piece is lost or made up, and there's always enough for two.
  claim result.kept + result.saucers.size == pieces
  claim result.kept >= 2

  var saucers = List<Saucer>()
  for done, helper in Role.all {
    invariant every role: Role {
      saucers.count(saucer => saucer.helper == role)
        == if Int(role) < done and entries.any(entry => gives_away(entry, role)) { 1 } else { 0 }
    }

    latest = entries.find_last_where(entry => {
      entry.who == helper and entry.what is :helped(kindness) and kindness.mercy.clue is not none
    })

    if latest is some(entry) { saucers.push(Saucer { helper, entry }) }
  }

  Sharing { kept: pieces - saucers.size, saucers }
}

// Half a piece, passed on by someone who got a saucer. `entry` is the kindness that it's for.
pub data Half { from: Role, to: Role, entry: Size }

// If this entry is a kindness that another kindness made necessary, who did the other.
spec fn cleared_up_after(entries: [Entry], entry: Entry) -> Role? {
  :helped(kindness) = entry.what else return none
  cause = try entries.get(try kindness.cause)
  if cause.what is :helped(_) { cause.who } else { none }
}

// Whether this half goes to someone who cleared up after a kindness of the giver's.
spec fn repays(entries: [Entry], half: Half) -> Bool {
  half.entry < entries.size
    and entries[half.entry].who == half.to
    and cleared_up_after(entries, entries[half.entry]) == half.from
}

// Helpers know what she can't: who got them out of trouble. Each shares with one who has no saucer.
pub fn pass_on(entries: [Entry], thanked: [Role]) -> List<Half> {
  claim every half in result {
    repays(entries, half) and thanked.has(half.from) and not thanked.has(half.to)
  }

  // Nobody gives away both halves, or is given two.
  claim every i, half in result {
    every other in result[..i] { other.from != half.from and other.to != half.to }
  }

  // A debt goes unpaid only if its debtor has shared with someone else, or its helper has a half.
  claim every entry in entries {
    if cleared_up_after(entries, entry) is some(debtor)
        and thanked.has(debtor)
        and not thanked.has(entry.who) {
      any half in result { half.from == debtor or half.to == entry.who }
    }
  }

  var halves = List<Half>()
  for index, entry in entries {
    :helped(kindness) = entry.what else continue
    cause = kindness.cause else continue
    from = entries[cause].who
    if entries[cause].what is not :helped(_) { continue }
    if not thanked.has(from) or thanked.has(entry.who) { continue }
    if halves.any(half => half.from == from or half.to == entry.who) { continue }
    halves.push(Half { from, to: entry.who, entry: index })
  }

  halves
}
