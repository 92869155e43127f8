// How she shares out the fruit.
import ./cast { Role }
import ./diary { Entry }

// He buys a big one. The smallest has a piece for everyone in the cast, and two over.
pub type Pieces = Int where 14 <= it <= 19

// `entry` is the place in the diary of what it's for.
pub data Saucer { helper: Role, entry: Size }
pub data Sharing { saucers: List<Saucer>, kept: Int }

// Whether this entry is a kindness by `helper` that left her something to go on.
spec fn gives_away(entry: Entry, helper: Role) -> Bool {
  entry.who == helper and entry.what is :helped(kindness) and kindness.mercy.clue is not none
}

pub fn share(pieces: Pieces, entries: [Entry]) -> Sharing {
  // Every thank-you answers something that its receiver really did.
  claim every saucer in result.saucers {
    saucer.entry < entries.size and gives_away(entries[saucer.entry], saucer.helper)
  }

  // Each helper she can guess gets one saucer, and nobody else gets any.
  claim every role: Role {
    result.saucers.count(saucer => saucer.helper == role)
      == if entries.any(entry => gives_away(entry, role)) { 1 } else { 0 }
  }

  // No piece is lost or made up, and there's always enough for two.
  claim result.kept + result.saucers.size == pieces
  claim result.kept >= 2

  var saucers = List<Saucer>()
  for done, helper in Role.all {
    invariant every role: Role {
      saucers.count(saucer => saucer.helper == role)
        == if Int(role) < done and entries.any(entry => gives_away(entry, role)) { 1 } else { 0 }
    }

    latest = entries.find_last_where(entry => {
      entry.who == helper and entry.what is :helped(kindness) and kindness.mercy.clue is not none
    })

    if latest is some(entry) { saucers.push(Saucer { helper, entry }) }
  }

  Sharing { kept: pieces - saucers.size, saucers }
}
