// How she shares out the fruit.
import ./cast { Role }
import ./diary { Entry }

pub type Pieces = Int where 8 <= it <= 24, "must be from 8 to 24"

// A whole piece each for the couple.
const fewest_kept = 2

// The fruit can't fill every saucer and leave enough for two. One with `needed` pieces could.
pub data TooFewPieces { needed: Int }

// `entry` is the place in the diary of what it's for.
pub data Saucer { helper: Role, entry: Size }
pub data Sharing { saucers: List<Saucer>, kept: Int }

pub fn Sharing.thanked(self) -> List<Role> { @saucers.map(saucer => saucer.helper) }

// What's done downstairs needs this long to get past the damper, even from the kitchen.
pub const minutes_to_damper = 2

// Whether he saw or heard this kindness on his way up. He gives no account of anything later.
spec fn is_in_his_account(entry: Entry, arrival: Int) -> Bool {
  entry.minute < arrival and entry.what is :helped(kindness) and kindness.mercy.account is not none
}

spec fn is_duct_shut_before(entries: [Entry], minute: Int) -> Bool {
  any entry in entries {
    entry.minute < minute and entry.what is :helped(kindness) and kindness.mercy.effect is :shuts(_)
  }
}

// Whether this entry is a kindness with a clue, and what the clue rests on really got to her.
spec fn can_guess(entries: [Entry], entry: Entry, arrival: Int) -> Bool {
  :helped(kindness) = entry.what else return false
  clue = kindness.mercy.clue else return false
  match clue.source {
    :his_account => is_in_his_account(entry, arrival)
    :account_of_cause => kindness.cause is some(cause)
      and cause < entries.size
      and is_in_his_account(entries[cause], arrival)
    :the_duct => not is_duct_shut_before(entries, entry.minute + minutes_to_damper)
    :her_room => true
  }
}

spec fn gives_away(entries: [Entry], entry: Entry, helper: Role, arrival: Int) -> Bool {
  entry.who == helper and can_guess(entries, entry, arrival)
}

spec fn helpers_guessed(entries: [Entry], arrival: Int) -> Int {
  Role.all.count(role => entries.any(entry => gives_away(entries, entry, role, arrival)))
}

fn he_told_her(entry: Entry, arrival: Int) -> Bool {
  :helped(kindness) = entry.what else return false
  kindness.mercy.account is not none and entry.minute < arrival
}

fn clue_reached_her(entries: [Entry], entry: Entry, arrival: Int) -> Bool {
  claim result == can_guess(entries, entry, arrival)

  :helped(kindness) = entry.what else return false
  clue = kindness.mercy.clue else return false
  match clue.source {
    :his_account => he_told_her(entry, arrival)
    :account_of_cause => kindness.cause is some(index) and he_told_her(entries[index], arrival)
    :the_duct => entries.all(other => {
      :helped(deed) = other.what else return true
      deed.mercy.effect is not :shuts(_) or other.minute - entry.minute >= minutes_to_damper
    })
    :her_room => true
  }
}

// `arrival` is the first minute that he spends in her room.
pub fn share(pieces: Pieces, entries: [Entry], arrival: Int) -> Sharing {
  // A fruit is refused just when it hasn't a piece for each helper she can guess, and two over.
  claim fails == (pieces < helpers_guessed(entries, arrival) + 2)
  claim if fails TooFewPieces { needed } { needed == helpers_guessed(entries, arrival) + 2 }
  claim if pieces >= 14 { succeeds }

  // Every thank-you answers something that its receiver really did, and that she could guess.
  claim if succeeds {
    every saucer in result.saucers {
      saucer.entry < entries.size
        and gives_away(entries, entries[saucer.entry], saucer.helper, arrival)
    }
  }

  // If she can guess several of one person's kindnesses, it's for the last.
  claim if succeeds {
    every saucer in result.saucers {
      every later in saucer.entry + 1..entries.size {
        not gives_away(entries, entries[later], saucer.helper, arrival)
      }
    }
  }

  // Each helper she can guess gets one saucer, and nobody else gets any.
  claim if succeeds {
    every role: Role {
      result.saucers.count(saucer => saucer.helper == role)
        == if entries.any(entry => gives_away(entries, entry, role, arrival)) { 1 } else { 0 }
    }
  }

  // No piece is lost or made up, and there's always enough for two.
  claim if succeeds { result.kept + result.saucers.size == pieces }
  claim if succeeds { result.kept >= 2 }

  var saucers = List<Saucer>()
  for done, helper in Role.all {
    invariant every role: Role {
      is_guessed = entries.any(entry => gives_away(entries, entry, role, arrival))
      saucers.count(saucer => saucer.helper == role)
        == if Int(role) < done and is_guessed { 1 } else { 0 }
    }

    invariant saucers.size == Role.all[..done].count(
      role => entries.any(entry => gives_away(entries, entry, role, arrival))
    )

    latest = entries.find_last_where(entry => {
      entry.who == helper and clue_reached_her(entries, entry, arrival)
    })

    if latest is some(entry) { saucers.push(Saucer { helper, entry }) }
  }

  needed = saucers.size + fewest_kept
  if pieces < needed { fail TooFewPieces { needed } }
  Sharing { kept: pieces - saucers.size, saucers }
}

// Half a piece, passed on by someone who got a saucer. `entry` is the kindness that it's for.
pub data Half { from: Role, to: Role, entry: Size }

// If this entry is a kindness that another kindness made necessary, who did the other.
spec fn cleared_up_after(entries: [Entry], entry: Entry) -> Role? {
  :helped(kindness) = entry.what else return none
  cause = try entries.get(try kindness.cause)
  if cause.what is :helped(_) { cause.who } else { none }
}

// Whether this half goes to someone who cleared up after a kindness of the giver's.
spec fn repays(entries: [Entry], half: Half) -> Bool {
  half.entry < entries.size
    and entries[half.entry].who == half.to
    and cleared_up_after(entries, entries[half.entry]) == half.from
}

// Helpers know what she can't: who got them out of trouble. Each shares with one who has no saucer.
pub fn pass_on(entries: [Entry], thanked: [Role]) -> List<Half> {
  claim every half in result {
    repays(entries, half) and thanked.has(half.from) and not thanked.has(half.to)
  }

  // Nobody gives away both halves, or is given two.
  claim every i, half in result {
    every other in result[..i] { other.from != half.from and other.to != half.to }
  }

  // A debt goes unpaid only if its debtor has shared with someone else, or its helper has a half.
  claim every entry in entries {
    if cleared_up_after(entries, entry) is some(debtor)
        and thanked.has(debtor)
        and not thanked.has(entry.who) {
      any half in result { half.from == debtor or half.to == entry.who }
    }
  }

  var halves = List<Half>()
  for index, entry in entries {
    :helped(kindness) = entry.what else continue
    cause = kindness.cause else continue
    from = entries[cause].who
    if entries[cause].what is not :helped(_) { continue }
    if not thanked.has(from) or thanked.has(entry.who) { continue }
    if halves.any(half => half.from == from or half.to == entry.who) { continue }
    halves.push(Half { from, to: entry.who, entry: index })
  }

  halves
}
