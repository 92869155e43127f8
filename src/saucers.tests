import ./air { Air }
import ./diary { Kindness }
import ./hotel { Place }
import ./trouble { Clue, Mercy, Source }

const arrival = 10

fn deed(who: Role, leaves_clue: Bool, cause: Size? = none) -> Entry {
  clue: Clue? = if leaves_clue { Clue { source: :her_room, guess: "", note: "" } } else { none }
  kindness = Kindness {
    setup: "",
    mercy: Mercy { helper: who, caption: "", deed: "", clue },
    cause,
  }

  Entry { minute: 1, who, place: :lobby, what: :helped(kindness) }
}

test "she thanks those she can guess, once each, for the last thing she can guess" {
  entries = [
    Entry { minute: 1, who: :doorman, place: :porch, what: :smelled },
    deed(:porter, true),
    deed(:cook, false),
    deed(:porter, true),
    deed(:porter, false),
  ]

  expect share(14, entries, arrival)
    == Sharing { saucers: [Saucer { helper: :porter, entry: 3 }], kept: 13 }
}

test "with nobody to thank, they keep it all" { expect share(15, [], arrival).kept == 15 }

test "the smallest fruit that a seed picks leaves two pieces when everybody helped" {
  expect share(14, Role.all.map(role => deed(role, true)), arrival).kept == 2
}

test "a fruit is shared if that leaves two pieces, and refused if it has one fewer" {
  helpers = each(7..=12)
  entries = Role.all[..helpers].map(role => deed(role, true))
  sharing = share(helpers + 2, entries, arrival)
  expect sharing.saucers.size == helpers and sharing.kept == 2
  expect share(helpers + 1, entries, arrival) fails TooFewPieces { .. }
}

test "a refusal says how many pieces would do" {
  expect share(8, Role.all.map(role => deed(role, true)), arrival) fails TooFewPieces { needed: 14 }
}

fn guessable(who: Role, minute: Int, source: Source, account: Text?, cause: Size? = none) -> Entry {
  mercy = Mercy {
    helper: who,
    caption: "",
    deed: "",
    account,
    clue: Clue { source, guess: "", note: "" },
  }

  Entry { minute, who, place: :lobby, what: :helped(Kindness { setup: "", mercy, cause }) }
}

fn thanked(entries: [Entry]) -> List<Role> {
  share(14, entries, arrival).saucers.map(saucer => saucer.helper)
}

test "she can't guess from an account that he doesn't have, or of a deed after he's home" {
  expect thanked([guessable(:cook, arrival - 1, :his_account, "I saw it.")]) == [:cook]
  expect thanked([guessable(:cook, arrival, :his_account, "I saw it.")]) == []
  expect thanked([guessable(:cook, arrival - 1, :his_account, none)]) == []
  expect thanked([guessable(:cook, arrival, :her_room, none)]) == [:cook]
}

test "a late deed can be guessed from his account of its cause, if he gave one" {
  pianist = guessable(:pianist, arrival + 1, :account_of_cause, none, cause: 0)
  expect thanked([guessable(:porter, 1, :her_room, "A stool."), pianist]) == [:porter, :pianist]
  expect thanked([guessable(:porter, 1, :her_room, none), pianist]) == [:porter]
}

test "nothing comes up the duct unless it's past the damper before that's closed" {
  mercy = Mercy { helper: :engineer, caption: "", deed: "", effect: :shuts(:lobby_duct) }
  kindness = Kindness { setup: "", mercy, cause: none }
  damper = Entry { minute: 5, who: :engineer, place: :lobby, what: :helped(kindness) }
  expect thanked([guessable(:cook, 3, :the_duct, none), damper]) == [:cook]
  expect thanked([guessable(:cook, 4, :the_duct, none), damper]) == []
  expect thanked([damper, guessable(:cook, 6, :the_duct, none)]) == []
}

test "a smell from the kitchen needs just the time that's allowed to get past the damper" {
  var air = Air.new()
  air.release(:kitchen, 1_000_000)
  for _ in 0..2 * minutes_to_damper {
    expect air.at(:first_duct) == 0
    air.breathe(hotel.usual_draughts())
  }

  expect air.at(:first_duct) > 0
}

test "a saucer is shared once, with someone unthanked who cleared up after its owner" {
  entries = [
    deed(:porter, true),
    deed(:maid, true, cause: 0),
    deed(:cook, false, cause: 0),
    deed(:engineer, false, cause: 0),
    deed(:child, false, cause: 2),
    deed(:cook, false, cause: 1),
  ]

  expect pass_on(entries, [:porter, :maid]) == [Half { from: :porter, to: :cook, entry: 2 }]
}
