import ./diary { Kindness }
import ./trouble { Clue, Mercy }

fn deed(who: Role, leaves_clue: Bool, cause: Size? = none) -> Entry {
  clue: Clue? = if leaves_clue { Clue { source: :her_room, guess: "", note: "" } } else { none }
  kindness = Kindness { setup: "", mercy: Mercy { helper: who, deed: "", clue }, cause }
  Entry { minute: 1, who, place: :lobby, what: :helped(kindness) }
}

test "she thanks those she can guess, once each, for the last thing she can guess" {
  entries = [
    Entry { minute: 1, who: :doorman, place: :porch, what: :smelled },
    deed(:porter, true),
    deed(:cook, false),
    deed(:porter, true),
    deed(:porter, false),
  ]

  expect share(14, entries) == Sharing { saucers: [Saucer { helper: :porter, entry: 3 }], kept: 13 }
}

test "with nobody to thank, they keep it all" { expect share(15, []).kept == 15 }

test "the smallest fruit leaves two pieces when everybody helped" {
  expect share(14, Role.all.map(role => deed(role, true))).kept == 2
}

test "a saucer is shared once, with someone unthanked who cleared up after its owner" {
  entries = [
    deed(:porter, true),
    deed(:maid, true, cause: 0),
    deed(:cook, false, cause: 0),
    deed(:engineer, false, cause: 0),
    deed(:child, false, cause: 2),
    deed(:cook, false, cause: 1),
  ]

  expect pass_on(entries, [:porter, :maid]) == [Half { from: :porter, to: :cook, entry: 2 }]
}
