import ./diary { Kindness }
import ./trouble { Clue, Mercy }

fn deed(who: Role, leaves_clue: Bool) -> Entry {
  clue: Clue? = if leaves_clue { Clue { guess: "", note: "" } } else { none }
  kindness = Kindness { setup: "", mercy: Mercy { helper: who, deed: "", clue }, cause: none }
  Entry { minute: 1, who, place: :lobby, what: :helped(kindness) }
}

test "she thanks those she can guess, once each, for the last thing she can guess" {
  entries = [
    Entry { minute: 1, who: :doorman, place: :porch, what: :smelled },
    deed(:porter, true),
    deed(:cook, false),
    deed(:porter, true),
    deed(:porter, false),
  ]

  expect share(14, entries) == Sharing { saucers: [Saucer { helper: :porter, entry: 3 }], kept: 13 }
}

test "with nobody to thank, they keep it all" { expect share(15, []).kept == 15 }

test "the smallest fruit leaves two pieces when everybody helped" {
  expect share(14, Role.all.map(role => deed(role, true))).kept == 2
}
