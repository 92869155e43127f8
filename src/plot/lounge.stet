// He rests in an armchair, and the cardigan slips.
import /src/cast { Cast }
import /src/trouble { Clue, Mercy, Trouble }

pub fn cardigan_slips(cast: Cast) -> Trouble {
  child = cast.child
  Trouble {
    place: :lounge,
    setup: """
      He fell asleep at once. A sleeve slid to the floor, and six inches of durian looked out at the
      lounge. All around the room, teacups stopped halfway.
      """,
    mercies: [
      Mercy {
        helper: :child,
        caption: "the confession",
        deed: """
          "What on earth is that smell?" said {child.name}'s mother. {child.name} looked at the
          old man, and at his thin shirt. Then she stood up on her chair. "It was me," she said, and
          in the uproar he woke and gathered up his sleeve.
          """,
        account: """
          A little girl disgraced herself, and announced it. I noticed nothing myself, but it drew
          all eyes.
          """,
        clue: Clue {
          source: :his_account,
          guess: "She had raised four children, and not one had ever volunteered.",
          note: "For a very brave lady. I know it was not you.",
        },
        leads_to: no_pudding(cast),
      },
      Mercy {
        helper: :child,
        caption: "the hedgehog",
        deed: """
          {child.name} crossed the carpet on her knees, picked up the old man's sleeve, and tucked
          it in all round. "His hedgehog's asleep," she told the room, so fiercely that the teacups
          went on.
          """,
        account: """
          When I opened my eyes a little girl was telling people to hush. The sleeves were tied in a
          bow. I had forgotten that I knew how to do that.
          """,
        clue: Clue {
          source: :his_account,
          guess: "He had never tied a bow in his life, and this one had jam on it.",
          note: "The hedgehog has woken up, and sends you this.",
        },
      },
      Mercy {
        helper: :pianist,
        caption: "Happy Birthday",
        deed: """
          {cast.pianist.name} crashed into "Happy Birthday," aiming it with {cast.pianist.his} chin
          at a man alone in the far corner. Every head turned that way. The old man woke, and
          covered up the fruit, and joined in.
          """,
        account: """
          It happened to be someone's birthday, so they were all facing the other way. He looked
          very surprised, poor man. I sang, to avoid suspicion.
          """,
        clue: Clue {
          source: :his_account,
          guess: "She thought that a man is not usually surprised by the date of his own birthday.",
          note: "Many happy returns to whoever it was.",
        },
        leads_to: birthday_man(cast),
      },
    ],
  }
}

fn no_pudding(cast: Cast) -> Trouble {
  Trouble {
    place: :lounge,
    ties_up: :child,
    setup: """
      For her confession {cast.child.name} had been put on a chair facing the wall, with no pudding.
      She had not taken back a word.
      """,
    mercies: [
      Mercy {
        helper: :cook,
        caption: "the tea towel",
        deed: """
          {cast.cook.name} walked past the chair with something wrapped in a tea towel, and walked
          on without it. It was the second thing smuggled through the lounge that evening, and it
          had a cherry on top.
          """,
      },
      Mercy {
        helper: :porter,
        caption: "the trifle",
        deed: """
          {cast.porter.name} informed {cast.child.name}'s mother that a piece of luggage had come
          for the young lady, and that he was obliged to deliver it. It was a trifle. He had tied a
          label to the spoon.
          """,
      },
    ],
  }
}

fn birthday_man(cast: Cast) -> Trouble {
  Trouble {
    place: :lounge,
    setup: """
      The man at whom {cast.pianist.name} had aimed "Happy Birthday" was born in June. But nobody
      had sung to him for nineteen years, and he had begun to look toward the door that cakes come
      through.
      """,
    mercies: [
      Mercy {
        helper: :cook,
        caption: "the pancakes",
        deed: """
          {cast.cook.name} stacked up tomorrow's pancakes, iced them, and carried them in under a
          candle from the power-cut drawer. The birthday man has come back on that date every year.
          """,
      },
      Mercy {
        helper: :receptionist,
        caption: "the birthday card",
        deed: """
          {cast.receptionist.name} corrected his date of birth in the register, and brought him a
          card signed by the whole staff in her handwriting. He said he hadn't thought anyone would
          remember.
          """,
      },
    ],
  }
}
