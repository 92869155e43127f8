// It gets under the door of the one person whose duty is to notice.
import /src/cast { Cast }
import /src/hotel
import /src/trouble { Clue, Mercy, Trouble }

pub fn manager_stirs(cast: Cast) -> Trouble {
  manager = cast.manager
  Trouble {
    place: :office,
    ties_up: :manager,
    setup: """
      {manager.he} had written Rule 9 {manager.him}self. {manager.he} had now found the book of
      fines, and a pen that worked, and was putting on {manager.his} jacket.
      """,
    mercies: [
      Mercy {
        helper: :receptionist,
        caption: "papers to sign",
        deed: """
          {cast.receptionist.name} met {manager.him} in the doorway with everything that had been in
          her bottom drawer, and said that it all had to be signed tonight. She turned the pages
          herself, slowly, licking her thumb.
          """,
        leads_to: signed_unread(cast),
      },
      Mercy {
        helper: :cook,
        caption: "the onions",
        place: :kitchen,
        deed: """
          {cast.cook.name}, who had not burned anything in twenty-two years, put a pan of onions on
          the highest flame and stood with folded arms, watching it happen. {manager.name} came out
          of the office, hesitated between two smells, and chose the one that was on fire.
          """,
        account: """
          I regret to say that the kitchen was burning something. It quite spoiled the air.
          """,
        carries_to: [:lounge, :lobby],
        clue: Clue {
          source: :the_duct,
          guess: """
            She had smelled onions burning, and could tell that it was being done by an expert.
            """,
          note: "I am sorry about your pan.",
        },
        leads_to: smoke_alarm(cast),
      },
      Mercy {
        helper: :doorman,
        caption: "the cat",
        deed: """
          {cast.doorman.name} knocked, and regretted to report a cat. It had got in under the
          building, he said, and he believed it had been unwell. He offered to show {manager.name}
          where, and led the way toward the bins.
          """,
        leads_to: cat_wanted(cast),
      },
      Mercy {
        helper: :pianist,
        caption: "the tango",
        place: :lounge,
        deed: """
          There is a tango that {manager.name} has asked never to hear again, for reasons connected
          with Lisbon. {cast.pianist.name} played it, with all the repeats. The office door, which
          had opened, slowly closed.
          """,
        account: "The piano was playing a tango, and I may have dipped the bundle slightly.",
        clue: Clue {
          source: :her_room,
          guess: """
            A tango had come up through the building, and it had plainly been aimed at someone.
            """,
          note: "Whoever it was for, it worked.",
        },
      },
    ],
  }
}

fn signed_unread(cast: Cast) -> Trouble {
  Trouble {
    place: :porch,
    setup: """
      Among the papers that {cast.manager.name} had signed was a letter of resignation, which
      {cast.receptionist.name} had written on a bad day in October and never meant to hand in. It
      had gone out to the mailbox, accepted.
      """,
    mercies: [
      Mercy {
        helper: :doorman,
        caption: "the mail van",
        deed: """
          {cast.doorman.name} stopped the mail van with one raised glove, went through the sack, and
          ate nothing, whatever has been said since. The letter was simply never seen again.
          """,
      },
      Mercy {
        helper: :engineer,
        caption: "the chewing gum",
        deed: """
          {cast.engineer.name} fished the letter out of the mailbox with a drain rod and some
          chewing gum, and put it in the boiler. {cast.engineer.he} had one of {cast.engineer.his}
          own somewhere, and put that in too.
          """,
      },
    ],
  }
}

fn smoke_alarm(cast: Cast) -> Trouble {
  Trouble {
    place: :kitchen,
    ties_up: :manager,
    setup: """
      {cast.cook.name}'s onions had reached the smoke alarm. If it rang for a full minute, everyone
      would have to assemble in the street, with whatever they were carrying.
      """,
    mercies: [
      Mercy {
        helper: :engineer,
        caption: "the fire drill",
        deed: """
          {cast.engineer.name} had the wire off the smoke alarm in forty seconds, and announced over
          the loudspeakers that this had been a test, and that everyone had passed.
          """,
        account: "There was a fire drill of some kind, and I am told that I passed.",
        clue: Clue {
          source: :her_room,
          guess: """
            Nobody tests a fire bell at dinnertime, and nobody is so out of breath from a test.
            """,
          note: "You passed also.",
        },
      },
      Mercy {
        helper: :doorman,
        caption: "the braided coat",
        deed: """
          {cast.doorman.name} got up on the pastry table, took off his great braided coat, and
          fanned the smoke out of the back door with it like a man fighting a bull.
          """,
        effect: :opens(hotel.draught(:kitchen, :street, 30)),
      },
    ],
  }
}

fn cat_wanted(cast: Cast) -> Trouble {
  Trouble {
    place: :lounge,
    ties_up: :manager,
    setup: """
      {cast.manager.name} had been all round the bins with a flashlight, and was beginning to ask
      {cast.doorman.name} whether anyone else had seen this cat.
      """,
    mercies: [
      Mercy {
        helper: :child,
        caption: "Mr. Biscuit",
        deed: """
          {cast.child.name} had seen the cat. It was orange, it had one ear, its name was Mr.
          Biscuit, and it had had a very sad life, which she told from the beginning.
          """,
      },
      Mercy {
        helper: :pianist,
        caption: "the piano string",
        deed: """
          {cast.pianist.name} reached inside the piano and drew a wet finger slowly down a string.
          {cast.manager.name} froze, said, "There," and went off on tiptoe toward the cloakroom.
          """,
        account: "I heard a cat. They should not allow animals in a hotel; it is unhygienic.",
        clue: Clue {
          source: :her_room,
          guess: "She had heard a cat, and it had been in B flat.",
          note: "For the cat.",
        },
      },
    ],
  }
}
