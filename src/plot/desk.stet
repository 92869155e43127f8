// He has to ask for his key.
import /src/cast { Cast }
import /src/trouble { Clue, Mercy, Trouble }

pub fn key_needed(cast: Cast) -> Trouble {
  receptionist = cast.receptionist
  Trouble {
    place: :lobby,
    setup: """
      To ask for his key, he put the bundle down on the front desk, on top of the card that says NO
      DURIANS. One thorn had come through a buttonhole.
      """,
    mercies: [
      Mercy {
        helper: :receptionist,
        caption: "the stapler",
        weight: 2.0,
        deed: """
          {receptionist.name} became absorbed in her stapler. She opened it, looked down its whole
          length, and closed it. She passed the old man the key to {cast.room} without raising her
          eyes, and then, as he was still there, began stapling whatever was within reach.
          """,
        account: """
          The girl was having trouble with her stapler and never once looked up. I could have had a
          goat with me.
          """,
        clue: Clue {
          source: :his_account,
          guess: "No stapler, she thought, is as interesting as that.",
          note: "I hope the stapler is better.",
        },
        leads_to: stapled_bills(cast),
      },
      Mercy {
        helper: :receptionist,
        caption: "the dial tone",
        deed: """
          {receptionist.name} snatched up the telephone, which had not rung, turned to face the
          wall, and held out the key behind her. "For how many, sir?" she asked the dial tone.
          "Twelve? Tonight?"
          """,
        account: """
          By great luck the girl was on the telephone, with her back to me. It must be one of these
          modern ones, for I never heard it ring.
          """,
        clue: Clue {
          source: :his_account,
          guess: "She asked him to tell her again about the telephone that didn't ring.",
          note: "For when you are off the telephone.",
        },
        leads_to: phantom_booking(cast),
      },
      Mercy {
        helper: :receptionist,
        caption: "the lilies",
        deed: """
          {receptionist.name} fetched the great vase of lilies from the middle of the lobby, set it
          down between her face and the cardigan, and conducted the rest of the business through the
          stems. "Lovely, aren't they?" she said. "So strong."
          """,
        account: """
          The girl had put a vase of lilies exactly where she could not see round it. I do not like
          to criticize, but I would not employ her in a bank.
          """,
        clue: Clue {
          source: :his_account,
          guess: "Those lilies had stood in the middle of the lobby all week.",
          note: "This is stronger than lilies.",
        },
        leads_to: bare_table(cast),
      },
    ],
  }
}

fn stapled_bills(cast: Cast) -> Trouble {
  Trouble {
    place: :lobby,
    setup: """
      It now emerged what {cast.receptionist.name} had been stapling. Forty guests' bills, due under
      forty doors by morning, were a single object.
      """,
    mercies: [
      Mercy {
        helper: :porter,
        caption: "the thumbnail",
        deed: """
          {cast.porter.name} took the object, all forty bills of it, behind the luggage rack and
          drew the staples one by one with his thumbnail. There were sixty-three. He gave them back
          to {cast.receptionist.name} in an envelope.
          """,
      },
      Mercy {
        helper: :cook,
        caption: "the oyster knife",
        deed: """
          {cast.cook.name} came out with an oyster knife and had the lump of bills open in a minute.
          The holes, {cast.cook.he} said, could be a new kind of stationery.
          """,
      },
    ],
  }
}

fn phantom_booking(cast: Cast) -> Trouble {
  Trouble {
    place: :lounge,
    setup: """
      Being thorough, {cast.receptionist.name} had written the dial tone's booking in the book, in
      ink. A table had been laid for twelve, and would come out of her wages if nobody sat at it.
      """,
    mercies: [
      Mercy {
        helper: :doorman,
        caption: "the taxi drivers",
        deed: """
          {cast.doorman.name} went down the taxi rank, knocking on windows, and came back with
          eleven drivers and a man who had been waiting for a bus. They had the set menu. By the
          soup they were singing.
          """,
        account: "About then a dozen men began to sing, which covered any noise I made.",
        clue: Clue {
          source: :her_room,
          guess: """
            From her window she had watched a man in gold braid empty an entire taxi rank.
            """,
          note: "For the man who knows twelve hungry people.",
        },
      },
      Mercy {
        helper: :pianist,
        caption: "twelve relations",
        deed: """
          {cast.pianist.name} said that the twelve missing diners were {cast.pianist.his} relations,
          who had let {cast.pianist.him} down again, and sat at the head of the table looking so
          wounded that the charge was never mentioned.
          """,
      },
    ],
  }
}

fn bare_table(cast: Cast) -> Trouble {
  Trouble {
    place: :lobby,
    setup: """
      The lilies had been in the middle of the lobby for a reason. It was the size of a dinner
      plate, and {cast.porter.name} had made it in March, with a hot samovar.
      """,
    mercies: [
      Mercy {
        helper: :child,
        caption: "the coloring book",
        deed: """
          {cast.child.name} spread her coloring book over the mark and began on a picture of
          something green with a great many points. Asked what it was, she said a horse.
          """,
      },
      Mercy {
        helper: :doorman,
        caption: "the top hat",
        deed: """
          {cast.doorman.name} strolled in and laid his top hat over the mark, where it fitted
          exactly. He worked the rest of the night bareheaded, in the sleet.
          """,
      },
    ],
  }
}
