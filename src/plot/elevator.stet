// He is shut in with a stranger.
import /src/cast { Cast }
import /src/trouble { Clue, Mercy, Trouble }

pub fn shut_in(cast: Cast) -> Trouble {
  guest = cast.passenger
  Trouble {
    place: :elevator,
    setup: """
      The elevator holds three cubic meters of air, and the durian had all of it before the doors
      had met. The other passenger had come up from the garage, and had floors to go.
      """,
    mercies: [
      Mercy {
        helper: :passenger,
        caption: "the cheese",
        deed: """
          {guest.name} saw the old man's ears going red, and patted {guest.his} own briefcase. "I do
          beg your pardon," {guest.he} said. "It's my cheese." The briefcase held a toothbrush.
          """,
        account: """
          And here is a strange thing: my companion was carrying a cheese! A shocking one. I was
          very gracious about it.
          """,
        clue: Clue {
          source: :his_account,
          guess: "There is no such cheese, she thought, not even in France.",
          note: "To go with your cheese.",
        },
        leads_to: cheese_declared(cast),
      },
      Mercy {
        helper: :passenger,
        caption: "the certificate",
        deed: """
          {guest.name} turned to the framed certificate of inspection and read it, breathing through
          {guest.his} mouth, with tears running down {guest.his} face. On reaching the end
          {guest.he} began again.
          """,
        account: """
          My companion read the safety certificate the whole way up, and wept. One never knows what
          other people are going through.
          """,
        clue: Clue {
          source: :his_account,
          guess: "She had read that certificate herself, and had not found it sad.",
          note: "I am told you were upset. Eat something.",
        },
        leads_to: certificate_expired(cast),
      },
      Mercy {
        helper: :passenger,
        caption: "the elbows",
        deed: """
          At the first floor the doors opened on a honeymoon couple. {guest.name} spread out
          {guest.his} elbows, filled the doorway, and said, "Full, I'm afraid." The elevator was
          two-thirds empty.
          """,
        account: """
          My companion turned out to be a most selfish person, and would not let a young couple in.
          It suited me, as it happened.
          """,
        clue: Clue {
          source: :his_account,
          guess: "She counted on her fingers how many people it takes to fill an elevator.",
          note: "I hope you are not too full for this.",
        },
        leads_to: couple_stranded(cast),
      },
      Mercy {
        helper: :passenger,
        caption: "no sense of smell",
        deed: """
          {guest.name} was about to speak, and then saw that the buttons had been done up. "I have
          had no sense of smell since I was nine," {guest.he} remarked, to the doors. "A swing hit
          me."
          """,
        account: """
          Of all the people in the city, I had got one with no sense of smell! It came up quite by
          chance in conversation.
          """,
        clue: Clue {
          source: :his_account,
          guess: "She asked him how, exactly, it had come up.",
          note: "What a pity about your nose. You will have to take my word.",
        },
      },
    ],
  }
}

fn cheese_declared(cast: Cast) -> Trouble {
  Trouble {
    place: :kitchen,
    setup: """
      The elevator has a speaking tube, and {cast.passenger.name}'s confession had gone down it.
      Under Rule 10, cheese must be surrendered to the kitchen. There was now a form, and no cheese.
      """,
    mercies: [
      Mercy {
        helper: :cook,
        caption: "the empty dish",
        deed: """
          {cast.cook.name} cleared a shelf in the cold room, put an empty dish on it, and wrote a
          receipt for One Cheese, Severe. The kitchen boy was told on no account to lift the lid.
          """,
      },
      Mercy {
        helper: :porter,
        caption: "the hatbox",
        deed: """
          {cast.porter.name} fetched an empty hatbox from {cast.passenger.name}'s room and bore it
          down through the hotel at arm's length, with his face turned aside. Several people
          afterward said that they had felt faint.
          """,
      },
    ],
  }
}

fn certificate_expired(cast: Cast) -> Trouble {
  Trouble {
    place: :boiler_room,
    setup: """
      Nobody had ever read the elevator's certificate before. {cast.passenger.name} had been unable
      to help noticing that it expired in 1988, and unable, by training, to help reporting it.
      """,
    mercies: [
      Mercy {
        helper: :engineer,
        caption: "the inspection",
        deed: """
          {cast.engineer.name} replied that the elevator would be inspected the moment the old
          gentleman had quite finished with it, and that the inspection would consist of leaving the
          doors open all night.
          """,
      },
    ],
  }
}

fn couple_stranded(cast: Cast) -> Trouble {
  Trouble {
    place: :first_floor,
    setup: """
      The honeymoon couple whom {cast.passenger.name} had turned away were still on the first floor.
      She thought he should have said something. It was becoming their first quarrel.
      """,
    mercies: [
      Mercy {
        helper: :maid,
        caption: "the laundry hoist",
        deed: """
          {cast.maid.name} offered the honeymoon couple the laundry hoist, which is strictly
          forbidden and takes two only if they are very close together. They went up and down in it
          three times.
          """,
      },
      Mercy {
        helper: :pianist,
        caption: "the waltz",
        place: :lounge,
        deed: """
          {cast.pianist.name}, who had played at the honeymoon couple's wedding, opened the lounge
          door wide and played it again. On the first floor somebody stopped in the middle of a
          sentence.
          """,
        account: """
          Someone was playing a wedding waltz. I thought of ours, but kept my mind on the job.
          """,
        clue: Clue {
          source: :her_room,
          guess: "A waltz had come up the stairs, played much louder than a waltz needs to be.",
          note: "We had that one too.",
        },
      },
    ],
  }
}
