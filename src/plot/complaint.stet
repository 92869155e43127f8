// The ducts deliver it to a guest who likes to complain.
import /src/cast { Cast }
import /src/hotel
import /src/trouble { Clue, Mercy, Trouble }

pub fn guest_complains(cast: Cast) -> Trouble {
  guest = cast.neighbor
  Trouble {
    place: :second_floor,
    ties_up: :neighbor,
    setup: """
      {guest.he} was now out in the second-floor corridor in a dressing gown, saying that something
      had died, and that {guest.he} would have every room opened until it was found.
      """,
    mercies: [
      Mercy {
        helper: :maid,
        caption: "the drains",
        weight: 2.5,
        deed: """
          "It's the drains," said {cast.maid.name}. {guest.name} said that it was sweetish, for
          drains, with something of custard. "They're very old drains," said {cast.maid.name}.
          "They've had a lot of custard."
          """,
        clue: Clue {
          source: :the_duct,
          guess: """
            A duct carries voices as well as smells, and she had heard the maid take it all upon the
            plumbing.
            """,
          note: "With apologies to the drains.",
        },
        leads_to: drains_reported(cast),
      },
      Mercy {
        helper: :maid,
        caption: "the secret soup",
        deed: """
          {cast.maid.name} lowered her voice and said that what {guest.name} had noticed was the
          soup. It was not on the menu. It was made once a year, for a very few guests, who
          understood such things.
          """,
        clue: Clue {
          source: :the_duct,
          guess: """
            A duct carries voices as well as smells, and she had heard the maid, two floors down,
            say "soup" without a tremor.
            """,
          note: "Your soup, madam.",
        },
        leads_to: soup_ordered(cast),
      },
      Mercy {
        helper: :receptionist,
        caption: "the prize suite",
        place: :lobby,
        deed: """
          {cast.receptionist.name} rang the corridor telephone and congratulated {guest.him} on
          being the hotel's hundred-thousandth guest. The prize was the Regency Suite, which is on a
          different duct.
          """,
        leads_to: suite_unmade(cast),
      },
    ],
  }
}

fn drains_reported(cast: Cast) -> Trouble {
  engineer = cast.engineer
  Trouble {
    place: :second_floor,
    ties_up: :neighbor,
    setup: """
      Having been told it was the drains, {cast.neighbor.name} had brought out a chair and was
      waiting to see them mended. They were the best drains in the city, and one person's life's
      work.
      """,
    mercies: [
      Mercy {
        helper: :engineer,
        caption: "the flawless pipe",
        weight: 2.0,
        deed: """
          {engineer.name} took up a floorboard, looked at a flawless pipe, and said, "That's my
          fault, that is." Then {engineer.he} shut off the water and hit the pipe with a wrench,
          gently, for as long as anyone was watching.
          """,
        account: "Someone was hammering on a pipe. I understand they have trouble with the drains.",
        clue: Clue {
          source: :her_room,
          guess: "She had heard pipes mended and she had heard pipes hit, and knew the difference.",
          note: "There is nothing wrong with your pipes.",
        },
        leads_to: water_off(cast),
      },
      Mercy {
        helper: :engineer,
        caption: "the damper",
        deed: """
          {engineer.name} agreed, with difficulty, that the drains were a disgrace. Then
          {engineer.he} reached into the ceiling and closed the damper on the main duct, and told
          {cast.neighbor.name} that this was where drains were turned off.
          """,
        clue: Clue {
          source: :her_room,
          guess: """
            The grille over her bed had hummed since the day they came, and tonight it stopped.
            """,
          note: "For whoever has charge of the wind.",
        },
        effect: :shuts(:lobby_duct),
        leads_to: stuffy_lobby(cast),
      },
    ],
  }
}

fn water_off(cast: Cast) -> Trouble {
  Trouble {
    place: :fourth_floor,
    setup: """
      For the sake of realism {cast.engineer.name} had left the upper floors without water, and a
      soprano in 420 was half rinsed and asking for the owner.
      """,
    mercies: [
      Mercy {
        helper: :porter,
        caption: "the hot water",
        deed: """
          {cast.porter.name} carried up six cans of hot water by the back stairs. Five were for the
          soprano. The sixth he left outside {cast.room}, with a slice of lime, since certain foods
          get on the hands.
          """,
        clue: Clue {
          source: :her_room,
          guess: "There was a can of hot water outside the door, and she knew the porter's tread.",
          note: "The lime was a good thought.",
        },
      },
      Mercy {
        helper: :cook,
        caption: "the soda siphons",
        deed: """
          {cast.cook.name} took up a case of soda siphons and rinsed the soprano personally, with
          eyes averted. She has since told a magazine that she uses nothing else.
          """,
      },
    ],
  }
}

fn stuffy_lobby(cast: Cast) -> Trouble {
  Trouble {
    place: :lobby,
    setup: """
      Since {cast.engineer.name} had closed the damper, all the air that used to go upstairs was
      staying in the lobby. A fern had begun to lean.
      """,
    mercies: [
      Mercy {
        helper: :doorman,
        caption: "the moth",
        deed: """
          {cast.doorman.name} went round the lobby with the long pole and opened every skylight. To
          those who asked, he said that there was a moth, and that it had been here long enough.
          """,
        effect: :opens(hotel.draught(:lobby, :street, 25)),
      },
    ],
  }
}

fn soup_ordered(cast: Cast) -> Trouble {
  Trouble {
    place: :kitchen,
    ties_up: :neighbor,
    setup: """
      {cast.neighbor.name}, who could not bear to be left out of a very few guests, had rung down
      and ordered {cast.maid.name}'s soup.
      """,
    mercies: [
      Mercy {
        helper: :cook,
        caption: "the real soup",
        deed: """
          {cast.cook.name} had the soup described, stood a moment with eyes shut, and then reached
          for onions, custard, almonds and the rind of a Stilton. It was very close.
          {cast.neighbor.name} finished the bowl and said that it had been better last year.
          """,
        clue: Clue {
          source: :the_duct,
          guess: """
            Later a second smell had come up the duct, like a portrait of the first by someone who
            had only had it described.
            """,
          note: "Less onion. Here is the original.",
        },
      },
    ],
  }
}

fn suite_unmade(cast: Cast) -> Trouble {
  Trouble {
    place: :fourth_floor,
    ties_up: :neighbor,
    setup: """
      {cast.neighbor.name} was packing for the Regency Suite. As {cast.receptionist.name} had
      remembered on putting down the telephone, it had been used since autumn for storing chairs.
      """,
    mercies: [
      Mercy {
        helper: :maid,
        caption: "ninety chairs",
        deed: """
          {cast.maid.name} moved ninety chairs onto the fire escape, made the bed, and was putting a
          chocolate on the pillow as the handle turned. Her shift had ended at six.
          """,
        clue: Clue {
          source: :her_room,
          guess: "She had heard ninety chairs go past her door, and the maid's shoes under each.",
          note: "Sit down to eat this. You have chairs.",
        },
      },
      Mercy {
        helper: :porter,
        caption: "the long way round",
        place: :second_floor,
        deed: """
          {cast.porter.name} collected the prizewinner and the luggage and set off for the suite by
          way of the ballroom, the laundry and a corridor of portraits, about each of which he found
          he knew a story. It was time enough for the chairs.
          """,
      },
    ],
  }
}
