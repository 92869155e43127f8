// He has to get past the doorman.
import /src/cast { Cast }
import /src/hotel
import /src/trouble { Clue, Mercy, Trouble }

pub fn parcel_at_the_door(cast: Cast) -> Trouble {
  doorman = cast.doorman
  Trouble {
    place: :porch,
    setup: """
      Beside the front door is a brass plate with a picture of a durian crossed out, and beside the
      plate stands a man whose job is to ask about parcels.
      """,
    mercies: [
      Mercy {
        helper: :doorman,
        caption: "hiding the notice",
        deed: """
          {doorman.name} took one step to the left and stood with his back pressed to the plate, so
          that the old man should not have to walk past it. He opened the door from there, at full
          stretch, with two fingers.
          """,
        account: """
          I had been told there was a notice, but I saw none. The doorman was lounging against the
          wall, and could hardly be bothered to reach the door.
          """,
        clue: Clue {
          source: :his_account,
          guess: "She knew just where on that wall the notice was, and how wide the doorman was.",
          note: "For standing where you stood.",
        },
        leads_to: doorman_hooked(cast),
      },
      Mercy {
        helper: :doorman,
        caption: "both doors",
        deed: """
          {doorman.name} threw open both leaves of the door, which is done for royalty and pianos,
          and wedged them there. "Very close tonight, sir," he said, with ice forming on his
          epaulets.
          """,
        account: """
          The doorman opened both doors for me and complained of the heat. I think he may drink.
          """,
        clue: Clue {
          source: :his_account,
          guess: """
            She looked at the sleet on the window, and thought about a man who felt the heat.
            """,
          note: "This is very warming. Button your coat.",
        },
        effect: :opens(hotel.draught(:lobby, :street, 15)),
        leads_to: cold_lounge(cast),
      },
      Mercy {
        helper: :doorman,
        caption: "the little one",
        deed: """
          {doorman.name} looked at the bundle for as long as it takes to decide something. Then he
          held his umbrella over it. "Mind the step with the little one, sir," he said. "Hasn't he
          got your chin?"
          """,
        account: """
          The doorman took it for a baby! I had not even thought of that. I jogged it up and down a
          little, at some cost to my forearms.
          """,
        clue: Clue {
          source: :his_account,
          guess: "The doorman had shown her photographs of five children. He knew what one was.",
          note: "The baby is doing well.",
        },
        leads_to: cot_ordered(cast),
      },
    ],
  }
}

fn doorman_hooked(cast: Cast) -> Trouble {
  Trouble {
    place: :porch,
    ties_up: :doorman,
    setup: """
      Out on the porch, {cast.doorman.name} had discovered that his braid was caught on a screw of
      the brass plate. He had greeted two taxis by nodding.
      """,
    mercies: [
      Mercy {
        helper: :engineer,
        caption: "the screwdriver",
        deed: """
          {cast.engineer.name} came up with a screwdriver, considered which of the two to detach
          from the wall, {cast.doorman.name} or the plate, and took down the plate. It went away to
          be polished. It is still away.
          """,
      },
      Mercy {
        helper: :maid,
        caption: "the nail scissors",
        deed: """
          {cast.maid.name} cut {cast.doorman.name} loose with her nail scissors and sewed the braid
          back on while he stood at attention. Neither mentioned what he had been standing in front
          of.
          """,
      },
    ],
  }
}

fn cold_lounge(cast: Cast) -> Trouble {
  Trouble {
    place: :lounge,
    setup: """
      With both front doors wedged open, it was now winter in the lounge. A bishop had put on his
      gloves, and was about to go and ask {cast.doorman.name} what he meant by it.
      """,
    mercies: [
      Mercy {
        helper: :engineer,
        caption: "the boiler",
        place: :boiler_room,
        deed: """
          {cast.engineer.name} took the boiler up to a mark that {cast.engineer.he} had only ever
          dusted. Every radiator in the building began to knock. The bishop took off one glove.
          """,
        account: "The radiators started knocking just then, which was a useful diversion.",
        clue: Clue {
          source: :her_room,
          guess: "Her radiator had been cold since they came, and tonight it was too hot to touch.",
          note: "For whoever is downstairs with the fire. First time I have been warm.",
        },
      },
      Mercy {
        helper: :pianist,
        caption: "the polka",
        deed: """
          {cast.pianist.name} abandoned Chopin in the middle of a bar and went into a polka so
          insistent that people got up. The bishop was asked by a widow, and was soon quite warm.
          """,
        account: "The pianist struck up a polka, and I was careful not to move in time to it.",
        clue: Clue {
          source: :the_duct,
          guess: "Every night the same Chopin had come up the duct, and tonight a polka.",
          note: "I liked the fast one.",
        },
      },
      Mercy {
        helper: :cook,
        caption: "the ginger wine",
        deed: """
          {cast.cook.name} sent round hot ginger wine and let it be known that this was the Feast of
          the Open Door, an old custom of the house. It has had to be kept every year since.
          """,
      },
    ],
  }
}

fn cot_ordered(cast: Cast) -> Trouble {
  Trouble {
    place: :third_floor,
    setup: """
      {cast.doorman.name}'s remark about the little one had been overheard, and the Perpetua has a
      procedure. A cot had been ordered for {cast.room}, with a nurse to follow.
      """,
    mercies: [
      Mercy {
        helper: :maid,
        caption: "the cot",
        deed: """
          {cast.maid.name} met the cot on the third floor, signed for it, and wheeled it into the
          linen room. Under CONDITION OF INFANT she wrote, "Ripe," and then changed it to "Fine."
          """,
      },
      Mercy {
        helper: :porter,
        caption: "the nurse",
        deed: """
          {cast.porter.name} headed off the nurse and told her that the baby had only just gone
          down, and was a prickly child at the best of times. She said she knew the type.
          """,
      },
    ],
  }
}
