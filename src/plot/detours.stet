// He leaves the elevator too soon.
import /src/cast { Cast }
import /src/trouble { Clue, Mercy, Trouble }

pub fn wrong_door(cast: Cast) -> Trouble {
  Trouble {
    place: :third_floor,
    setup: """
      He had pressed the wrong button with his elbow. With the bundle balanced on a fire
      extinguisher, he was now working his key into the door of a light sleeper who had a black
      belt.
      """,
    mercies: [
      Mercy {
        helper: :maid,
        caption: "the trolley",
        deed: """
          It would have shamed the old man to be told, so {cast.maid.name} told her trolley. "Well,
          trolley," she said, "that's the THIRD floor done. And the FOURTH is just up those stairs."
          """,
        account: """
          There is a maid there who talks to her trolley. One can pick up a great deal of
          intelligence from such people.
          """,
        clue: Clue {
          source: :his_account,
          guess: """
            The maid had done their room every day, and had never said a word to that trolley.
            """,
          note: "For you and the trolley.",
        },
      },
      Mercy {
        helper: :engineer,
        caption: "the brass 3",
        deed: """
          {cast.engineer.name} unscrewed the big brass 3 from the wall by the stairs, carried it to
          a spot a foot from the old man's face, and polished it there until he saw it.
          """,
        account: """
          A person in overalls was cleaning a large number 3, which confirmed what I already suspected.
          """,
        clue: Clue {
          source: :his_account,
          guess: "She did not believe that numbers are taken for walks to be cleaned.",
          note: "With thanks for the 3.",
        },
      },
    ],
  }
}

pub fn out_of_breath(cast: Cast) -> Trouble {
  Trouble {
    place: :stairs,
    setup: """
      On the landing below the fourth floor he stopped, and it did not look like the kind of stop
      that ends. He would not put the bundle on the floor, because it was his best cardigan.
      """,
    mercies: [
      Mercy {
        helper: :porter,
        caption: "the piano stool",
        deed: """
          To offer to carry it would have been to notice it. {cast.porter.name} came up with the
          first seat he had been able to lay hands on, set it down behind the old man's knees, said,
          "Now what did I want that for?" and went away.
          """,
        account: """
          The porter came by with a piano stool and forgot what it was for. I sat on it, to keep it
          from being stolen.
          """,
        clue: Clue {
          source: :his_account,
          guess: """
            She knew how many stairs he had in him, and the stool had been on the last of them.
            """,
          note: "I know what you wanted it for.",
        },
        leads_to: no_stool(cast),
      },
      Mercy {
        helper: :maid,
        caption: "the towels",
        deed: """
          {cast.maid.name} dropped a bale of clean towels on the landing, just the height of a
          chair, and asked whether the old man would be so good as to hold it down for her while she
          counted something.
          """,
        account: """
          The maid needed someone to sit on some towels. I could ill spare the time, but one likes
          to help.
          """,
        clue: Clue {
          source: :his_account,
          guess: "In fifty years of keeping house she had never known a towel try to get up.",
          note: "I hope the towels gave no more trouble.",
        },
        leads_to: towels_tainted(cast),
      },
      Mercy {
        helper: :engineer,
        caption: "the stair light",
        deed: """
          The stair light is on a timer, set for younger people. {cast.engineer.name} stood one
          flight down with a thumb on the button, hardly breathing, for as long as it took.
          """,
        account: """
          They allow ninety seconds of light on those stairs, and I did the whole climb in one go of
          it, with rests. At my age!
          """,
        clue: Clue {
          source: :his_account,
          guess: """
            Ninety seconds, she thought. It takes him longer than that to get out of a chair.
            """,
          note: "For the longest ninety seconds in the hotel.",
        },
      },
    ],
  }
}

fn no_stool(cast: Cast) -> Trouble {
  pianist = cast.pianist
  Trouble {
    place: :lounge,
    setup: """
      The seat that {cast.porter.name} had taken upstairs was the piano stool. He had taken it
      during a bow.
      """,
    mercies: [
      Mercy {
        helper: :pianist,
        caption: "sitting on nothing",
        deed: """
          {pianist.name} sat down on nothing, and stayed there, and played the whole of a nocturne
          on the strength of {pianist.his} thighs. It was thought to be unusually full of feeling.
          """,
        clue: Clue {
          source: :account_of_cause,
          guess: """
            If the stool had been on the stairs, then what had that poor pianist been sitting on?
            """,
          note: "You may sit down now.",
        },
      },
    ],
  }
}

fn towels_tainted(cast: Cast) -> Trouble {
  Trouble {
    place: :kitchen,
    setup: """
      The towels that {cast.maid.name} had lent for a seat were tomorrow's, all sixty, and they now
      smelled like the first day of the season. The laundry had gone home.
      """,
    mercies: [
      Mercy {
        helper: :cook,
        caption: "the lemons",
        deed: """
          {cast.cook.name} boiled the towels in the stockpots with a crate of lemons and dried them
          in the bread oven. Guests still write to ask where the hotel gets its towels.
          """,
      },
    ],
  }
}
