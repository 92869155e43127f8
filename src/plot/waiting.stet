// A crowd wants the elevator when he does.
import /src/cast { Cast }
import /src/trouble { Clue, Mercy, Trouble }

pub fn crowd_coming(cast: Cast) -> Trouble {
  porter = cast.porter
  Trouble {
    place: :lobby,
    setup: """
      Eleven {cast.party} had come out of the bar and were making for the old man's elevator, which
      is the size of a wardrobe. The one in front had already begun to frown and sniff.
      """,
    mercies: [
      Mercy {
        helper: :porter,
        caption: "the other elevator",
        weight: 2.0,
        deed: """
          {porter.name} put his foot in the door of the other elevator and held it. "This one's the
          express," he called. It is the slower of the two. He kept his foot there, with the door
          closing on it every four seconds, until all eleven {cast.party} were in.
          """,
        account: """
          But the porter had got his foot stuck in the other elevator, and they all went to look.
          """,
        clue: Clue {
          source: :his_account,
          guess: """
            That porter had been working those doors for years, and had never been stuck in one.
            """,
          note: "For the foot.",
        },
        leads_to: crowd_stuck(cast),
      },
      Mercy {
        helper: :porter,
        caption: "the luggage cart",
        deed: """
          {porter.name}, who had never dropped a bag in his life, chose his spot and overturned the
          whole luggage cart. It made a wall about waist high. He apologized across it to each of
          the {cast.party} individually.
          """,
        account: """
          But the porter, a clumsy fellow, upset his cart right between us. I shall not report him.
          """,
        clue: Clue {
          source: :his_account,
          guess: "She had seen that porter carry a wedding cake and a harp at the same time.",
          note: "Do not drop this.",
        },
        leads_to: case_burst(cast),
      },
      Mercy {
        helper: :porter,
        caption: "the red rope",
        deed: """
          {porter.name} drew the red rope across behind the old man and stood in front of it. "I'm
          sorry," he told the {cast.party}. "This car is reserved. I'm not at liberty to say for
          whom."
          """,
        account: """
          But the porter roped them off. Evidently he took me for somebody. It is the way I hold
          myself.
          """,
        clue: Clue {
          source: :his_account,
          guess: "She loved him dearly, but nobody had ever taken him for somebody.",
          note: "Thank you for the rope. He will talk of it for years.",
        },
        leads_to: rumor(cast),
      },
    ],
  }
}

fn crowd_stuck(cast: Cast) -> Trouble {
  Trouble {
    place: :lobby,
    setup: """
      The other elevator is licensed for six. With {cast.porter.name}'s eleven {cast.party} aboard
      it had risen one yard and stopped, and they were asking for the name of the man with the foot.
      """,
    mercies: [
      Mercy {
        helper: :engineer,
        caption: "the crank",
        deed: """
          {cast.engineer.name} wound the {cast.party} down by hand, two hundred turns of the crank,
          and entered it in the book as Damp.
          """,
      },
      Mercy {
        helper: :pianist,
        caption: "the sing-along",
        deed: """
          {cast.pianist.name} wheeled the piano up to the shaft and took requests. By the second
          chorus the {cast.party} had sorted themselves into parts, and when the car moved again
          they were sorry.
          """,
        account: """
          I could hear singing in the other shaft. Some people have nothing on their minds.
          """,
        clue: Clue {
          source: :her_room,
          guess: """
            She had heard a piano in an elevator shaft, and pianos do not go there by themselves.
            """,
          note: "For the concert in the wall.",
        },
      },
    ],
  }
}

fn case_burst(cast: Cast) -> Trouble {
  Trouble {
    place: :lobby,
    setup: """
      One of the cases on {cast.porter.name}'s cart had belonged to a button salesman, and had
      burst. There were four thousand, in order of size, and the salesman was finishing his dinner.
      """,
    mercies: [
      Mercy {
        helper: :child,
        caption: "the buttons",
        deed: """
          {cast.child.name} lay down on the marble and sorted all the buttons, quicker than any
          adult could have, with her tongue out. She kept back one, of brown leather, in case
          anybody's cardigan should need it.
          """,
      },
      Mercy {
        helper: :cook,
        caption: "the five sieves",
        deed: """
          {cast.cook.name} brought out the kitchen's five sieves, coarse to fine, and had the
          buttons graded in three minutes. The salesman has since wondered why his samples smell of
          flour.
          """,
      },
    ],
  }
}

fn rumor(cast: Cast) -> Trouble {
  Trouble {
    place: :lobby,
    setup: """
      Thanks to {cast.porter.name}'s rope, the {cast.party} were now wild to know who the old man
      was. Two of them were for going up to get his autograph.
      """,
    mercies: [
      Mercy {
        helper: :doorman,
        caption: "the Admiral",
        deed: """
          {cast.doorman.name} told them, in confidence, that it was the Admiral, that he had come
          ashore to be left alone, and that what he carried in the cardigan was a mine.
          """,
      },
      Mercy {
        helper: :receptionist,
        caption: "the autographs",
        deed: """
          {cast.receptionist.name} said that His Excellency never gave autographs in person, and
          went into the back. She came out with eleven, each different.
          """,
      },
    ],
  }
}
