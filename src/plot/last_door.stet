// He has no hand free for the key. Those who objected get their chance here, if they have smelled
// it and are no longer being kept busy.
import /src/cast { Cast }
import /src/trouble { Clue, Mercy, Trouble }

pub fn no_hand_free(cast: Cast) -> Trouble {
  manager = cast.manager
  guest = cast.neighbor
  Trouble {
    place: :fourth_floor,
    setup: """
      He stood outside {cast.room} with his forehead against the door. His arms were shaking, and
      there were small red dots all down both sleeves of his shirt. Someone came round the corner.
      """,
    mercies: [
      Mercy {
        helper: :manager,
        caption: "holding the cardigan",
        weight: 3.0,
        deed: """
          {manager.name} had been put off as long as a manager can be, and had followed the smell up
          four floors with the book of fines open. {manager.he} looked at the shirtsleeves.
          {manager.he} put the book under one arm. "Allow me to hold your cardigan, sir,"
          {manager.he} said, and took the full weight of it, thorns and all, without a sound. "What
          a lovely soft wool."
          """,
        account: """
          And who should hold it for me but the manager! In person! With both hands! I had to bite
          my cheek.
          """,
        clue: Clue {
          source: :his_account,
          guess: """
            Nobody could hold that cardigan for one second and believe that it was a cardigan.
            """,
          note: "Iodine for the hands, and this for the rest. Rule 9 is a very good rule.",
        },
      },
      Mercy {
        helper: :neighbor,
        caption: "the stiff lock",
        weight: 2.0,
        deed: """
          Round the corner had come {guest.name}, who had believed none of it, and had tracked the
          thing down at last, and had a speech ready. Through the door came the sound of someone
          humming, a long way from home. "Stiff, these locks," said {guest.name}, and fished the key
          out of the old man's pocket, and turned it for him, and went to bed.
          """,
        account: """
          A person in a dressing gown came and did the key, and seemed about to say something, and
          didn't. Shy, I expect.
          """,
        clue: Clue {
          source: :her_room,
          guess: "She had heard those slippers come along the corridor angry, and go away slowly.",
          note: "It is better than it smells. So are most people.",
        },
      },
      Mercy {
        helper: :maid,
        caption: "the passkey",
        deed: """
          {cast.maid.name} unlocked {cast.room} with her passkey, said, "Oh, silly me, I've done
          this one," and walked off down the corridor studying a pillowcase, leaving the door an
          inch ajar.
          """,
        account: "Then the maid unlocked our door by mistake. I shall leave her something anyway.",
        clue: Clue {
          source: :his_account,
          guess: "That maid had never made a mistake about a door.",
          note: "For the best mistake of the evening.",
        },
      },
      Mercy {
        helper: :porter,
        caption: "the shoelace",
        weight: 0.5,
        deed: """
          {cast.porter.name} parked an empty room-service table against the old man's hip and knelt
          to tie a shoelace. He tied it until the bundle had been set down, the key found, and the
          bundle taken up again. He was wearing slip-ons.
          """,
        account: "There happened to be a table. A good tactician uses the terrain.",
        clue: Clue {
          source: :her_room,
          guess: "She had heard the table arrive, at a run.",
          note: "I hope the shoelace holds.",
        },
      },
    ],
  }
}
