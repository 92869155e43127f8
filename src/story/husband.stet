// His own account, which is accurate in every detail and wrong about everything. He never sees
// the diary, so nothing that he says can depend on who smelled it, whispered or meant to help.
import random { Rng }
import /src/cast { Cast, pick }
import /src/hotel { Place }
import /src/route { Scene }
import ./deck { Deck }

table Trade | career: Str                            | maxim: Str {
  postman   | "a postman"                            | "Nobody looks at a man with a parcel."
  customs   | "a customs officer"                    | "It is always the face that gives them away."
  teacher   | "a schoolmaster"                       | "I know every way there is of hiding a thing under a desk."
  signalman | "a railway signalman"                  | "It is all a matter of timing."
  tailor    | "a tailor"                             | "Good wool will hide anything."
  dispenser | "a dispenser at the district hospital" | "I know how to keep a thing sealed."
}

pub type Husband { cast: Cast, trade: Trade, years: Int, elevator_stop: Place, deck: Deck }

pub fn Husband.new(take cast: Cast, elevator_stop: Place, take rng: Rng) -> Husband {
  var own = rng
  trade = pick(edit own, Trade.all)
  years = own.between(31, 44)
  Husband { cast, trade, years, elevator_stop, deck: Deck.new(own) }
}

// What he has to say about a chapter, given what he made of the things that he saw in it.
pub fn Husband.tell(edit self, scene: Scene, accounts: [Text]) -> List<Text> {
  // He leaves nothing out, and whatever he saw, he ends by boasting.
  claim result.size == accounts.size + 2 and result[1..result.size - 1] == accounts
  claim boasts.has(result[result.size - 1])

  var passages: List<Text> = [@deck.deal(scene.name, @openings(scene))]
  passages.extend(accounts)
  passages + [@deck.deal("boast", boasts)]
}

const boasts: List<Text> = [
  "Nobody noticed a thing.",
  "It is frightening how little people observe.",
  "I do not say that anyone could have done it.",
  "Not a nostril moved.",
  "I have sometimes thought I was wasted in civilian life.",
  "People in this country have no sense of smell. It is the cold.",
  "Luck, you will say. But luck comes to the prepared.",
  "My pulse was that of a man of sixty.",
  "I felt almost sorry for them.",
  "I remained perfectly natural throughout.",
  "One hears that this is a well-run hotel.",
  "I permitted myself a small cough.",
  "The secret is to look as though you are thinking about something else.",
]

fn Husband.openings(self, scene: Scene) -> List<Text> {
  credentials = "I was {@years} years {@trade.career}. {@trade.maxim}"
  match scene {
    :porch => [
      """
        I will set down how it was done, as others may wish to learn from it. {credentials} I had
        wrapped it in my best cardigan and done up every button, and from that moment it was, to all
        intents, a cardigan.
        """,
      """
        I am not a boastful man, so I will give only the facts. {credentials} At the market I took
        off my best cardigan, put the fruit inside, and tied the sleeves. I smelled it myself on the
        bus, and after ten minutes I could smell nothing at all.
        """,
      """
        They say it cannot be done. But they have not met me. {credentials} I used my best cardigan,
        the one she knitted, because it is a very close stitch. I was not in the least cold.
        """,
    ]
    :desk => [
      """
        Next, the key. An amateur would have hurried. I went straight up to the desk and remarked on
        the weather.
        """,
      "The desk was the point of greatest danger, so I approached it humming.",
      """
        I had prepared a story for the desk, involving a bowling ball and a nephew. I was rather
        sorry not to need it.
        """,
    ]
    :armchair => [
      """
        A guilty man never sits down. I therefore went into the lounge and sat down. It had nothing
        to do with my arms.
        """,
      """
        I now took an armchair in the lounge, to see whether I was being followed, and may have
        closed my eyes the better to listen.
        """,
      "I had allowed in my plan for a short halt in the lounge. My knees had been consulted.",
    ]
    :elevator_doors => [
      """
        I pressed for the elevator with my elbow. Then I heard a great many {@cast.party} coming up
        behind me, and I confess that I thought of prison.
        """,
      """
        No plan can allow for {@cast.party}. There were eleven of them, all wanting my elevator. I
        simply stood my ground and looked at the little arrow.
        """,
      """
        At the elevator I was nearly overrun by {@cast.party}. I turned the bundle so that the
        buttons faced outward.
        """,
    ]
    :elevator => [
      """
        There was someone in the elevator already. I had foreseen this, and stood in the other
        corner.
        """,
      """
        The elevator is small and slow, and I had to share it. This was the real test of the
        cardigan.
        """,
      """
        I had company going up. I said good evening, and held the bundle lightly, as one holds
        knitwear.
        """,
    ]
    :wrong_floor => [
      """
        I got out at the third floor. This was deliberate. I also tried my key for some time in the
        door of {@cast.room - 100}, which was deliberate too.
        """,
      """
        The floors in this hotel are badly labeled, and I spent a few minutes making a thorough
        survey of the third.
        """,
    ]
    :stairs => {
      reason = if @elevator_stop == :second_floor {
        "I left the elevator at the second floor, to throw off pursuit, and took to the stairs."
      } else {
        "From there I took the stairs, which is the last thing they would expect."
      }

      [
        "{reason} They have added some since we arrived.",
        "{reason} On the landing I stopped to admire the fire bucket.",
        "{reason} It is a curious fact that a durian gains weight with altitude.",
      ]
    }
    :last_door => [
      """
        At our own door I met the only flaw in my plan. It takes two hands to hold a durian, and a
        third to work the key. I could not knock, as it was a surprise.
        """,
      """
        So I came to {@cast.room}. The key was in my trouser pocket, and I found that if I let go
        with either hand I should lose a foot. I stood and considered the problem.
        """,
    ]
  }
}

pub fn Husband.tell_of_surprise(edit self) -> List<Text> {
  unveiling = @deck.deal("unveiling", [
    "I said that I had been to get my cardigan cleaned. Then I undid the buttons, one by one.",
    "I said, \"It is rather chilly, would you like my cardigan?\" and laid it in her lap.",
    """
      I asked her to guess what I had. She guessed a radio. She guessed a cabbage. Then I showed
      her.
      """,
  ])

  [
    "She was at the window with her back to me, and suspected nothing.",
    unveiling,
    @deck.deal("triumph", [
      "Well! I thought she would faint. Fifty-one years, and I can still astonish her.",
      "You should have seen her face. I have never seen anyone so surprised, even in films.",
      """
        She could not speak. Then she called me an old fool, in the voice that means the other
        thing.
        """,
    ]),
  ]
}

pub fn Husband.tell_of_saucers(edit self) -> List<Text> {
  [
    """
      Naturally she wanted the whole story, and I left nothing out. She asked some odd questions,
      all about the wrong people. Then she put several good pieces on saucers and set them outside
      the door.
      """,
    @deck.deal("theory", [
      """
        I believe she is feeding a cat. I said nothing. One must let people have their little
        secrets.
        """,
      """
        She said it was to cool them. I pointed out the risk, after all my care, but nobody noticed.
        """,
      """
        For the spirits of the place, she said. I did not know a hotel had any, but by morning it
        had all gone.
        """,
    ]),
  ]
}
