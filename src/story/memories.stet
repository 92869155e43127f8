// Why each of them is kind.
import random
import /src/cast { Person, Role }
import ./deck { Deck }

// `past` is told before their first kindness, and `echo` is what they do with their piece. That may
// be on a saucer outside her door, or be a half that someone brings them.
pub data Memory { past: Text, echo: Text }

// `by_name` is for when a pronoun could be taken for someone else. Someone who `was_told` found out
// by a whisper, and may not have smelled a thing.
pub fn recall(
  edit deck: Deck,
  role: Role,
  person: Person,
  by_name: Bool,
  was_told: Bool,
) -> Memory {
  who = if by_name { person.name } else { person.he }
  whose = if by_name { "{person.name}'s" } else { person.his }
  match role {
    :receptionist => deck.deal("orchard", of_the_orchard(who))
    :child => deck.deal("childhood", of_being_six(who))
    else => deck.deal("memory", of_anyone(who, whose, person, was_told))
  }
}

fn memory(past: Str, echo: Str) -> Memory { Memory { past, echo } }

fn of_the_orchard(who: Str) -> List<Memory> {
  [
    memory(
      """
        {who} had grown up next to an orchard, and used to lie awake in June counting the thuds. She
        could have told him the variety.
        """,
      "shut her eyes, and heard one fall, a long way off, in the dark",
    ),
    memory(
      """
        {who} had grown up near an orchard, and had walked to school under the trees in her father's
        motorcycle helmet. She had not smelled it for nine years.
        """,
      "ate it with her fingers, and then worked out what time it was at her father's",
    ),
    memory(
      """
        {who} had grown up across a ditch from an orchard, where her grandmother sat up all night
        with a lamp to be first to the windfalls. It was like hearing her name called.
        """,
      "ate it by the light of the desk lamp, sitting up late, the first to the windfall",
    ),
    memory(
      """
        {who} had grown up behind an orchard, and had come north expressly to get away from that
        smell. She was astonished to find her eyes filling.
        """,
      "had always said that she didn't care for it, and licked the saucer",
    ),
  ]
}

fn of_being_six(who: Str) -> List<Memory> {
  [
    memory(
      "{who} had a snail in her pocket, and knew how it is to be carrying something.",
      "said that it was disgusting, finished it, and saved a speck for the snail",
    ),
    memory(
      """
        {who} had once been sick in a hat, and her grandfather had said that he never liked that
        hat. She had been looking for a chance to do the same for someone.
        """,
      "ate it under the bedclothes, and kept the seed to show her grandfather",
    ),
    memory(
      """
        {who} was very bad at hiding, and had lately begun to suspect that people could see her and
        were being nice.
        """,
      "ate it behind a curtain, with her feet showing, and nobody could find her anywhere",
    ),
  ]
}

fn of_anyone(who: Str, whose: Str, person: Person, was_told: Bool) -> List<Memory> {
  Person { he, him, his, .. } = person
  distaste = if was_told {
    "had always heard that it was a dreadful fruit"
  } else {
    "had never smelled anything so dreadful"
  }

  [
    memory(
      """
        {who} had once carried {his} mother's pickled herring across two borders in a hot-water
        bottle, and a guard had sniffed it, and stamped the passport.
        """,
      "thought that it could do with a little dill",
    ),
    memory(
      """
        {whose} father had smuggled a whole roast duck into a cardiac ward under a raincoat. It was
        the last thing {his} parents did together, and they had giggled.
        """,
      "ate it with {his} coat on, for some reason, and giggled",
    ),
    memory(
      """
        In {his} first winter in this city {who} had ridden the number 12 tram to the end of the
        line, because a woman on it had a bag that smelled of home.
        """,
      "went home afterward on the number 12, smelling of somebody's home",
    ),
    memory(
      """
        At eight {who} had opened {his} lunch at a new school, and the whole table had moved. One
        boy had stayed, and gone on eating, and never said why.
        """,
      "ate it in company, and nobody moved",
    ),
    memory(
      """
        {who} had been married once, to someone who asked for very little, and had been meaning to
        get round to it.
        """,
      "looked at it for some time, and then looked up a telephone number",
    ),
    memory(
      """
        {whose} grandfather had owned that same cardigan, with the leather buttons, and would not
        have taken it off for the Pope.
        """,
      "found a strand of gray wool on it, and kept the wool",
    ),
    memory(
      """
        For eleven years {who} had believed that {his} mother didn't know about the cigarettes. Then
        she had left {him} an ashtray in her will.
        """,
      "washed the saucer and, having nowhere else to put it, stood it next to the ashtray",
    ),
    memory(
      """
        {who} came from a village that buries shark and digs it up for weddings, and did not feel in
        a position to talk.
        """,
      "found it rather mild",
    ),
    memory(
      """
        As a child {who} had put on a magic show with the rabbit plainly visible throughout, and
        {his} aunt had screamed with amazement.
        """,
      "had been expecting it, and gave a small scream of amazement",
    ),
    memory(
      """
        {whose} sister, near the end, had wanted a peach, in February. {he} had tried nine shops,
        and had often thought since that there might have been a tenth.
        """,
      "thought that it was not unlike a peach, if you were kind, and in February",
    ),
    memory(
      """
        {who} had once walked a goldfish across Vienna in a teapot, for love, and a policeman had
        stopped the traffic without being told anything.
        """,
      "carried it off in both hands, very level, like a teapot",
    ),
    memory(
      """
        {who} had spent a year at sea, and knew how a person looks who has stopped going to the
        window. {he} had seen the lady at breakfast.
        """,
      "ate it at a window",
    ),
    memory(
      """
        Every Friday for forty years {whose} father had hidden a bar of chocolate in the same boot,
        and every Friday {his} mother had been astounded.
        """,
      "remembered that it was Friday",
    ),
    memory(
      """
        {who} had once reported a neighbor for keeping hens, and had been quite right, and had
        missed the sound ever since.
        """,
      "slept better than {he} had since the hens",
    ),
    memory(
      """
        {whose} mother still mailed {him} a sausage every month, marked BOOKS, and the postman
        always said that he hoped it was a good read.
        """,
      "wrote to {his} mother that {he} had been lent a very unusual book",
    ),
    memory(
      """
        {who} {distaste}, and nobody had ever carried anything through the sleet for {him}. {he}
        thought about both facts.
        """,
      "did not like it at all, and ate every bit, because someone had saved it for {him}",
    ),
    memory(
      """
        {who} had sung flat in a choir for six years before learning that the others had quietly
        agreed to go down with {him}.
        """,
      "was heard singing afterward, a little under the note",
    ),
    memory(
      """
        {who} had kept a jar of earth from {his} parents' yard through five rented rooms, and one
        landlady, dusting, had watered it.
        """,
      "took the seed home and, knowing perfectly well about the climate, put it in the jar",
    ),
  ]
}

test "everyone has a memory of their own, which can name them" (seed: Int) {
  person = cast.draw(random.new(seed)).cook
  var cards = Deck.new(random.new(seed))
  pasts =
    Role.all.map(role => recall(edit cards, role, person, by_name: true, was_told: false).past)
  expect Set.of(pasts).size == pasts.size
  expect pasts.all(past => past.contains(person.name))
}

test "no echo says where the piece was found, since a half may be brought anywhere" {
  person = cast.draw(random.new(0)).cook
  whereabouts = ["came upon", "came across", "corridor", "stairs", "door", "floor", "landing"]
  for recalled in of_the_orchard("") + of_being_six("") + of_anyone("", "", person, false) {
    expect not whereabouts.any(words => recalled.echo.contains(words))
  }
}
