// Deals out wordings, and repeats none until all have been used.
import random { Rng }
import /src/cast { pick }

pub type Deck { rng: Rng, dealt: Map<Text, List<Int>> = Map() }

pub fn Deck.new(take rng: Rng) -> Deck { Deck { rng } }

// Every call with the same `kind` has to pass as many choices.
pub fn Deck.deal<T: Copy>(edit self, kind: Str, choices: [T]) -> T {
  edit dealt = @dealt.get_or_insert(kind, [])
  if dealt.size == choices.size { dealt.clear() }
  unused = List.filled_by(choices.size, index => index).filter(index => not dealt.has(index))
  index = pick(edit @rng, unused)
  dealt.push(index)
  choices[index]
}

test "every choice comes up before any comes again" (seed: Int) {
  var deck = Deck.new(random.new(seed)), dealt = List<Int>()
  for _ in 0..6 { dealt.push(deck.deal("digit", [1, 2, 3])) }
  expect dealt[..3].sorted() == [1, 2, 3] and dealt[3..].sorted() == [1, 2, 3]
}
