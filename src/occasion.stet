// Puts one seed's evening together. The story and the picture are both made from the result, which
// is why they agree.
import random { Rng }
import ./evening { Evening, Setup }
import ./saucers { Half, Pieces, Sharing, TooFewPieces }
import ./seeds { Seed }
import ./story/chapters
import ./watch { Watch }

pub type Occasion {
  pub readonly seed: Seed,
  pub readonly setup: Setup,
  pub readonly night: Evening,
  pub readonly pieces: Pieces,
  pub readonly sharing: Sharing,
  pub readonly halves: List<Half>,
  pub readonly watch: Watch,
  pub readonly narrator_rng: Rng,  // The narrator's stream, after the watch has been drawn from it.
}

// `asked` takes the place of the seed's own number of pieces. The evening is over by the time that
// it's looked at, so it can't change what happens.
pub fn Occasion.new(seed: Seed, asked: Pieces? = none) -> Occasion uses nothing {
  // The fruit has as many pieces as were asked for, or else at least fourteen.
  claim if succeeds {
    if asked is some(number) { result.pieces == number } else { result.pieces >= 14 }
  }

  // They're all shared out, and two are kept.
  claim if succeeds {
    result.sharing.saucers.size + result.sharing.kept == result.pieces
  }

  claim if succeeds { result.sharing.kept >= 2 }

  // Only a number that was asked for can be too few.
  claim if fails TooFewPieces { needed } { asked is some(number) and number < needed }

  setup = evening.draw_setup(seed)
  night = evening.run(setup, seeds.stream(seed, :evening))

  pieces = asked else setup.own_pieces
  sharing = saucers.share(pieces, night.diary.entries, chapters.arrival(night))
  halves = saucers.pass_on(night.diary.entries, sharing.thanked())

  var narrator_rng = seeds.stream(seed, :narrator)
  time_of_day = watch.draw(edit narrator_rng)
  Occasion { seed, setup, night, pieces, sharing, halves, watch: time_of_day, narrator_rng }
}
