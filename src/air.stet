// How much of the smell is in each place. It's counted in whole whiffs, so none is lost to
// rounding.
import ./hotel { Draught, Place }

// Far more than an evening makes, and few enough that a draught's share can't overflow.
const most_whiffs = 1 << 50

pub type Air { whiffs: List<Int> }
  claim @whiffs.size == Place.all.size
  claim every amount in @whiffs { amount >= 0 }

pub fn Air.new() -> Air {
  claim every place: Place { result.at(place) == 0 }
  claim result.total() == 0

  Air { whiffs: List.filled(Place.all.size, 0) }
}

pub fn Air.at(self, place: Place) -> Int { @whiffs[Int(place)] }

pub spec fn Air.total(self) -> Int { @whiffs.sum() }

// The fruit gives off some smell where it is, and nowhere else.
pub fn Air.release(edit self, place: Place, amount: Size) {
  proved require @total() + amount <= most_whiffs
  claim never panics
  claim @total() == (old self).total() + amount
  claim @at(place) == (old self).at(place) + amount
  claim every other: Place {
    if other != place { @at(other) == (old self).at(other) }
  }

  @whiffs[Int(place)] += amount
}

// Moves the air along every draught once.
pub fn Air.breathe(edit self, draughts: [Draught]) {
  proved require @total() <= most_whiffs
  claim never panics
  claim @total() == (old self).total()

  // The smell never jumps: a place only gains by a draught from one that already smelled.
  claim every place: Place {
    if @at(place) > (old self).at(place) {
      any draught in draughts { draught.to == place and (old self).at(draught.from) > 0 }
    }
  }

  before = copy @whiffs
  for draught in draughts {
    invariant @whiffs.sum() == before.sum() and every amount in @whiffs { amount >= 0 }

    from = Int(draught.from)

    // What has only just arrived waits for the next breath.
    moved = min(before[from], @whiffs[from]) * draught.share / 100
    @whiffs[from] -= moved
    @whiffs[Int(draught.to)] += moved
  }
}
