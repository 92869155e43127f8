// Finds room for the captions on one line of the chart.
import ./curve { Curve }
import ./ink { Anchor, Point, Rect }

pub const font_size = 16

// Captions go in tiers above and below the line. The first tier starts this far from it.
pub const clearance = 14
pub const tier_height = 20

// The space that's kept between two captions.
const gap = 10

pub data Caption { mark: Point, width: Int }

// The words are set against the `anchor` side of `box`, since they may be narrower than it.
pub data Spot { box: Rect, anchor: Anchor }

pub fn Spot.x(self) -> Int {
  match @anchor {
    :start => @box.left
    :middle => (@box.left + @box.right) / 2
    :end => @box.right
  }
}

// Where a caption could go, the nearest to its mark first.
fn spots(caption: Caption, band: Rect) -> List<Spot> {
  Caption { mark, width } = caption
  sides: List<(Anchor, Int)> = [
    (:middle, mark.x - width / 2),
    (:start, mark.x + 8),
    (:end, mark.x - 8 - width),
  ]
  var found = List<Spot>()
  for offset in clearance..band.bottom - mark.y by tier_height {
    for top in [mark.y - offset - tier_height, mark.y + offset] {
      for (anchor, left) in sides {
        found.push(Spot {
          box: Rect { left, top, right: left + width, bottom: top + tier_height },
          anchor,
        })
      }
    }
  }

  found
}

fn is_within(box: Rect, band: Rect) -> Bool {
  band.left <= box.left
    and box.right <= band.right
    and band.top <= box.top
    and box.bottom <= band.bottom
}

fn is_clear_of(a: Rect, b: Rect, space: Size) -> Bool {
  a.right + space <= b.left or b.right + space <= a.left or a.bottom <= b.top or b.bottom <= a.top
}

spec fn overlap(a: Rect, b: Rect) -> Bool {
  max(a.left, b.left) < min(a.right, b.right) and max(a.top, b.top) < min(a.bottom, b.bottom)
}

// Returns a spot for each caption that hides no curve's head, and as few of the `curves` as it can.
// It's none if the band needs another tier.
pub fn place(captions: [Caption], band: Rect, curves: [Curve]) -> List<Spot>? {
  claim if result is some(found) { found.size == captions.size }

  // None strays into another line's band, or is laid over another caption.
  claim if result is some(found) {
    every i, spot in found {
      band.top <= spot.box.top
        and spot.box.bottom <= band.bottom
        and band.left <= spot.box.left
        and spot.box.right <= band.right
        and every other in found[..i] { not overlap(spot.box, other.box) }
    }
  }

  var placed = List<Spot>()
  for caption in captions {
    free = spots(caption, band).filter(spot => {
      is_within(spot.box, band)
        and placed.all(other => is_clear_of(spot.box, other.box, gap))
        and curves.all(curve => is_clear_of(spot.box, curve.head(), 0))
    })

    placed.push(try free.min_by(spot => curves.count(curve => curve.crosses(spot.box))))
  }

  placed
}

fn band_of(tiers: Int) -> Rect {
  reach = clearance + tiers * tier_height
  Rect { left: 0, top: -reach, right: 150, bottom: reach }
}

test "captions that crowd each other go above and below, and then need another tier" {
  crowd = [60, 70, 80].map(x => Caption { mark: Point { x, y: 0 }, width: 100 })
  expect place(crowd[..2], band_of(1), [])?.map(spot => spot.box.top) == [-34, 14]
  expect place(crowd, band_of(1), []) is none
  expect place(crowd, band_of(2), [])?.map(spot => spot.box.top) == [-34, 14, -54]
}

test "a caption keeps out from under an arrow, and further from its head" {
  mark = Point { x: 40, y: 0 }
  caption = Caption { mark, width: 60 }
  above = Curve { from: Point { x: 40, y: -90 }, bend: Point { x: 40, y: -50 }, to: mark }
  passing = Curve { ..above, to: Point { x: 40, y: 90 } }
  expect place([caption], band_of(1), [passing]) is some([beside]) and beside.anchor == :start
  expect place([caption], band_of(1), [above]) is some([below]) and below.box.top == clearance
}
