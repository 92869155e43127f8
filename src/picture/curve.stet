// The shape of an arrow or a whisper.
import ./ink { Point, Rect }

// It sets off toward `bend`, and arrives from there.
pub data Curve { from: Point, bend: Point, to: Point }

pub fn Curve.steps(self) -> Text { "M{@from.x} {@from.y}Q{@bend.x} {@bend.y} {@to.x} {@to.y}" }

// Whether it passes through `box`, going by points that are closer together than a caption is tall.
pub fn Curve.crosses(self, box: Rect) -> Bool {
  count = 100
  for done in 0..=count {
    (a, b, c) = ((count - done) * (count - done), 2 * done * (count - done), done * done)
    x = (a * @from.x + b * @bend.x + c * @to.x) / (count * count)
    y = (a * @from.y + b * @bend.y + c * @to.y) / (count * count)
    if box.left <= x <= box.right and box.top <= y <= box.bottom { return true }
  }

  false
}

// An arrow from one mark to a later one, which passes through as few of the `others` as it can.
// Its bend is between its ends, so it never doubles back.
pub fn arrow(from: Point, to: Point, others: [Point]) -> Curve {
  choices = [70, 30, 50, 60, 40, 80, 20, 90, 10, 100, 0].map(percent => {
    bend = Point {
      x: from.x + (to.x - from.x) * percent / 100,
      y: to.y + (from.y - to.y) * percent / 100,
    }

    Curve { from: off_mark(from, bend), bend, to: off_mark(to, bend) }
  })

  clearest(choices, others)
}

// A whisper between two lines in one minute. It bows, to keep off the clock's rules and the
// `others`.
pub fn whisper(from: Point, to: Point, others: [Point]) -> Curve {
  bow = 24 + (to.y - from.y).abs() / 16
  choices = [-bow, bow, -2 * bow, 2 * bow, -bow / 3, bow / 3].map(offset => {
    Curve { from, bend: Point { x: from.x + offset, y: (from.y + to.y) / 2 }, to }
  })

  clearest(choices, others)
}

// It's better to graze a mark than to run through its middle.
fn clearest(choices: [Curve], marks: [Point]) -> Curve {
  choices.min_by(curve => {
    [5, 9, mark_radius].map(reach => marks.count(mark => curve.crosses(around(mark, reach))))
  }) else panic("there's always a choice")
}

const mark_radius = 13

fn around(at: Point, reach: Int = mark_radius) -> Rect {
  Rect { left: at.x - reach, top: at.y - reach, right: at.x + reach, bottom: at.y + reach }
}

// The room that an arrowhead takes, which is about as long as a mark's radius.
pub fn Curve.head(self) -> Rect {
  back = off_mark(@to, @bend)
  around(Point { x: (@to.x + back.x) / 2, y: (@to.y + back.y) / 2 }, 9)
}

// The edge of a mark, on the side that faces `toward`.
fn off_mark(mark: Point, toward: Point) -> Point {
  (dx, dy) = (toward.x - mark.x, toward.y - mark.y)
  distance = (dx * dx + dy * dy).isqrt()
  if distance <= mark_radius { return toward }
  Point { x: mark.x + dx * mark_radius / distance, y: mark.y + dy * mark_radius / distance }
}

test "an arrow goes around a mark that's in its way" {
  (from, to, other) = (Point { x: 0, y: 0 }, Point { x: 200, y: 200 }, Point { x: 120, y: 80 })
  expect arrow(from, to, []).crosses(around(other))
  expect not arrow(from, to, [other]).crosses(around(other))
}
