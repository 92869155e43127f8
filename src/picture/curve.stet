// The shape of an arrow or a whisper.
import ./ink { Point }

// It sets off toward `bend`, and arrives from there.
pub data Curve { from: Point, bend: Point, to: Point }

pub fn Curve.steps(self) -> Text { "M{@from.x} {@from.y}Q{@bend.x} {@bend.y} {@to.x} {@to.y}" }
