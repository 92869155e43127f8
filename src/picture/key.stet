// The key to the shades and marks. Its samples aren't part of the evening, so they have no hover
// text.
import markup
import ./cutaways
import ./ink { Figure, Point, Rect, Style }
import ./shades { Shade }

type Sample = shade(Shade) | duct | standing(Figure) | mark(Figure) | whisper | at_once | arrow

const columns: List<(Int, List<(Sample, Text)>)> = [
  (
    46,
    [
      (:shade(:none_at_all), "none: no smell at all"),
      (:shade(:faint), "faint: too little for an ordinary nose"),
      (:shade(:plain), "plain: enough for an ordinary nose"),
      (:shade(:strong), "strong: at least ten times that"),
      (:duct, "an air duct"),
    ],
  ),
  (
    426,
    [
      (:standing(:him), "the old man and his bundle"),
      (:standing(:her), "his wife, in her room"),
      (:mark(:whiff), "smells it"),
      (:mark(:objection), "smells it, and objects"),
      (:whisper, "a whisper, from its teller"),
    ],
  ),
  (
    756,
    [
      (:mark(:heart), "a kindness"),
      (:at_once, "smells it, and is kind at once"),
      (:arrow, "one thing made the next necessary"),
      (:mark(:saucer), "her saucer, and what it's for"),
      (:mark(:half), "half a piece, passed on"),
    ],
  ),
]

pub fn draw(box: Rect) -> Html {
  var parts: List<Html> = [
    ink.rect(box, "none", ink.gold),
    ink.text((box.left + box.right) / 2, box.top + 34, "Key", Style { size: 24, color: ink.red }),
  ]

  for (offset, items) in columns {
    for index, (sample, meaning) in items {
      at = Point { x: box.left + offset, y: box.top + 66 + 40 * index }
      parts.append(shapes(sample, at))
      parts.push(ink.text(at.x + 38, at.y + 5, meaning, Style { size: 16, anchor: :start }))
    }
  }

  Html.join(parts)
}

fn shapes(sample: Sample, at: Point) -> List<Html> {
  Point { x, y } = at
  match sample {
    :shade(shade) => [
      ink.rect(Rect { left: x - 24, top: y - 14, right: x + 24, bottom: y + 14 }, shade.fill),
    ]
    :duct => cutaways.sample_duct(at)
    :standing(figure) => [ink.figure(figure, Point { x, y: y + 15 })]
    :mark(figure) => [ink.figure(figure, at)]
    :whisper => [
      ink.line("M{x - 24} {y}h36", :whisper),
      ink.figure(:teller, Point { x: x - 24, y }),
      ink.figure(:whisper, Point { x: x + 16, y }),
    ]
    :at_once => [ink.figure(:whiff, at), ink.figure(:heart, at)]
    :arrow => [ink.arrow("M{x - 24} {y}h46")]
  }
}
