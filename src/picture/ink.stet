// The page, the colors and the lettering that all parts of the picture share. Lengths are in
// pixels.
import markup

pub const page_width = 1600
pub const middle = page_width / 2
pub const margin = 70

pub const paper = "#fbf4e0"
pub const tint = "#f5ead0"
pub const black = "#33261c"
pub const red = "#a3301f"
pub const gold = "#b08d45"

pub data Point { x: Int, y: Int }
pub data Rect { left: Int, top: Int, right: Int, bottom: Int }

// A band across the page. The next one starts at `bottom`.
pub data Section { drawing: Html, bottom: Int }

pub type Anchor = start | middle | end
pub type Slant = normal | italic
pub type FontSize = Int where it >= 12

pub data Style {
  size: FontSize,
  anchor: Anchor = :middle,
  slant: Slant = :normal,
  color: Str = black,
}

// `y` is the baseline.
pub fn text(x: Int, y: Int, words: Str, style: Style) -> Html {
  Style { size, anchor, slant, color } = style
  """
    <text x="{x}" y="{y}" font-size="{size}" text-anchor="{anchor.name}" font-style="{slant.name}" fill="{color}">{words}</text>
    """
}

// The reader's font isn't known, so this allows for DejaVu Serif, the widest that's likely.
pub fn widest(words: Str, size: FontSize) -> Int {
  (words.bytes.sum(letter => percent_of_size(letter)) * size).ceil_div(100)
}

fn percent_of_size(letter: u8) -> Int {
  match letter {
    ' ' | '.' | ',' | ':' | '-' | 'i' | 'j' | 'l' => 34
    'f' | 'r' | 't' => 48
    'm' | 'w' | 'M' | 'W' => 103
    'A'..='Z' => 88
    else => 65
  }
}

pub fn rect(box: Rect, fill: Str, outline: Str = black) -> Html {
  Rect { left, top, right, bottom } = box
  """
    <rect x="{left}" y="{top}" width="{right - left}" height="{bottom - top}" fill="{fill}" stroke="{outline}"/>
    """
}

// It can't be seen, but a pointer finds it.
pub fn hover_area(box: Rect) -> Html {
  Rect { left, top, right, bottom } = box
  """
    <rect x="{left}" y="{top}" width="{right - left}" height="{bottom - top}" fill="none" pointer-events="all"/>
    """
}

pub fn path(steps: Str, fill: Str, outline: Str = black) -> Html {
  "<path d=\"{steps}\" fill=\"{fill}\" stroke=\"{outline}\"/>"
}

pub table Pen | color: Str | width: Int | dashes: Str {
  knowing     | "#8d7a55"  | 2          | "none"
  grid        | "#dccba2"  | 1          | "none"
  arrival     | black      | 1          | "8 4"
  whisper     | "#35608f"  | 3          | "0.1 6"
}

pub fn line(steps: Str, pen: Pen) -> Html {
  """
    <path d="{steps}" fill="none" stroke="{pen.color}" stroke-width="{pen.width}" stroke-dasharray="{pen.dashes}" stroke-linecap="round"/>
    """
}

pub fn arrow(steps: Str) -> Html {
  """
    <path d="{steps}" fill="none" stroke="{red}" stroke-width="2" marker-end="url(#arrowhead)"/>
    """
}

// Gives some shapes their hover text, which is also what a screen reader says of them.
pub fn described(words: Str, shapes: [Html]) -> Html {
  "\n<g role=\"img\"><title>{words}</title>{shapes}</g>\n"
}

// Lettering that goes over everything else, with a margin that hides any line behind it. What it
// says has to be in some hover text too, since neither a pointer nor a screen reader finds it.
pub fn overprint(lettering: [Html]) -> Html {
  """
    <g aria-hidden="true" pointer-events="none" stroke="{tint}" stroke-width="6" stroke-linejoin="round" paint-order="stroke">{lettering}</g>
    """
}

// The heading of a section, with a line of explanation.
pub fn subheading(top: Int, title: Str, explanation: Str) -> Section {
  drawing = Html.join([
    figure(:flourish, Point { x: middle - 290, y: top + 44 }),
    figure(:flourish, Point { x: middle + 290, y: top + 44 }),
    text(middle, top + 54, title, Style { size: 32, color: red }),
    text(middle, top + 82, explanation, Style { size: 17, slant: :italic }),
  ])

  Section { drawing, bottom: top + 96 }
}

// Those that stand on a floor are placed by their feet, and the others by their middles.
pub type Figure =
  | durian
  | flourish
  | him
  | her
  | car
  | door
  | bed
  | piano
  | stove
  | desk
  | boiler
  | whiff
  | objection
  | whisper
  | teller
  | heart
  | piece
  | saucer
  | half
  | plate

// What each Figure looks like. This goes in the picture once.
pub const figures: Html = embed "figures.html"

pub fn turned(drawing: Html, degrees: Int, center: Point) -> Html {
  "<g transform=\"rotate({degrees} {center.x} {center.y})\">{drawing}</g>"
}

// `color` is for furniture, which is only an outline.
pub fn figure(name: Figure, at: Point, color: Str = black) -> Html {
  "<use href=\"#{name}\" x=\"{at.x}\" y=\"{at.y}\" stroke=\"{color}\"/>"
}
