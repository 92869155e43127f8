// The page, the colors and the lettering that all parts of the picture share. Lengths are in
// pixels.
import markup

pub const page_width = 1600
pub const middle = page_width / 2

pub const paper = "#fbf4e0"
pub const black = "#33261c"
pub const red = "#a3301f"
pub const gold = "#b08d45"

pub data Point { x: Int, y: Int }

// A band across the page. The next one starts at `bottom`.
pub data Section { drawing: Html, bottom: Int }

pub type Anchor = start | middle | end
pub type Slant = normal | italic
pub type FontSize = Int where it >= 12

pub data Style {
  size: FontSize,
  anchor: Anchor = :middle,
  slant: Slant = :normal,
  color: Str = black,
}

// `y` is the baseline.
pub fn text(x: Int, y: Int, words: Str, style: Style) -> Html {
  Style { size, anchor, slant, color } = style
  """
    <text x="{x}" y="{y}" font-size="{size}" text-anchor="{anchor.name}" font-style="{slant.name}" fill="{color}">{words}</text>
    """
}

pub type Figure = durian | flourish

// What each Figure looks like. This goes in the picture once.
pub const figures: Html = embed "figures.html"

pub fn figure(name: Figure, at: Point) -> Html {
  "<use href=\"#{name}\" x=\"{at.x}\" y=\"{at.y}\"/>"
}
