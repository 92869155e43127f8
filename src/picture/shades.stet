// How strong the smell is, in four shades. Each is darker than the last, so they survive in gray.
import /src/story/spread { noticeable }
import ./ink

pub table Shade | fill: Str | lettering: Str {
  none_at_all   | "#fffdf6" | ink.black
  faint         | "#e6e0a0" | ink.black
  plain         | "#a9b552" | ink.black
  strong        | "#55732c" | "#fffdf6"
}

pub fn Shade.word(self) -> Text {
  if self == :none_at_all { "none" } else { @name }
}

pub fn shade_of(whiffs: Int) -> Shade {
  if whiffs >= 10 * noticeable {
    :strong
  } else if whiffs >= noticeable {
    :plain
  } else if whiffs > 0 {
    :faint
  } else {
    :none_at_all
  }
}

expect [0, 1, 999, 1000, 9999, 10_000].map(whiffs => shade_of(whiffs).word())
  == ["none", "faint", "faint", "plain", "plain", "strong"]

// From 0 for black to 255 for white.
fn gray(color: Str) -> Int {
  rgb = Int(color[1..].parse_digits(16) else panic("it's written as #rrggbb"))
  (30 * (rgb >> 16) + 59 * ((rgb >> 8) & 255) + 11 * (rgb & 255)) / 100
}

test "in gray, each shade is well apart from the next, and from its lettering" {
  for i in 1..Shade.all.size {
    expect gray(Shade.all[i - 1].fill) - gray(Shade.all[i].fill) >= 32
  }

  expect Shade.all.all(shade => (gray(shade.fill) - gray(shade.lettering)).abs() >= 120)
}
