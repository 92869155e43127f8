// Helpers for the tests that read the finished picture.
import ./occasion { Occasion }
import ./picture
import ./picture/ink { Point }
import ./saucers { Pieces }
import ./seeds { Seed }

pub fn picture_of(seed: Seed, pieces: Pieces? = none) -> Text {
  picture.draw(Occasion.new(seed, pieces))
}

// Something that has hover text, and the markup that draws it.
pub data Thing { hover: Text, markup: Text }

pub fn things(seed: Seed) -> List<Thing> {
  picture_of(seed).split_text("<g role=\"img\"><title>").list()[1..].map(part => {
    (hover, some(rest)) = part.cut_text("</title>") else panic("a title has an end")
    Thing { hover, markup: rest.cut_text("</g>\n").0 }
  })
}

pub fn hovers(seed: Seed) -> List<Text> { things(seed).map(thing => copy thing.hover) }

// The first value that this attribute has in `markup`.
pub fn attribute(markup: Str, name: Str) -> Text {
  rest = markup.cut_text(" {name}=\"").1 else panic("there's no {name} in {markup}")
  rest.cut('"').0
}

pub fn number(markup: Str, name: Str) -> Int {
  attribute(markup, name).to_int() else panic("{name} is a whole number")
}

// Each place where `markup` has this figure.
pub fn placed(markup: Str, figure: Str) -> List<Point> {
  markup.split_text("<use href=\"#{figure}\"")
    .list()[1..]
    .map(rest => { Point { x: number(rest, "x"), y: number(rest, "y") } })
}

// Each <text> in `markup`, from its attributes to the end of its words.
pub fn texts(markup: Str) -> List<Text> {
  markup.split_text("<text").list()[1..].map(rest => "{rest.cut_text("</text>").0}")
}

// What one of those says.
pub fn words(text: Str) -> Text {
  text.split('<').map(part => "{part.cut('>').1 else ""}").join("")
}
