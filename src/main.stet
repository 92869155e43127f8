// durian [--seed N] [--pieces N] [-o FILE] [--picture FILE]
import cli
import file_details
import io
import ./occasion { Occasion }
import ./picture
import ./saucers { Pieces, TooFewPieces }
import ./seeds { Seed }
import ./story

// Writes the story of an old man sneaking a durian up to his wife.
data Options {
  seed: Seed?,         // which evening to tell (a new one if left out)
  pieces: Pieces?,     // pieces in the fruit, 8 to 24 (at least the saucers and two more)
  out: cli.File?,      // save the story here, and don't print it
  picture: cli.File?,  // also save the evening here, as an SVG picture
}

Options is cli.Cli { seed as "-s --seed", out as "-o --out" }

// A seed that's drawn for the reader is short enough to remember.
const fresh_seeds = 1_000_000

// Whether both paths lead to one file, which needn't exist yet.
fn is_one_file(first: Path, second: Path) -> Bool {
  // This comes first, since `resolve_link` fails for a link to the file that's being printed to.
  if io.is_same_file(first, second) { return true }

  // A save follows a link even if nothing is there, and `is_within` doesn't.
  a = file_details.resolve_link(first)
  b = file_details.resolve_link(second)
  io.is_within(a, b) and io.is_within(b, a)
}

// The story, and the picture if there's to be one.
fn compose(seed: Seed, options: Options) -> (Text, Text?) {
  occasion = Occasion.new(seed, options.pieces)
  text = story.write(occasion)
  if options.picture is none { return (text, none) }
  (text, picture.draw(occasion))
}

// With no seed, it tries new evenings until the fruit is enough for one. Even the smallest fruit is
// enough for about one in nine.
fn choose_and_compose(options: Options) -> (Text, Text?) {
  claim if options.seed is none { succeeds }

  if options.seed is some(seed) { return compose(seed, options) }
  loop {
    return compose(Seed(Random.below(fresh_seeds)), options) catch TooFewPieces(_) { continue }
  }
}

fn main() -> u8 {
  // Nothing is saved, and no story is printed, unless the fruit was enough.
  claim before io.save_or_print(_, _) { choose_and_compose returned _ }

  options = cli.read<Options>("durian") catch e { return cli.report(e) }
  if options.picture is some(plate) {
    // A path that can't be followed can't be saved to either, and that's reported in its turn.
    is_clash = is_one_file(plate.path(), options.out?.path() else "/dev/stdout") catch _ { false }
    if is_clash {
      return cli.report(
        if options.out is none {
          cli.invalid("durian", "--picture names the file that the story is printed to")
        } else {
          cli.invalid("durian", "--picture and --out name the same file")
        }
      )
    }
  }

  (text, drawing) = choose_and_compose(options) catch e {
    return cli.report(
      cli.invalid(
        "durian",
        "--pieces must be at least {e.needed} for this seed, to fill the saucers and keep two",
      )
    )
  }

  if options.picture is some(plate) and drawing is some(svg) {
    io.save_or_print(plate.path(), add => add(svg)) catch e { return io.report(1, "durian: {e}") }
  }

  io.save_or_print(options.out?.path(), add => add(text)) catch e {
    return io.report(1, "durian: {e}")
  }

  0
}
