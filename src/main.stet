// durian [--seed N] [--pieces N] [-o FILE] [--picture FILE]
import cli
import io
import ./destinations { Clash }
import ./occasion { Occasion }
import ./picture
import ./saucers { Pieces, TooFewPieces }
import ./seeds { Seed }
import ./story

// Writes the story of an old man sneaking a durian up to his wife.
data Options {
  seed: Seed?,         // which evening to tell (a new one if left out)
  pieces: Pieces?,     // pieces in the fruit, 8 to 24 (at least the saucers and two more)
  out: cli.File?,      // save the story here, and don't print it
  picture: cli.File?,  // also save the evening here, as an SVG picture
}

Options is cli.Cli { seed as "-s --seed", out as "-o --out" }

// A seed that's drawn for the reader is short enough to remember.
const fresh_seeds = 1_000_000

// With no seed, it tries new evenings until the fruit is enough for one. Even the smallest fruit is
// enough for about one in nine.
fn choose_occasion(options: Options) -> Occasion {
  claim if options.seed is none { succeeds }

  if options.seed is some(seed) { return Occasion.new(seed, options.pieces) }
  loop {
    seed = Seed(Random.below(fresh_seeds))
    return Occasion.new(seed, options.pieces) catch TooFewPieces(_) { continue }
  }
}

// Prints the text if there's no path.
fn send(text: Str, path: Path?) { io.save_or_print(path, add => add(text)) }

fn send_story(options: Options, story_path: Path?) {
  send(story.write(choose_occasion(options)), story_path)
}

// The picture goes first, so that there's no story if it can't be saved.
fn send_both(options: Options, picture_path: Path, story_path: Path?) {
  destinations.check_apart(picture_path, story_path)
  occasion = choose_occasion(options)
  text = story.write(occasion)
  send(picture.draw(occasion), picture_path)
  send(text, story_path)
}

fn carry_out(options: Options) {
  story_path = options.out?.path()
  match options.picture {
    some(file) => send_both(options, file.path(), story_path)
    none => send_story(options, story_path)
  }
}

// Reports a wrong option, and returns the exit code.
fn refuse(reason: LogLine) -> u8 { cli.report(cli.invalid("durian", reason)) }

fn main() -> u8 {
  // Nothing is saved, and no story is printed, unless the fruit was enough.
  claim before io.save_or_print(_, _) { choose_occasion returned _ }

  options = cli.read<Options>("durian") catch e { return cli.report(e) }
  carry_out(options) catch e {
    return match e {
      Clash(clash) => refuse(clash.message)
      TooFewPieces { needed } =>
        refuse("--pieces must be at least {needed} for this seed, to fill the saucers and keep two")
      io.Error(problem) => io.report(1, "durian: {problem}")
    }
  }

  0
}
