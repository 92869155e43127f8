// durian [--seed N] [-o FILE]
import cli
import io
import ./seeds { Seed }
import ./story

// Writes the story of an old man sneaking a durian up to his wife.
data Options {
  seed: Seed?,     // which evening to tell (a new one if left out)
  out: cli.File?,  // save the story here, and don't print it
}

Options is cli.Cli { seed as "-s --seed", out as "-o --out" }

// A seed that's drawn for the reader is short enough to remember.
const fresh_seeds = 1_000_000

fn main() -> u8 {
  options = cli.read<Options>("durian") catch e { return cli.report(e) }
  text = story.write(options.seed else Seed(Random.below(fresh_seeds)))
  io.save_or_print(options.out?.path(), add => add(text)) catch e {
    return io.report(1, "durian: {e}")
  }

  0
}
