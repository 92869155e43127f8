// Keeps the story and the picture out of each other's file, where one would spoil the other.
import file_details
import io

// Where the story goes if there's no --out. package.stet's limits name it too.
const standard_output: Path = "/dev/stdout"

pub table Clash      | message: LogLine {
  with_printed_story | "--picture names the file that the story is printed to"
  with_saved_story   | "--picture and --out name the same file"
}

// Fails if the picture would go to the story's file. `out` is none if the story is printed.
pub fn check_apart(picture: Path, out: Path?) {
  // A path that can't be followed can't be saved to either, and that's reported in its turn.
  is_clash = is_one_file(picture, out else standard_output) catch _ { false }
  if not is_clash { return }
  fail if out is none { Clash.with_printed_story } else { Clash.with_saved_story }
}

// Whether both paths lead to one file, which needn't exist yet.
fn is_one_file(first: Path, second: Path) -> Bool {
  // This comes first, since `resolve_link` fails for a link to the file that's being printed to.
  if io.is_same_file(first, second) { return true }

  // A save follows a link even if nothing is there, and `is_within` doesn't.
  a = file_details.resolve_link(first)
  b = file_details.resolve_link(second)
  io.is_within(a, b) and io.is_within(b, a)
}
