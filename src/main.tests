// These tests run the real main on a simulated machine.
import server/scenarios { CommandResult, check_all_or_nothing, read_file, run_command, write_file }
import ./looking { picture_of, placed }
import ./reading { story_of }

fn with_tool(scene: fn()) {
  scenarios.run(main, autostart: false, files: [("old.txt", "an older story\n")], scene)
}

test "the command prints the seed's story, or saves it" with scenarios {
  with_tool(() => {
    seed: Seed = each(7, 30)
    expect run_command("--seed {seed}") == CommandResult { stdout: story_of(seed) }
    expect run_command("-s {seed} -o old.txt") == CommandResult {}
    expect read_file("old.txt") == story_of(seed)
  })
}

test "a seed that's out of range is refused" with scenarios {
  with_tool(() => {
    result = run_command("--seed {each("-1", "18446744073709551616", "durian")}")
    expect result.exit_code == 2 and result.stdout == "" and result.stderr.contains("--seed")
  })
}

test "each refusal has its own words, and leaves both files as they were" with scenarios {
  with_tool(() => {
    (options, reason) = each(
      ("--seed 7 --color", "unknown option --color"),
      (
        "--seed 55 --pieces 8 --picture old.svg --out old.txt",
        "--pieces must be at least 9 for this seed, to fill the saucers and keep two",
      ),
      // There are too few pieces here too, but the files are looked at first.
      (
        "--seed 55 --pieces 8 --picture old.txt --out old.txt",
        "--picture and --out name the same file",
      ),
    )

    write_file("old.svg", "an older picture\n")
    expect run_command(options)
      == CommandResult { exit_code: 2, stderr: "durian: {reason} (see --help)\n" }
    expect read_file("old.txt") == "an older story\n"
    expect read_file("old.svg") == "an older picture\n"
  })
}

test "a file that can't be saved is reported" with scenarios {
  with_tool(() => {
    result = run_command("-o nowhere/story.txt")
    expect result.exit_code == 1 and result.stderr.contains("no such file or folder")
  })
}

test "whatever fails, the file holds the old story or all of the new one" with scenarios {
  with_tool(() => check_all_or_nothing("--seed 7 -o old.txt"))
}

test "--picture saves the picture, and the same story is printed or saved" with scenarios {
  with_tool(() => {
    seed: Seed = each(8, 55, 1, 4)
    expect run_command("--seed {seed} --picture old.txt")
      == CommandResult { stdout: story_of(seed) }
    expect read_file("old.txt") == picture_of(seed)

    expect run_command("--seed {seed} --picture evening.svg --out story.txt") == CommandResult {}
    expect read_file("evening.svg") == picture_of(seed)
    expect read_file("story.txt") == story_of(seed)
  })
}

// The seed that the story's last line gives, and the pieces if it gives those.
fn last_line_of(text: Str) -> (Seed, Pieces?) {
  closing = text.cut_text("\n(From the night book").1 else panic("it has a last line")
  match closing.words().filter_map(word => word.trim_chars(ascii_set(",.)")).to_u64()) {
    [seed] => (seed, none)
    [seed, pieces] => (seed, Pieces(pieces))
    else => panic("it gives a seed, and perhaps the pieces")
  }
}

fn options_for(seed: Seed?, pieces: Pieces?) -> Text {
  "{seed.map(n => "--seed {n}") else ""} {pieces.map(n => "--pieces {n}") else ""}"
}

// The options that a reader would type in, given only the story's last line.
fn options_named_by(text: Str) -> Text {
  (seed, pieces) = last_line_of(text)
  options_for(seed, pieces)
}

test "with no seed, the picture and the story are of the same new evening" with scenarios {
  with_tool(() => {
    (seed, pieces) = last_line_of(run_command("--picture evening.svg").stdout)
    expect pieces is none and read_file("evening.svg") == picture_of(seed)
  })
}

test "if the picture can't be saved, no story is printed or saved" with scenarios {
  with_tool(() => {
    path = each("missing/evening.svg", "old.txt/evening.svg")
    result = run_command("--seed 8 --picture {path} {each("--out old.txt", "")}")
    expect result.exit_code == 1 and result.stdout == "" and result.stderr.contains(path)
    expect read_file("old.txt") == "an older story\n"
  })
}

test "the picture can't be saved over a folder" with scenarios {
  with_tool(() => {
    write_file("plates/old.svg", "old")
    expect run_command("--seed 7 --picture plates")
      == CommandResult { exit_code: 1, stderr: "durian: \"plates\": it's a folder\n" }
    expect read_file("plates/old.svg") == "old"
  })
}

test "if the story can't be saved, the picture stays" with scenarios {
  with_tool(() => {
    path = each("missing/story.txt", "old.txt/story.txt", "evening.svg/story.txt")
    result = run_command("--seed 8 --picture evening.svg --out {path}")
    expect result.exit_code == 1 and result.stdout == "" and result.stderr.contains(path)
    expect read_file("evening.svg") == picture_of(8)
  })
}

test "one file for both is refused, whether or not it's there" with scenarios {
  with_tool(() => {
    name = each("old.txt", "new.txt", "missing/new.txt")
    result = run_command("--seed 8 --picture {name} --out {each("", "./")}{name}")
    expect result.exit_code == 2 and result.stdout == "" and result.stderr.contains("--picture")
    expect read_file("old.txt") == "an older story\n" and read_file("new.txt") is none
  })
}

test "whatever fails, the file holds the old picture or all of the new one" with scenarios {
  with_tool(() => check_all_or_nothing("--seed 7 --picture old.txt"))
}

// The story and the picture that these options save.
fn saved_by(options: Str) -> (Text, Text) {
  expect run_command("{options} --picture evening.svg --out story.txt") == CommandResult {}
  text = read_file("story.txt") else panic("the story is saved")
  svg = read_file("evening.svg") else panic("the picture is saved")
  (text, svg)
}

fn pieces_on_plate(svg: Str) -> Int {
  placed(svg.cut_text(" pieces kept</title>").1 else panic("there's a plate"), "piece").size
}

test "seed 8 with ten pieces leaves four, and is otherwise the same" with scenarios {
  with_tool(() => {
    (text, svg) = saved_by("--seed 8 --pieces 10")
    usual = story_of(8).words().list().join(" ")
    expect text.contains("there were ten pieces") and text.contains("That left four pieces")
    expect text.words().list().join(" ")
      == usual
        .replace("fourteen pieces", "ten pieces")
        .replace("eight pieces", "four pieces")
        .replace("seed 8.)", "seed 8, 10 pieces.)")

    expect svg.count("<title>Saucer for ") == 6 and svg.count("<title>Half for ") == 3
    expect svg.contains("<title>4 pieces kept<") and pieces_on_plate(svg) == 4
  })
}

test "the last line and the heading give the pieces, unless they're the seed's own" with scenarios {
  with_tool(() => {
    (options, ending) = each(
      ("--seed 8", "seed 8"),
      ("--pieces 10 --seed 8", "seed 8, 10 pieces"),
      ("--seed 1348 --pieces 19", "seed 1348"),
      ("--seed 18446744073709551615 --pieces 24", "seed 18446744073709551615, 24 pieces"),
    )

    (text, svg) = saved_by(options)
    source = "From the night book of the Hotel Perpetua, {ending}"
    expect text.replace("\n", " ").ends_with("  ({source}.) ")
    expect text.lines().all(line => line.size <= 72)
    expect svg.contains(">{source}</text>")
  })
}

test "asking for the seed's own number changes nothing" with scenarios {
  with_tool(() => {
    expect saved_by("--seed 8 --pieces 14") == saved_by("--seed 8")
    expect saved_by("--seed 1348 --pieces 19") == saved_by("--seed 1348")
  })
}

test "seed 1348 can have the most pieces, or the fewest" with scenarios {
  with_tool(() => {
    (most, svg) = saved_by("--seed 1348 --pieces 24")
    expect most.contains("there were twenty-four pieces")
    expect most.contains("That left twenty pieces")
    expect svg.count("<title>Saucer for ") == 4
    expect svg.contains("<title>20 pieces kept<") and pieces_on_plate(svg) == 20

    expect run_command("--pieces 8 --seed 1348 --out story.txt") == CommandResult {}
    fewest = read_file("story.txt") else panic("the story is saved")
    expect fewest.contains("there were eight pieces") and fewest.contains("That left four pieces")
  })
}

test "with no seed, any number of pieces gets an evening that it's enough for" with scenarios {
  with_tool(() => {
    (pieces, word) = each((8, "eight"), (9, "nine"), (11, "eleven"), (21, "twenty-one"))
    for _ in 0..3 {
      (text, svg) = saved_by("--pieces {pieces}")
      expect text.contains("there were {word} pieces") and pieces_on_plate(svg) >= 2
      expect svg.count("<title>Saucer for ") + pieces_on_plate(svg) == pieces

      expect saved_by(options_named_by(text)) == (text, svg)
    }
  })
}

test "the last line is enough to tell any story again" (seed: Seed, pieces: Pieces) with scenarios {
  with_tool(() => {
    first = run_command(options_for(each(some(seed), none), each(some(pieces), none)))
    if first.stderr.contains("--pieces must be at least") { return }
    expect first.exit_code == 0 and run_command(options_named_by(first.stdout)) == first
  })
}

// What's said of these options, which have to be refused with nothing printed or saved.
fn refusal_of(options: Str) -> Text {
  result = run_command("{options} {each("--picture evening.svg", "")} {each("--out old.txt", "")}")
  expect result.exit_code == 2 and result.stdout == ""
  expect read_file("old.txt") == "an older story\n" and read_file("evening.svg") is none
  result.stderr
}

test "anything but a whole number of pieces from 8 to 24 is refused" with scenarios {
  with_tool(() => {
    pieces = each("7", "25", "ten", "0", "-8", "10.5", "18446744073709551626")
    expect refusal_of("--seed 1348 --pieces {pieces}").contains("--pieces")
  })
}

test "too few pieces for the seed are refused, with the number that would do" with scenarios {
  with_tool(() => {
    (seed, pieces, needed) = each((55, 8, 9), (32, 8, 12), (32, 10, 12), (32, 11, 12))
    expect refusal_of("--seed {seed} --pieces {pieces}")
      .contains("--pieces must be at least {needed} for this seed")

    (text, svg) = saved_by("--seed {seed} --pieces {needed}")
    expect text.contains("That left two pieces") and pieces_on_plate(svg) == 2
  })
}

test "seed 55 with nine pieces has seven saucers, and two pieces on the plate" with scenarios {
  with_tool(() => {
    (text, svg) = saved_by("--seed 55 --pieces 9")
    expect text.contains("there were nine pieces") and text.contains("That left two pieces")
    expect text.ends_with("seed 55, 9 pieces.)\n")
    expect svg.count("<title>Saucer for ") == 7 and pieces_on_plate(svg) == 2
  })
}

const help = """
  usage: durian [options]
  Writes the story of an old man sneaking a durian up to his wife.
    -s, --seed N    which evening to tell (a new one if left out)
    --pieces N      pieces in the fruit, 8 to 24 (at least the saucers and two more)
    -o, --out PATH  save the story here, and don't print it
    --picture PATH  also save the evening here, as an SVG picture
    -h, --help

  """

test "the help gives every option, and the range of --pieces" with scenarios {
  with_tool(() => {
    expect run_command("--help") == CommandResult { stdout: help }
  })
}
