// These tests run the real main on a simulated machine.
import server/scenarios { CommandResult, check_all_or_nothing, read_file, run_command }

fn with_tool(scene: fn()) {
  scenarios.run(main, autostart: false, files: [("old.txt", "an older story\n")], scene)
}

test "it prints the seed's story, or saves it" with scenarios {
  with_tool(() => {
    expect run_command("--seed 7") == CommandResult { stdout: story.write(7) }
    expect run_command("-s 7 -o old.txt") == CommandResult {}
    expect read_file("old.txt") == story.write(7)
  })
}

test "a story with no seed names the one that writes it again" with scenarios {
  with_tool(() => {
    first = run_command("")
    seed = first.stdout.words().last() else panic("it printed nothing")
    expect run_command("--seed {seed.trim_suffix(".)")}") == first
  })
}

test "a seed that's out of range is refused" with scenarios {
  with_tool(() => {
    result = run_command("--seed {each("-1", "18446744073709551616", "durian")}")
    expect result.exit_code == 2 and result.stdout == "" and result.stderr.contains("--seed")
  })
}

test "a file that can't be saved is reported" with scenarios {
  with_tool(() => {
    result = run_command("-o nowhere/story.txt")
    expect result.exit_code == 1 and result.stderr.contains("no such file or folder")
  })
}

test "whatever fails, the file holds the old story or all of the new one" with scenarios {
  with_tool(() => check_all_or_nothing("--seed 7 -o old.txt"))
}

test "it saves the picture too, and prints or saves the story as before" with scenarios {
  with_tool(() => {
    seed: Seed = each(8, 55, 1, 4)
    expect run_command("--seed {seed} --picture old.txt")
      == CommandResult { stdout: story.write(seed) }
    expect read_file("old.txt") == picture.draw(seed)

    expect run_command("--seed {seed} --picture evening.svg --out story.txt") == CommandResult {}
    expect read_file("evening.svg") == picture.draw(seed)
    expect read_file("story.txt") == story.write(seed)
  })
}

test "with no seed, the picture and the story are of the same new evening" with scenarios {
  with_tool(() => {
    printed = run_command("--picture evening.svg").stdout
    word = printed.words().last() else panic("it printed nothing")
    seed = word.trim_suffix(".)").to_u64() else panic("it ends with its seed")
    expect read_file("evening.svg") == picture.draw(seed)
  })
}

test "if the picture can't be saved, no story is printed or saved" with scenarios {
  with_tool(() => {
    path = each("missing/evening.svg", "old.txt/evening.svg")
    result = run_command("--seed 8 --picture {path} {each("--out old.txt", "")}")
    expect result.exit_code == 1 and result.stdout == "" and result.stderr.contains(path)
    expect read_file("old.txt") == "an older story\n"
  })
}

test "if the story can't be saved, the picture stays" with scenarios {
  with_tool(() => {
    path = each("missing/story.txt", "old.txt/story.txt", "evening.svg/story.txt")
    result = run_command("--seed 8 --picture evening.svg --out {path}")
    expect result.exit_code == 1 and result.stdout == "" and result.stderr.contains(path)
    expect read_file("evening.svg") == picture.draw(8)
  })
}

test "one file for both is refused, whether or not it's there" with scenarios {
  with_tool(() => {
    name = each("old.txt", "new.txt", "missing/new.txt")
    result = run_command("--seed 8 --picture {name} --out {each("", "./")}{name}")
    expect result.exit_code == 2 and result.stdout == "" and result.stderr.contains("--picture")
    expect read_file("old.txt") == "an older story\n" and read_file("new.txt") is none
  })
}

test "whatever fails, the file holds the old picture or all of the new one" with scenarios {
  with_tool(() => check_all_or_nothing("--seed 7 --picture old.txt"))
}
