// These tests run the real main on a simulated machine.
import server/scenarios { CommandResult, check_all_or_nothing, read_file, run_command }

fn with_tool(scene: fn()) {
  scenarios.run(main, autostart: false, files: [("old.txt", "an older story\n")], scene)
}

test "it prints the seed's story, or saves it" with scenarios {
  with_tool(() => {
    expect run_command("--seed 7") == CommandResult { stdout: story.write(7) }
    expect run_command("-s 7 -o old.txt") == CommandResult {}
    expect read_file("old.txt") == story.write(7)
  })
}

test "a story with no seed names the one that writes it again" with scenarios {
  with_tool(() => {
    first = run_command("")
    seed = first.stdout.words().last() else panic("it printed nothing")
    expect run_command("--seed {seed.trim_suffix(".)")}") == first
  })
}

test "a seed that's out of range is refused" with scenarios {
  with_tool(() => {
    result = run_command("--seed {each("-1", "18446744073709551616", "durian")}")
    expect result.exit_code == 2 and result.stdout == "" and result.stderr.contains("--seed")
  })
}

test "a file that can't be saved is reported" with scenarios {
  with_tool(() => {
    result = run_command("-o nowhere/story.txt")
    expect result.exit_code == 1 and result.stderr.contains("no such file or folder")
  })
}

test "whatever fails, the file holds the old story or all of the new one" with scenarios {
  with_tool(() => check_all_or_nothing("--seed 7 -o old.txt"))
}
