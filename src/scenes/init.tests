// What `init` does.
import server/scenarios { CommandResult, check_all_or_nothing, read_file, run_command, write_file }
import ./setup { with_tool }

test "init makes an empty calendar, and never replaces a file" with scenarios {
  with_tool(() => {
    expect run_command("init cal") == CommandResult {}
    expect read_file("cal") == "\{\n  \"entries\": []\n}\n"
    write_file("cal", "history")
    expect run_command("init cal")
      == CommandResult { exit_code: 2, stderr: "puzzles: cal: it already exists\n" }
    expect read_file("cal") == "history"
  })
}

test "whatever fails, init makes a whole calendar or none" with scenarios {
  with_tool(() => check_all_or_nothing("init cal"))
}
