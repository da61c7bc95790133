// What `extend` does. The files beside this one cover the puzzles that it skips, and the spacing
// and the time zone that it saves.
import server/scenarios {
  CommandResult, check_all_or_nothing, check_concurrent, day, move_clock, read_file, run_command,
  start_command, write_file,
}
import ./setup { add_puzzle, all_easy, dry_run_line, refusal, saved, with_pool }

test "extend fills the dates from tomorrow, and reports one that stays empty" with scenarios {
  with_pool(() => {
    result = run_command("extend cal pool --days 4")
    expect result.exit_code == 1
    expect result.stdout == """
      2027-01-04 Mon  easy    ant.txt
      2027-01-05 Tue  easy    bee.txt
      2027-01-06 Wed  medium  cat.txt
      2027-01-07 Thu  medium  EMPTY
      2027-01-04 to 2027-01-07: 3 added, 1 empty

      easy    0 unused  runs out on 2027-01-11
      medium  0 unused  runs out on 2027-01-07
      hard    1 unused  runs out on 2027-01-10

      """
    expect saved() == "01-04 ant, 01-05 bee, 01-06 cat"
  })
}

test "by default, a run covers 28 dates, with two easy, three medium and two hard" with scenarios {
  with_pool(() => {
    lines = run_command("extend cal pool").stdout.lines()
    expect lines[28] == "2027-01-04 to 2027-01-31: 4 added, 24 empty"
    expect lines[..7].map(line => line.words().list()[1..3].join(" ")).join(", ")
      == "Mon easy, Tue easy, Wed medium, Thu medium, Fri medium, Sat hard, Sun hard"
  })
}

test "the options set the pattern and the spacing" with scenarios {
  with_pool(() => {
    add_puzzle("ape", "easy", "babb/ccaa/bbca")
    (options, expected) = each(
      ("", "01-04 ant, 01-05 bee"),
      ("--gap-days 5", "01-04 ant, 01-05 bee, 01-09 ape"),
      ("--near-cells 1", "01-04 ant, 01-05 ape, 01-06 bee"),
    )
    expect run_command("extend cal pool {all_easy} --days 7 {options}").exit_code == 1
    expect saved() == expected
  })
}

test "an empty date is filled by a later run, but not once it has shipped" with scenarios {
  with_pool(() => {
    expect run_command("extend cal pool --days 6").exit_code == 1
    move_clock(day * 4)
    add_puzzle("eel", "medium", "abcdef")
    expect run_command("extend cal pool --days 2 --from 2027-01-07").exit_code == 0
    expect saved() == "01-04 ant, 01-05 bee, 01-06 cat, 01-08 eel, 01-09 dog"
  })
}

test "a run with nothing to add leaves the file as it is" with scenarios {
  with_pool(() => {
    expect run_command("extend cal pool --days 3").exit_code == 0
    edited = (read_file("cal") else panic("there's a calendar")) + "\n\n"
    write_file("cal", edited)
    expect run_command("extend cal pool --days 3").exit_code == 0
    expect read_file("cal") == edited
  })
}

test "a dry run prints what the real run will, and saves nothing" with scenarios {
  with_pool(() => {
    previewed = run_command("extend cal pool --dry-run")
    expect saved() == ""
    expect previewed == CommandResult { ..run_command("extend cal pool"), stderr: dry_run_line }

    expect run_command("extend typo pool --dry-run") == run_command("extend typo pool")
  })
}

test "the report names repeats, unknown difficulties and boards that are held back" with scenarios {
  with_pool(() => {
    add_puzzle("eel", "hard", "yzx/yzx/zxy/zxy")
    add_puzzle("fox", "hard", "5/4/3/2/1")
    add_puzzle("gnu\u{1b}", "esay", "a")
    add_puzzle("hen", "medium", "babb/ccaa/bbcc")
    expect run_command("extend cal pool --days 1") == CommandResult {
      stdout: """
        2027-01-04 Mon  easy  ant.txt
        2027-01-04 to 2027-01-04: 1 added, 0 empty

        eel.txt repeats ant.txt, which has 2027-01-04
        fox.txt repeats dog.txt, so only one of them will be used
        gnu\u{fffd}.txt has the difficulty esay, which isn't in the pattern

        easy    1 unused  runs out on 2027-01-11
        medium  2 unused  runs out on 2027-01-07, with 1 held back for spacing
        hard    1 unused  runs out on 2027-01-10

        """,
    }
  })
}

test "nightly runs first leave a date empty on the day that the first one gave" with scenarios {
  with_pool(() => {
    add_puzzle("ape", "easy", "babb/ccaa/bbcc")
    add_puzzle("asp", "easy", "abcdefg")
    nightly = "extend cal pool --days 1 {all_easy}"
    expect run_command(nightly).stdout.contains("runs out on 2027-01-07, with 1 held back")
    for exit_code in [0, 0, 1] {
      move_clock(day)
      expect run_command(nightly).exit_code == exit_code
    }

    expect saved() == "01-04 ant, 01-05 asp, 01-06 bee"
  })
}

test "a difficulty that lasts to the last date there is doesn't run out" with scenarios {
  with_pool(() => {
    expect run_command("extend cal pool --days 1 --from 9999-12-31").stdout == """
      9999-12-31 Fri  medium  cat.txt
      9999-12-31 to 9999-12-31: 1 added, 0 empty

      easy    2 unused  doesn't run out
      medium  0 unused  doesn't run out
      hard    1 unused  doesn't run out

      """
  })
}

test "a run that can't go ahead changes nothing" with scenarios {
  with_pool(() => {
    expect run_command("extend typo pool")
      == refusal("typo: there's no such calendar. To start one, use `puzzles init`")
    expect read_file("typo") is none
    expect run_command("extend cal typo") == refusal("typo: no such file or folder")
    expect run_command("extend cal pool --pattern easy")
      == refusal("--pattern has to be seven words with commas between them")
    expect run_command("extend cal pool --days 3000000")
      == refusal("those dates go past the year 9999")
    expect run_command("TZ=Nowhere/Land extend cal pool").exit_code == 2
    for option in ["--days 0", "--near-cells 11", "--gap-days 0", "--from 2027-02-30"] {
      expect run_command("extend cal pool {option}").exit_code == 2
    }

    expect saved() == ""

    write_file("cal", "")
    expect run_command("extend cal pool").stderr.contains("cal: this isn't a valid calendar")
    expect read_file("cal") == ""
  })
}

test "a lost report has its own exit code, and the entries are kept" with scenarios {
  with_pool(() => {
    process = start_command("extend cal pool --days 1")
    process.close_output()
    expect process.wait_for_exit(1m) == 3
    expect saved() == "01-04 ant"
  })
}

test "whatever fails, the calendar is the old one or the new one" with scenarios {
  with_pool(() => {
    expect run_command("extend cal pool --days 1").exit_code == 0
    check_all_or_nothing("extend cal pool --days 3")
  })
}

test "two runs at once act as if one ran after the other" with scenarios {
  with_pool(() => {
    check_concurrent(
      "extend cal pool --days 1",
      each("extend cal pool --days 3", "extend cal pool --days 1 --from 2027-01-11"),
    )
  })
}
