// What `withdraw` does, and how `extend` then treats the withdrawn board.
import server/scenarios {
  CommandResult, check_all_or_nothing, check_concurrent, move_clock, read_file, run_command,
  start_command, write_file,
}
import ../calendar { Entry }
import ../calendar_file
import ../model
import ../samples { Case }
import ./setup {
  add_puzzle, name_clash_line, expect_refusal, heart, options_of, rename_it, saved, saved_calendar,
  star, turned_heart, with_broken_heart, with_case, with_history, with_pool, write_pool,
}

test "a withdrawn puzzle's date and name are free for its corrected file" with scenarios {
  with_broken_heart(() => {
    tuesday = saved_calendar().entries.keys()[2]
    entry = Entry { day: tuesday, puzzle: saved_calendar().entries[tuesday] }
    expect run_command("withdraw cal 2035-01-02")
      == CommandResult { stdout: "2035-01-02: withdrew heart.txt\n" }
    expect saved() == "01-04 target, 01-01 boat" and saved_calendar().withdrawn == [entry]

    expect run_command("extend cal pool --from 2035-01-01 --days 2") == CommandResult {
      stdout: """
        2035-01-02 Tue  easy  heart.txt
        2035-01-01 to 2035-01-02: 1 added, 0 empty

        cupid.txt has a board that was withdrawn

        easy    1 unused  runs out on 2035-01-09
        medium  0 unused  runs out on 2035-01-03
        hard    0 unused  runs out on 2035-01-06

        """,
    }

    expect run_command("withdraw cal 2035-01-02").exit_code == 0
    expect saved_calendar().withdrawn.size == 2 and saved_calendar().withdrawn[0] == entry
  })
}

test "withdraw refuses a bad calendar, then a shipped date, and then an open one" with scenarios {
  with_broken_heart(() => {
    expect_refusal("withdraw cal 2020-01-04", "2020-01-04 has shipped")
    expect_refusal("withdraw cal 2020-01-06", "2020-01-06 has shipped")
    expect_refusal("withdraw cal 2035-01-03", "2035-01-03 has no puzzle")
    expect run_command("withdraw cal 2035-02-30").exit_code == 2

    write_file("damaged", "\{}")
    for name in ["damaged", "typo"] {
      for date in ["2035-01-02", "2020-01-06"] {
        expect run_command("withdraw {name} {date}") == run_command("extend {name} pool")
      }
    }

    expect read_file("damaged") == "\{}" and read_file("typo") is none
  })
}

test "a puzzle can be withdrawn until the local midnight that ships it" with scenarios {
  with_pool(() => {
    expect run_command("extend cal pool --days 2").exit_code == 0
    expect_refusal("TZ=LINT-14 withdraw cal 2027-01-04", "2027-01-04 has shipped")
    (since_noon, expected) = each((12h - 1m, "01-05 bee"), (12h, "01-04 ant, 01-05 bee"))
    move_clock(since_noon)
    _ = run_command("withdraw cal 2027-01-04")
    expect saved() == expected
  })
}

test "a withdrawal whose output is lost is kept, and named on standard error" with scenarios {
  with_broken_heart(() => {
    process = start_command("withdraw cal 2035-01-02")
    process.close_output()
    expect process.wait_for_exit(1m) == 3
    expect process.stderr().ends_with("\n2035-01-02: withdrew heart.txt\n")
    expect saved() == "01-04 target, 01-01 boat"
  })
}

test "whatever fails, a withdrawal is made whole or not at all" with scenarios {
  with_broken_heart(() => check_all_or_nothing("withdraw cal 2035-01-02"))
}

test "a withdrawal takes turns with other runs" with scenarios {
  with_broken_heart(() => {
    check_concurrent(
      "withdraw cal 2035-01-02",
      each(
        "withdraw cal 2035-01-01",
        "withdraw cal 2035-01-02",
        "extend cal pool --from 2035-01-02 --days 7",
      ),
    )
  })
}

test "a withdrawn board gets no date, and one line among the repeats" with scenarios {
  with_history([], withdrawn: [("2035-01-01", "heart", heart)], () => {
    add_puzzle("heart", "easy", heart)
    add_puzzle("love", each("easy", "hard", "esay"), turned_heart)
    for name in ["astra", "lone", "star"] { add_puzzle(name, "easy", star) }
    expect run_command("extend cal pool --from 2035-01-01 --days 1") == CommandResult {
      stdout: """
        2035-01-01 Mon  easy  astra.txt
        2035-01-01 to 2035-01-01: 1 added, 0 empty

        heart.txt has a board that was withdrawn
        lone.txt repeats astra.txt, which has 2035-01-01
        love.txt has a board that was withdrawn
        star.txt repeats astra.txt, which has 2035-01-01

        easy    0 unused  runs out on 2035-01-02
        medium  0 unused  runs out on 2035-01-03
        hard    0 unused  runs out on 2035-01-06

        """,
    }
  })
}

test "a withdrawn board with a name clash, or that repeats an entry, is treated as that"
    with scenarios {
  history = [("2020-01-06", "heart", heart), ("2020-01-07", "boat", "ab")]
  withdrawn = [("2035-01-01", "love", heart), ("2035-01-02", "star", star)]
  with_history(history, withdrawn, () => {
    for name in ["heart", "love"] { add_puzzle(name, "easy", heart) }
    add_puzzle("boat", "easy", star)
    result = run_command("extend cal pool --from 2035-01-01 --days 1")
    expect result.stderr == name_clash_line("boat", "2020-01-07", rename_it)
    expect result.stdout.split_text("\n\n").get(1)
      == "love.txt repeats heart.txt, which has 2020-01-06"
  })
}

test "but for its line, a run goes as if a withdrawn file weren't there" (case: Case)
    with scenarios {
  with_case(case, () => {
    calendar = case.calendar()
    withdrawn = case.pool().filter(file => {
      model.is_withdrawn(calendar.withdrawn, file)
        and model.latest_day_of_clash(calendar.entries, file) is none
        and calendar.entries.all((_, entry) => model.distance(file.board, entry.board) != 0)
    })

    write_pool("others", case.pool().filter(file => not withdrawn.has(file)))
    write_file("control", calendar_file.encode(Case { ..case, withdrawn: [] }.calendar()))
    control = run_command("extend control others --days 3 {options_of(case)}")
    result = run_command("extend cal pool --days 3 {options_of(case)}")
    expect result.exit_code == control.exit_code and result.stderr == control.stderr

    own_lines = withdrawn.map(file => "{file.name} has a board that was withdrawn")
    lines = result.stdout.lines().filter(line => not line.is_empty())
    expect lines.filter(line => own_lines.has(line)).join("\n") == own_lines.join("\n")
    expect lines.filter(line => not own_lines.has(line))
      == control.stdout.lines().filter(line => not line.is_empty())
  })
}
