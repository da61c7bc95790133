// What `extend` does with a file whose name the calendar has for another board.
import time
import server/scenarios {
  CommandResult, check_concurrent, read_file, run_command, start_command, write_file,
}
import ../calendar_file
import ../model
import ../puzzle { Puzzle }
import ../samples { Case, monday }
import ./setup {
  add_puzzle, name_clash_line, dry_run_line, heart, house, mended_heart, moment, options_of,
  place_it, place_tree, rename_it, saved, saved_calendar, set_clock, star, tree, with_case,
  with_history, with_pool, write_pool, write_puzzle,
}

test "a file that was corrected after it got a date is skipped" with scenarios {
  with_history([("2035-01-01", "heart", heart)], () => {
    add_puzzle("heart", "easy", mended_heart)
    was = read_file("cal")
    expect run_command("extend cal pool --from 2035-04-02 --days 1") == CommandResult {
      exit_code: 1,
      stderr: name_clash_line("heart", "2035-01-01", place_it),
      stdout: """
        2035-04-02 Mon  easy  EMPTY
        2035-04-02 to 2035-04-02: 0 added, 1 empty

        easy    0 unused  runs out on 2035-04-02
        medium  0 unused  runs out on 2035-04-04
        hard    0 unused  runs out on 2035-04-07

        """,
    }

    expect read_file("cal") == was
  })
}

test "a dry run skips a name clash too, and gives the name's latest date" with scenarios {
  history = [("2020-01-06", "heart", heart), ("2020-04-06", "heart", mended_heart)]
  with_history(if each(true, false) { history.reversed() } else { history }, () => {
    add_puzzle("heart", "easy", "B..BB./.BBBBB/B..BB.")
    add_puzzle("star", "easy", star)
    expect run_command("extend cal pool --from 2035-01-01 --days 1 --dry-run") == CommandResult {
      exit_code: 1,
      stderr: name_clash_line("heart", "2020-04-06", rename_it) + dry_run_line,
      stdout: """
        2035-01-01 Mon  easy  star.txt
        2035-01-01 to 2035-01-01: 1 added, 0 empty

        easy    0 unused  runs out on 2035-01-02
        medium  0 unused  runs out on 2035-01-03
        hard    0 unused  runs out on 2035-01-06

        """,
    }
  })
}

test "a published board is remembered after its file has changed" with scenarios {
  with_pool(() => {
    expect run_command("extend cal pool --days 1").exit_code == 0
    add_puzzle("ant", "hard", "a")
    add_puzzle("ape", "easy", "yzx/yzx/zxy/zxy")
    result = run_command("extend cal pool --days 2")
    expect result.exit_code == 1 and result.stderr == name_clash_line("ant", "2027-01-04", place_it)
    expect saved() == "01-04 ant, 01-05 bee"
  })
}

test "a pool's file isn't blamed when another of its name was placed" with scenarios {
  with_history([], () => {
    write_puzzle("holidays/tree.txt", "medium", "..Y../..G../.GrG./GGGrG/..B../.BBB.")
    add_puzzle("tree", "medium", tree)
    add_puzzle("house", "medium", house)
    expect run_command(place_tree).exit_code == 0
    expect run_command("extend cal pool --from 2035-01-03 --days 1") == CommandResult {
      exit_code: 1,
      stderr: "puzzles: skipped tree.txt: 2035-12-25 has another board under that name; "
        + "place it there only if you changed it to replace that board, "
        + "or else rename it or take it out of the pool\n",
      stdout: """
        2035-01-03 Wed  medium  house.txt
        2035-01-03 to 2035-01-03: 1 added, 0 empty

        easy    0 unused  runs out on 2035-01-08
        medium  0 unused  runs out on 2035-01-04
        hard    0 unused  runs out on 2035-01-06

        """,
    }
  })
}

test "a file that repeats any entry of its name has no name clash" with scenarios {
  with_history([("2035-01-01", "heart", heart), ("2035-04-02", "heart", mended_heart)], () => {
    add_puzzle("heart", "hard", each("##g#/#ggg/ggg#/#ggg/g#g#", mended_heart))
    add_puzzle("star", "easy", star)
    expect run_command("extend cal pool --from 2035-04-02 --days 2") == CommandResult {
      stdout: """
        2035-04-03 Tue  easy  star.txt
        2035-04-02 to 2035-04-03: 1 added, 0 empty

        easy    0 unused  runs out on 2035-04-09
        medium  0 unused  runs out on 2035-04-04
        hard    0 unused  runs out on 2035-04-07

        """,
    }
  })
}

test "under a new name, a changed board is an ordinary candidate" with scenarios {
  with_history([("2035-01-01", "heart", heart)], () => {
    new_name = each("new-heart", "Heart")
    for name in ["heart", new_name] { add_puzzle(name, "easy", mended_heart) }
    expect run_command("extend cal pool --from 2035-04-02 --days 1") == CommandResult {
      exit_code: 1,
      stderr: name_clash_line("heart", "2035-01-01", place_it),
      stdout: """
        2035-04-02 Mon  easy  {new_name}.txt
        2035-04-02 to 2035-04-02: 1 added, 0 empty

        easy    0 unused  runs out on 2035-04-03
        medium  0 unused  runs out on 2035-04-04
        hard    0 unused  runs out on 2035-04-07

        """,
    }
  })
}

test "a changed file can be placed to correct it, until one of its dates ships" with scenarios {
  with_history([("2035-01-01", "heart", heart), ("2027-03-02", "heart", star)], () => {
    add_puzzle("heart", "easy", mended_heart)
    midnight = moment("2027-03-02T00:00:00Z")
    (now, advice, exit_code) = each((midnight - 1m, place_it, 0), (midnight, rename_it, 2))
    set_clock(now)
    expect run_command("extend cal pool").stderr == name_clash_line("heart", "2035-01-01", advice)
    expect run_command("place cal 2035-01-01 pool/heart.txt").exit_code == exit_code
    expect run_command("extend cal pool").stderr.is_empty() == (exit_code == 0)
  })
}

test "a name clash is reported even if the report is lost" with scenarios {
  with_history([("2035-01-01", "heart", heart)], () => {
    add_puzzle("heart", "easy", mended_heart)
    process = start_command("extend cal pool --days 1")
    process.close_output()
    expect process.wait_for_exit(1m) == 3
    expect process.stderr().starts_with(name_clash_line("heart", "2035-01-01", place_it))
  })
}

// The two pools stand for one folder, before and after an edit.
test "two runs at once can't publish two versions of a file" with scenarios {
  with_history([], () => {
    write_pool("pool", [samples.puzzle("heart.txt", "easy", heart)])
    write_pool("edited", [samples.puzzle("heart.txt", "easy", mended_heart)])
    check_concurrent(
      "extend cal pool --from 2035-01-01 --days 1",
      "extend cal edited --from 2035-04-02 --days 1",
    )
    expect saved() is "01-01 heart" | "04-02 heart"
  })
}

test "name clashes are reported, and a run goes as if those files weren't there" (case: Case)
    with scenarios {
  with_case(case, () => {
    var others = List<Puzzle>(), stderr = ""
    for file in case.pool() {
      if model.latest_day_of_clash(case.calendar().entries, file) is some(number) {
        date = time.Date.from_day_number(number)
        is_upcoming =
          case.calendar().entries.all((other, entry) => entry.name != file.name or other >= monday)
        advice = if is_upcoming { place_it } else { rename_it }
        stderr.add(name_clash_line(file.name.trim_suffix(".txt"), "{date}", advice))
      } else {
        others.push(file)
      }
    }

    write_pool("others", others)
    write_file("control", calendar_file.encode(case.calendar()))
    control = run_command("extend control others --days 3 {options_of(case)}")
    expect control.stderr == ""
    expect run_command("extend cal pool --days 3 {options_of(case)}") == CommandResult {
      exit_code: if stderr.is_empty() { control.exit_code } else { 1 },
      stdout: control.stdout,
      stderr,
    }

    expect read_file("cal") == read_file("control")
  })
}

// The editor has changed no file, so passes over any advice that's only for someone who has.
test "following the advice on a skipped file costs no entry, and ends the complaint" (
  case: Case,
  renames: Bool,
) with scenarios {
  with_case(case, () => {
    var pool = case.pool()
    for line in run_command("extend cal pool --days 1 --dry-run").stderr.lines() {
      (name, some(reason)) = (line.strip_prefix("puzzles: skipped ") else continue).cut(':')
        else panic("a skipped file has a reason")
      file = case.pool().first_where(file => file.name == name) else panic("it's the pool's")
      (number, entry) = case.calendar().entries
          .map((number, entry) => (number, entry))
          .first_where(((number, _)) => reason.contains("{time.Date.from_day_number(number)}"))
        else panic("the line names an entry's date")
      expect entry.name == name and model.distance(entry.board, file.board) != 0

      pool.retain(other => other != file)
      if reason.contains("place it") and not reason.contains("only if you changed it") {
        date = time.Date.from_day_number(number)
        _ = run_command("place cal {date} pool/{name}")
      } else if renames {
        expect reason.contains("rename it")
        pool.push(Puzzle { ..file, name: "new-{name}" })
      }
    }

    write_pool("mended", pool)
    expect run_command("extend cal mended --days 1").stderr == ""
    expect case.calendar().entries
      .all((number, entry) => saved_calendar().entries.get(number) == entry)
  })
}
