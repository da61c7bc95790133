// Several commands in a row. Most are generated, and compared with the slow model.
import time
import server/scenarios { CommandResult, day, move_clock, run_command }
import ../calendar { Calendar, Day }
import ../model
import ../puzzle { Puzzle }
import ../samples { Case, FileNumber, Sketch, monday }
import ../settings { Settings, SpacingOptions }
import ./setup {
  add_puzzle, boat, dry_run_line, expect_refusal, house, night_house, options_of, pattern_of,
  saved_calendar, spacing_of, tall_heart, with_case, with_tool, words_of, write_pool, write_puzzle,
}

test "an editor starts a calendar, fills it and tries some changes" with scenarios {
  with_tool(() => {
    add_puzzle("boat", "easy", boat)
    add_puzzle("heart", "easy", tall_heart)
    add_puzzle("house", "medium", house)
    add_puzzle("house-at-night", "medium", night_house)
    add_puzzle("love", "easy", "##g##/#ggg#/ggggg/ggggg/#g#g#")
    add_puzzle("spiral", "hard", "BBBBB/....B/RRR.B/R...B/RRRRB")
    write_puzzle("extra/yacht.txt", "hard", ".W.../WW.../WWGGG/WW.G./.W...")
    expect run_command("init cal") == CommandResult {}

    pattern = "--pattern EASY,medium,medium,easy,easy,easy,easy"
    expect run_command("extend cal pool --from 2035-01-01 --days 3 {pattern} --near-cells 0")
      == CommandResult {
        stdout: """
          2035-01-01 Mon  easy    boat.txt
          2035-01-02 Tue  medium  house-at-night.txt
          2035-01-03 Wed  medium  house.txt
          2035-01-01 to 2035-01-03: 3 added, 0 empty

          love.txt repeats heart.txt, so only one of them will be used
          spiral.txt has the difficulty hard, which isn't in the pattern

          easy    1 unused  runs out on 2035-01-05
          medium  0 unused  runs out on 2035-01-09

          """,
      }

    expect_refusal("init cal", "cal: it already exists")
    expect run_command("swap cal 2035-01-03 2035-01-04")
      == CommandResult { stdout: "2035-01-04: moved house.txt from 2035-01-03\n" }
    expect run_command("place cal 2035-01-04 pool/boat.txt --dry-run") == CommandResult {
      stdout: """
        2035-01-01: removed boat.txt
        2035-01-04: removed house.txt
        2035-01-04: placed boat.txt

        """,
      stderr: dry_run_line,
    }

    expect_refusal(
      "place cal 2035-12-25 extra/yacht.txt",
      "yacht.txt repeats boat.txt, which has 2035-01-01",
    )
  })
}

type Few = Int where 1 <= it <= 6

// A run for `days` dates, and then the days until the next. A run may overlap it, or leave a gap.
data Run { days: Few, wait: Few }

test "as days pass, each run saves and reports what the slow model gives" (
  case: Case,
  runs: [Run; 3],
) with scenarios {
  with_case(case, () => {
    withdrawn = case.calendar().withdrawn
    var entries = copy case.calendar().entries, first = monday
    for run in runs {
      result = run_command("extend cal pool --days {run.days} {options_of(case)}")
      pool = case.pool().filter(file => model.latest_day_of_clash(entries, file) is none)
      candidates = pool.filter(file => not model.is_withdrawn(withdrawn, file))
      expected =
        model.filled(entries, candidates, case, case.rules().spacing, first, first + run.days - 1)
      expect saved_calendar().entries == expected and saved_calendar().withdrawn == withdrawn

      open = List.filled_by(run.days, at => first + at).filter(number => not entries.has(number))
      empty = open.count(number => not expected.has(number))
      lines = result.stdout.lines()
      for at, number in open {
        words = lines[at].words().list()
        expect words[0] == "{time.Date.from_day_number(number)}"
        expect words[2] == case.week[(number - monday) % 7].name
        expect words[3] == (expected.get(number)?.name else "EMPTY")
      }

      expect lines[open.size].ends_with(": {open.size - empty} added, {empty} empty")
      if open.first_where(number => not expected.has(number)) is some(number) {
        expect result.stdout.contains("runs out on {time.Date.from_day_number(number)}")
      }

      expect result.exit_code == if empty == 0 and pool == case.pool() { 0 } else { 1 }

      entries = expected
      first += run.wait
      move_clock(day * run.wait)
    }
  })
}

// A count of days from today. There are few, so that commands often meet on a date.
type Ahead = Int where 0 <= it <= 4

// With a sketch, `place` is given another board under the name of the pool's file.
type Step =
  | extend(Few)
  | withdraw(Ahead)
  | place(Ahead, FileNumber, Sketch?)
  | swap(Ahead, Ahead)
  | sleep

// Runs the command, and expects it to print what the model does, or to be refused in the same
// words.
fn expect_as_model(command: Str, in_model: fn() -> Text fails model.Refused) {
  stdout = in_model() catch e { return expect_refusal(command, e.message) }
  expect run_command(command) == CommandResult { stdout }
}

// Takes the steps with the real program and with the model, and passes on each change. `options`
// gives the spacing options of each step, by its position.
fn take_steps(
  case: Case,
  steps: [Step],
  options: fn(Int) -> model.Options,
  check: fn(Step, Day, Calendar, Calendar),
) {
  var state = model.State { entries: case.calendar().entries, withdrawn: case.calendar().withdrawn }
  var today = monday - 1
  for at, step in steps {
    given = options(at)
    (words, spacing) = (words_of(given), state.spacing(given))
    was = saved_calendar()
    match step {
      :extend(days) => {
        expect run_command("extend cal pool --days {days} {pattern_of(case)} {words}").exit_code
          <= 1
        state.extend(days, case, given, today)
      }
      :withdraw(ahead) => {
        date = time.Date.from_day_number(today + ahead)
        expect_as_model("withdraw cal {date}", () => state.withdraw(today + ahead, today))
      }
      :place(ahead, number, sketch) => {
        board = sketch?.board() else case.pool().get(number)?.board else continue
        file = Puzzle { name: samples.file_name(number), difficulty: "festive", board }
        write_pool("extra", [file])
        date = time.Date.from_day_number(today + ahead)
        expect_as_model("place cal {date} extra/{file.name} {words}", () => {
          state.place(today + ahead, file, spacing, today)
        })
      }
      :swap(one, another) => {
        dates = [one, another].map(ahead => "{time.Date.from_day_number(today + ahead)}").join(" ")
        expect_as_model("swap cal {dates} {words}", () => {
          state.swap(today + one, today + another, spacing, today)
        })
      }
      :sleep => {
        move_clock(day)
        today += 1
      }
    }

    now = saved_calendar()
    expect now.entries == state.entries and now.withdrawn == state.withdrawn
    expect now.settings == Settings {
      spacing: SpacingOptions {
        near_cells: state.saved.near_cells,
        gap_days: state.saved.gap_days,
      },
    }

    check(step, today, was, now)
  }
}

test "any mix of commands does what the slow model does" (case: Case, steps: [Step; 10])
    with scenarios {
  with_case(case, () => {
    take_steps(
      case,
      steps,
      _ => spacing_of(case),
      (_, today, _, now) => {
        upcoming = now.entries.keys().filter(number => number > today).sorted()
        expect run_command("list cal").stdout.lines().map(line => copy line[..10])
          == upcoming.map(number => "{time.Date.from_day_number(number)}")
      },
    )
  })
}

test "whichever spacing options each command is given, it does what the slow model does" (
  case: Case,
  steps: [Step; 10],
  options: [model.Options; 10],
) with scenarios {
  with_case(case, () => take_steps(case, steps, at => options[at], (_, _, _, _) => {}))
}

test "from an empty calendar, no mix of commands harms a player" (case: Case, steps: [Step; 10])
    with scenarios {
  empty = Case { ..case, published: [] }
  with_case(
    empty,
    () => take_steps(
      empty,
      steps,
      _ => spacing_of(case),
      (step, today, was, now) => {
        expect now.entries.filter((number, _) => number <= today)
          == was.entries.filter((number, _) => number <= today)
        for number, entry in now.entries {
          if step is :extend(_) and not was.entries.has(number) {
            expect not model.is_withdrawn(was.withdrawn, entry)
          }

          for other_number, other in now.entries {
            if other_number == number { continue }
            expect entry.name != other.name
            cells = model.distance(entry.board, other.board) else continue
            expect cells > 0
              and (cells > case.near_cells or (number - other_number).abs() >= case.gap_days)
          }
        }
      },
    ),
  )
}
