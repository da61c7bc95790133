// How far apart near boards are kept, and how the calendar keeps that spacing for later commands.
import time
import server/scenarios { CommandResult, check_concurrent, read_file, run_command, write_file }
import ../model
import ../settings { Settings, SpacingOptions }
import ./setup {
  add_puzzle, all_easy, expect_refusal, place_tree, saved, saved_calendar, with_christmas,
  with_history, with_houses, with_pool, with_tool, words_of,
}

// 04-04 is the Sunday that's 90 days after 01-04. The day before it is hard too, so a gap that's a
// day shorter or longer gives another date.
test "by default, boards within 3 cells are 90 days apart, and others needn't be" with scenarios {
  with_pool(() => {
    (picture, date) = each(("bbba/aaaa/aaaa", "04-04"), ("bbbb/aaaa/aaaa", "01-09"))
    add_puzzle("ant", "easy", "aaaa/aaaa/aaaa")
    add_puzzle("dog", "hard", picture)
    expect run_command("extend cal pool --days 100").exit_code == 1
    expect saved() == "01-04 ant, 01-05 bee, 01-06 cat, {date} dog"
  })
}

test "the spacing options take the whole range that the README gives, and no more" with scenarios {
  with_pool(() => {
    (option, least, most) = each(("--near-cells", 0, 10), ("--gap-days", 1, 3660))
    for (value, exit_code) in [(least - 1, 2), (least, 0), (most, 0), (most + 1, 2)] {
      expect run_command("extend cal pool --days 1 {option}={value}").exit_code == exit_code
    }
  })
}

test "a saved spacing that's out of range makes the calendar damaged" with scenarios {
  with_tool(() => {
    write_file("cal", `{"gap_days": 0, "entries": []}`)
    expect_refusal("list cal", "cal: this isn't a valid calendar: \"gap_days\": must be 1 to 3660")
  })
}

test "extend saves a spacing even if it's the default, but not in a dry run or a refused one"
    with scenarios {
  with_history([], () => {
    was = read_file("cal")
    for (option, exit_code) in [("--dry-run", 1), ("--pattern easy", 2), ("--time-zone Mars", 2)] {
      expect run_command("extend cal pool --near-cells 4 --gap-days 180 {option}").exit_code
        == exit_code
      expect read_file("cal") == was
    }

    expect run_command("extend cal pool --gap-days 90").exit_code == 1
    expect read_file("cal") == "\{\n  \"gap_days\": 90,\n  \"entries\": []\n}\n"
  })
}

test "withdraw, place and swap leave the settings as they were" with scenarios {
  with_christmas(() => {
    _ = run_command("extend cal pool --days 1 --time-zone Asia/Tokyo --near-cells 4 --gap-days 180")
    for command in [
      "withdraw cal 2035-01-01",
      "{place_tree} --near-cells 1",
      "swap cal 2035-12-25 2035-12-24 --gap-days 1",
    ] {
      expect run_command(command).exit_code == 0
      expect saved_calendar().settings == Settings {
        time_zone: "Asia/Tokyo",
        spacing: SpacingOptions { near_cells: 4, gap_days: 180 },
      }
    }
  })
}

test "a plain swap doesn't undo the spacing that extend was given" with scenarios {
  with_houses(() => {
    expect run_command("extend cal pool --from 2035-01-03 --days 200 --gap-days 180").exit_code == 1
    expect saved() == "01-03 house-at-night, 07-04 house"
    expect_refusal(
      "swap cal 2035-07-04 2035-04-05",
      "house.txt is near house-at-night.txt, which has 2035-01-03",
    )
  })
}

test "a plain extend keeps to the saved spacing, even after place was given another"
    with scenarios {
  with_houses(() => {
    options = "--from 2035-01-03 --days 1 --gap-days 180 --time-zone Asia/Tokyo"
    expect run_command("extend cal pool {options}") == CommandResult {
      stdout: """
        2035-01-03 to 2035-01-03: 0 added, 0 empty

        easy    0 unused  runs out on 2035-01-08
        medium  1 unused  runs out on 2035-01-04, with 1 held back for spacing
        hard    0 unused  runs out on 2035-01-06

        """,
    }

    expect run_command("extend cal pool --from 2035-04-04 --days 1") == CommandResult {
      exit_code: 1,
      stdout: """
        2035-04-04 Wed  medium  EMPTY
        2035-04-04 to 2035-04-04: 0 added, 1 empty

        easy    0 unused  runs out on 2035-04-09
        medium  1 unused  runs out on 2035-04-04, with 1 held back for spacing
        hard    0 unused  runs out on 2035-04-07

        """,
    }

    expect run_command("place cal 2035-02-02 pool/house.txt --gap-days 30")
      == CommandResult { stdout: "2035-02-02: placed house.txt\n" }
    expect_refusal(
      "swap cal 2035-02-02 2035-07-01",
      "house.txt is near house-at-night.txt, which has 2035-01-03",
    )
    expect_refusal(
      "extend cal pool --from 2035-07-04 --days 1 --time-zone UTC",
      "the calendar's time zone is Asia/Tokyo",
    )
  })
}

test "a command goes by the settings that another run saves just before its turn" with scenarios {
  with_houses(() => {
    check_concurrent(
      "extend cal pool --from 2035-01-03 --days 1 --gap-days 180 --time-zone Asia/Tokyo",
      each(
        "place cal 2035-04-05 pool/house.txt",
        "swap cal 2035-01-03 2035-01-04",
        "extend cal pool --from 2035-04-05 --days 1 --near-cells 2",
      ),
    )
    expect saved_calendar().settings.spacing.gap_days == 180
  })
}

type SpacedVerb = extend | place | swap

// A board of 5 by 5 that differs from a blank one in this many cells.
fn speckled(cells: Int) -> Text {
  List
    .filled_by(5, row => {
      List.filled_by(5, column => if row * 5 + column < cells { "b" } else { "a" }).join("")
    })
    .join("/")
}

// Mixes of commands seldom turn on the spacing, so this tries a board just inside or outside it.
test "a command keeps to the spacing that it's given, or else to the last that extend was" (
  earlier: [(SpacedVerb, model.Options); 3],
  verb: SpacedVerb,
  given: model.Options,
  is_near: Bool,
  is_close: Bool,
) with scenarios {
  with_history([("2035-01-01", "blank", speckled(0))], () => {
    write_file("star.txt", "difficulty: easy\nab")
    expect run_command("place cal 2100-01-01 star.txt").exit_code == 0
    var state = model.State { entries: Map(), withdrawn: [] }
    for (earlier_verb, options) in earlier {
      arguments = match earlier_verb {
        :extend => "pool --from 2035-01-01 --days 1"
        :place => "2100-01-01 star.txt"
        :swap => "2100-01-01 2100-01-02"
      }

      expect run_command("{earlier_verb.name} cal {arguments} {words_of(options)}").exit_code == 0
      if earlier_verb is :extend { state.save(options) }
    }

    spacing = state.spacing(given)
    cells = max(1, if is_near { spacing.near_cells } else { spacing.near_cells + 1 })
    days = max(1, if is_close { spacing.gap_days - 1 } else { spacing.gap_days })
    number = saved_calendar().entries.keys()[0] + days
    date = time.Date.from_day_number(number)
    add_puzzle("new", "easy", speckled(cells))
    if verb is :swap {
      expect run_command("place cal 2200-01-01 pool/new.txt").exit_code == 0
    }

    arguments = match verb {
      :extend => "pool --from {date} --days 1 {all_easy}"
      :place => "{date} pool/new.txt"
      :swap => "{date} 2200-01-01"
    }

    _ = run_command("{verb.name} cal {arguments} {words_of(given)}")
    expect saved_calendar().entries.has(number)
      == (cells > spacing.near_cells or days >= spacing.gap_days)
  })
}
