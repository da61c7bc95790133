import ./calendar { Entries }
import ./model
import ./planner { extended }
import ./samples { Case, monday, puzzle, rules }

const hard_sundays = "easy easy easy easy easy easy hard"

fn supply(difficulty: Str, unused: Size, day: Day, held_back: Size) -> Supply {
  Supply { difficulty, unused, shortage: Shortage { day, held_back } }
}

test "a difficulty runs out on its first day after its last puzzle, and repeats count once" {
  pool = [puzzle("a", "hard", "ab"), puzzle("b", "hard", "x/y"), puzzle("c", "hard", "abc")]
  expect forecast(Calendar.new(), pool, rules(hard_sundays, 0, 1), monday)
    == [supply("easy", 0, monday, 0), supply("hard", 2, monday + 20, 0)]
}

test "a puzzle of one difficulty can hold back that of another" {
  pool = [puzzle("a", "easy", "aabb"), puzzle("b", "hard", "aaab")]
  expect forecast(Calendar.new(), pool, rules(hard_sundays, 1, 90), monday)
    == [supply("easy", 1, monday + 1, 0), supply("hard", 1, monday + 6, 1)]
}

test "the forecast stops at the last date there is" {
  supplies =
    forecast(Calendar.new(), [puzzle("a", "easy", "ab")], rules(hard_sundays, 0, 1), 2_932_896)
  expect supplies[0] == Supply { difficulty: "easy", unused: 1, shortage: none }
}

test "later runs first leave a date empty on the day that was forecast" (case: Case) {
  (pool, chosen) = (case.pool(), case.rules())
  var calendar = extended(case.calendar(), pool, chosen, monday, monday + 2)
  supplies = forecast(calendar, pool, chosen, monday)
  for week in 0..24 {
    calendar = extended(calendar, pool, chosen, monday + 7 * week, monday + 7 * week + 9)
  }

  expect Set.of(supplies.map(each_one => each_one.difficulty))
    == Set.of(case.week.map(level => copy level.name))
  for forecasted in supplies {
    first_empty = List.filled_by(7 * 24, offset => offset).first_where(offset => {
      case.week[offset % 7].name == forecasted.difficulty
        and not calendar.entries.has(monday + offset)
    }) else panic("16 puzzles don't last 24 weeks")

    expect forecasted.shortage?.day == monday + first_empty
  }
}

fn count_by_model(entries: Entries, pool: [Puzzle], difficulty: Str) -> Int {
  var seen = entries.map((_, published) => copy published.board)
  for candidate in pool {
    if candidate.difficulty != difficulty { continue }
    if seen.all(other => model.distance(candidate.board, other) != 0) { seen.push(candidate.board) }
  }

  seen.size - entries.size
}

test "the unused and held-back boards are those that a slow model counts" (case: Case) {
  (calendar, pool, chosen) = (case.calendar(), case.pool(), case.rules())
  for forecasted in forecast(calendar, pool, chosen, monday) {
    expect forecasted.unused == count_by_model(calendar.entries, pool, forecasted.difficulty)
    shortage = forecasted.shortage else panic("16 puzzles don't last until the year 9999")
    by_then = extended(calendar, pool, chosen, monday, shortage.day)
    expect shortage.held_back == count_by_model(by_then.entries, pool, forecasted.difficulty)
  }
}
