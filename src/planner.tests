import ./model
import ./samples { Case, monday, puzzle, rules }

const all_easy = "easy easy easy easy easy easy easy"

// Lists the puzzles of the week from `monday`, with a dash for an empty day.
fn week(calendar: Calendar) -> Text {
  List.filled_by(7, at => calendar.entries.get(monday + at)?.name else "-").join(" ")
}

fn fill_week(calendar: Calendar, pool: [Puzzle], chosen: Rules) -> Text {
  week(extended(calendar, pool, chosen, monday, monday + 6))
}

test "each day gets the first unused puzzle of its difficulty" {
  pool = [puzzle("h", "hard", "ab"), puzzle("e", "easy", "abc"), puzzle("f", "easy", "abcd")]
  weekly = rules("easy hard hard easy easy easy easy", 0, 1)
  expect fill_week(Calendar.new(), pool, weekly) == "e h - f - - -"
}

test "a repeat isn't published, even under another difficulty" {
  pool = [puzzle("e", "easy", "aab"), puzzle("h", "hard", "x/y/y")]
  weekly = rules("easy hard hard hard hard hard hard", 0, 1)
  expect fill_week(Calendar.new(), pool, weekly) == "e - - - - - -"
}

test "days stay empty until a near board is far enough away" {
  pool = [puzzle("a", "easy", "aabb"), puzzle("b", "easy", "aaab")]
  expect fill_week(Calendar.new(), pool, rules(all_easy, 1, 4)) == "a - - - b - -"
}

test "a gap is filled with an eye on the entries after it" {
  var calendar = Calendar.new()
  calendar.add(monday + 2, puzzle("a", "easy", "aabb"))
  pool = [puzzle("b", "easy", "aaab"), puzzle("c", "easy", "abc")]
  expect fill_week(calendar, pool, rules(all_easy, 1, 4)) == "c - a - - - b"
}

test "an empty pool fills nothing" {
  expect fill_week(Calendar.new(), [], rules(all_easy, 1, 4)) == "- - - - - - -"
}

test "the calendar is the one that a slow model makes" (case: Case) {
  expected = model.filled(
    case.calendar().entries,
    case.pool(),
    case,
    case.rules().spacing,
    monday,
    monday + 13,
  )
  expect extended(case.calendar(), case.pool(), case.rules(), monday, monday + 13).entries
    == expected
}

test "a run each day makes the same calendar as one long run" (case: Case) {
  var daily = case.calendar()
  for day in monday..monday + 8 {
    daily = extended(daily, case.pool(), case.rules(), day, day + 6)
  }

  expect daily.entries
    == extended(case.calendar(), case.pool(), case.rules(), monday, monday + 13).entries
}
