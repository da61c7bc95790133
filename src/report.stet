// What a run tells the person who ran it.
import time
import unicode
import ./calendar { Calendar, Day }
import ./planner { Rules }
import ./request { Span }

// What a run did.
pub data Outcome { before: Calendar, after: Calendar, span: Span, rules: Rules }

fn Outcome.open_days(self) -> List<Day> {
  var days = List<Day>()
  for day in @span.first..=@span.last {
    if not @before.entries.has(day) { days.push(day) }
  }

  days
}

pub fn Outcome.added_count(self) -> Int { @after.entries.size - @before.entries.size }

pub fn Outcome.empty_count(self) -> Int { @open_days().count(day => not @after.entries.has(day)) }

const weekdays = ["Mon", "Tue", "Wed", "Thu", "Fri", "Sat", "Sun"]

fn date(day: Day) -> time.Date { time.Date.from_day_number(day) }

// A line for each date that was open, and the totals.
pub fn dates(outcome: Outcome) -> Text {
  rows: List<List<Text>> = outcome.open_days().map(day => [
    "{date(day)} {weekdays[date(day).weekday() - 1]}",
    outcome.rules.difficulty_on(day),
    outcome.after.entries.get(day)?.name else "EMPTY",
  ])

  unicode.format_table(rows, [])
    + "{date(outcome.span.first)} to {date(outcome.span.last)}: "
    + "{outcome.added_count()} added, {outcome.empty_count()} empty\n"
}
