// A run of `extend`, from the calendar that it finds to the one that it saves.
import ./calendar { Calendar, Day, has_name }
import ./forecast { Supply, forecast }
import ./planner { Rules, keeps_entries }
import ./promises { is_as_requested, is_on_schedule }
import ./puzzle { Puzzle }
import ./request { Request, Span }
import ./screening { Screened, screen }
import ./settings { Settings }

// What a run did.
pub data Outcome { pool: Screened, before: Calendar, after: Calendar, span: Span, rules: Rules }

// Each date that the run covered has a puzzle.
pub spec fn Outcome.is_full(self) -> Bool {
  every day in @span.first..=@span.last { @after.entries.has(day) }
}

// The report has a line for each of these.
pub fn Outcome.open_days(self) -> List<Day> {
  claim every day: Day {
    result.has(day) == (@span.first <= day <= @span.last and not @before.entries.has(day))
  }

  claim every at in 1..result.size { result[at - 1] < result[at] }

  var days = List<Day>()
  for day in @span.first..=@span.last {
    if not @before.entries.has(day) { days.push(day) }
  }

  days
}

pub fn Outcome.added_count(self) -> Int { @after.entries.size - @before.entries.size }

pub fn Outcome.empty_count(self) -> Int {
  claim if keeps_entries(@before.entries, @after.entries) { (result == 0) == @is_full() }

  @open_days().count(day => not @after.entries.has(day))
}

pub fn Outcome.supplies(self) -> List<Supply> {
  forecast(@after, @pool.candidates, @rules, @span.first)
}

// `settings` are those that the run goes by and saves, and `today` is the date in their zone.
pub fn plan(
  take before: Calendar,
  puzzles: [Puzzle],
  request: Request,
  settings: Settings,
  today: Day,
) -> Outcome {
  proved require request.leaves(before.settings, settings)
  claim if succeeds { result.after.settings == settings }

  // No date up to today changes, even from empty to filled.
  claim if succeeds {
    every day: Day {
      day > today or result.after.entries.get(day) == (old before).entries.get(day)
    }
  }

  claim if succeeds {
    identical(result.before, before)
      and is_as_requested(before, result.after, puzzles, request, today)
      and is_on_schedule(result, puzzles, request, today)
  }

  rules = request.rules(settings)
  span = request.span(today)
  pool = screen(puzzles, before, today)
  var after = planner.extended(before, pool.candidates, rules, span.first, span.last)
  after.settings = settings

  // A candidate that has an entry's name repeats that entry, so it got no date.
  prove every day, puzzle in after.entries {
    before.entries.has(day) or not has_name(before.entries, puzzle.name)
  }

  Outcome { pool, before, after, span, rules }
}
