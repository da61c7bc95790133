// Which puzzle each date gets, as a slow definition. Runs and forecasts are both held to it.
part proofs/schedule

import ./calendar { Calendar, Day, Entries, clashes }
import ./planner { Rules, extended }
import ./puzzle { Puzzle }

pub type Schedule = SpecMap<Day, Puzzle>

// The place in the pool of the first puzzle that qualifies for this day.
pub spec fn choice(entries: Schedule, day: Day, pool: [Puzzle], rules: Rules) -> Int? {
  pool.find_where(puzzle => {
    puzzle.difficulty == rules.difficulty_on(day) and every other_day, other in entries {
      not clashes(day, puzzle.board, other_day, other.board, rules.spacing)
    }
  })
}

pub spec fn with_day_filled(entries: Schedule, day: Day, pool: [Puzzle], rules: Rules) -> Schedule {
  if entries.has(day) { return entries }
  at = choice(entries, day, pool, rules) else return entries
  entries.with_entry(day, pool[at])
}

// The entries once each day in `first..end` has had its turn, in order.
pub spec fn scheduled(
  was: Schedule,
  pool: [Puzzle],
  rules: Rules,
  first: Day,
  end: Int,
) -> Schedule {
  decreases max(end - first, 0)

  if end <= first { return was }
  earlier = scheduled(was, pool, rules, first, end - 1)
  day = Day.of(end - 1) else return earlier
  with_day_filled(earlier, day, pool, rules)
}

// Runs that leave no date out make the calendar that one long run would, however they overlap. So
// if `now` is `was` scheduled up to `end`, it's still on that schedule after the next run.
pub proof fn runs_keep_to_schedule(
  was: Entries,
  now: Calendar,
  pool: [Puzzle],
  rules: Rules,
  first: Day,
  end: Int,
  from: Day,
  last: Day,
) {
  require SpecMap.of(now.entries) == scheduled(SpecMap.of(was), pool, rules, first, end)
  require first <= from <= end, from <= last
  claim SpecMap.of(extended(now, pool, rules, from, last).entries)
    == scheduled(SpecMap.of(was), pool, rules, first, max(end, last + 1))

  schedule_resumes(
    SpecMap.of(was),
    SpecMap.of(now.entries),
    pool,
    rules,
    first,
    end,
    from,
    last + 1,
  )
}

// A forecast goes over the days of its own run again, and still gives each day what later runs do.
pub proof fn forecast_is_on_schedule(
  was: Schedule,
  now: Schedule,
  pool: [Puzzle],
  rules: Rules,
  first: Day,
  end: Int,
  later_end: Int,
  day: Day,
) {
  require now == scheduled(was, pool, rules, first, end), first <= end, first <= day < later_end
  claim scheduled(now, pool, rules, first, day + 1).get(day)
    == scheduled(was, pool, rules, first, later_end).get(day)

  schedule_resumes(was, now, pool, rules, first, end, first, day + 1)
  later_days_leave_day_alone(was, pool, rules, first, max(end, day + 1), day)

  // Both sides come down to the schedule that ends with `day`.
  later_days_leave_day_alone(was, pool, rules, first, later_end, day)
}
