// Fills a calendar's open dates from the pool, a day at a time.
import time
import ./calendar { Calendar, Day, Entries, Spacing, clashes, clashes_are_mutual, is_blocked }
import ./puzzle { Difficulty, Puzzle }
import ./schedule { choice, scheduled, with_day_filled }

// A difficulty for each day of the week, from Monday.
pub type Pattern = List<Difficulty> where it.size == 7, "must name seven difficulties"

pub data Rules { pattern: Pattern, spacing: Spacing }

pub fn Rules.difficulty_on(self, day: Day) -> Str {
  // Day 0 was a Thursday.
  claim result == @pattern[(day + 3).floor_mod(7)]

  @pattern[time.Date.from_day_number(day).weekday() - 1]
}

// No puzzle in the pool may go on this day.
pub spec fn has_no_candidate(entries: Entries, day: Day, pool: [Puzzle], rules: Rules) -> Bool {
  every puzzle in pool {
    puzzle.difficulty != rules.difficulty_on(day)
      or is_blocked(entries, day, puzzle.board, rules.spacing)
  }
}

// `retry_on` has a day for each puzzle in the pool, before which it's known to be blocked. Without
// it, a family of near boards would be compared with the calendar again on every day.
pub type Planner {
  pub readonly calendar: Calendar,
  pub readonly pool: List<Puzzle>,
  pub readonly rules: Rules,
  pub readonly next_day: Int,
  retry_on: List<Int>,
}
  claim @retry_on.size == @pool.size
  claim every at, puzzle in @pool {
    every day in @next_day..@retry_on[at] {
      is_blocked(@calendar.entries, day, puzzle.board, @rules.spacing)
    }
  }

pub fn Planner.new(take calendar: Calendar, pool: [Puzzle], rules: Rules, first: Day) -> Planner {
  Planner {
    calendar,
    pool: copy pool,
    rules,
    next_day: first,
    retry_on: List.filled(pool.size, Int(first)),
  }
}

// Returns none if the puzzle may go on this day, and otherwise the next day on which it might.
fn blocked_until(calendar: Calendar, day: Day, puzzle: Puzzle, spacing: Spacing) -> Int? {
  claim (result is not none) == is_blocked(calendar.entries, day, puzzle.board, spacing)
  claim if result is some(end) {
    every later in day..end { is_blocked(calendar.entries, later, puzzle.board, spacing) }
  }

  if calendar.day_of(puzzle.board) is not none { return Int.max_value() }
  near_day = try calendar.near_day(day, puzzle.board, spacing)
  near_day + spacing.gap_days
}

// Returns the place in the pool of the first puzzle that may go on this day.
fn Planner.choose(edit self, day: Day) -> Int? {
  require day == @next_day
  claim identical(self, Planner { ..old self, retry_on: @retry_on })
  claim if result is some(at) {
    0 <= at < @pool.size
      and @pool[at].difficulty == @rules.difficulty_on(day)
      and not is_blocked(@calendar.entries, day, @pool[at].board, @rules.spacing)
  } else {
    has_no_candidate(@calendar.entries, day, @pool, @rules)
  }

  claim result == choice(SpecMap.of(@calendar.entries), day, @pool, @rules)

  difficulty = @rules.difficulty_on(day)
  for at, puzzle in @pool {
    if @retry_on[at] > day or puzzle.difficulty != difficulty { continue }
    @retry_on[at] = blocked_until(@calendar, day, puzzle, @rules.spacing) else return at
  }

  none
}

// Fills the day if it's open and a puzzle qualifies. Days have to come in order.
pub fn Planner.fill(edit self, day: Day) {
  require day == @next_day
  claim @next_day == day + 1 and @pool == old @pool and @rules == old @rules
  claim @calendar.withdrawn == (old @calendar).withdrawn
  claim every other: Day {
    (other == day and not (old @calendar).entries.has(day))
      or @calendar.entries.get(other) == (old @calendar).entries.get(other)
  }

  claim if @calendar.entries.get(day) is some(puzzle) {
    (old @calendar).entries.has(day)
      or (@pool.has(puzzle)
        and puzzle.difficulty == @rules.difficulty_on(day)
        and not is_blocked((old @calendar).entries, day, puzzle.board, @rules.spacing))
  } else {
    has_no_candidate(@calendar.entries, day, @pool, @rules)
  }

  claim identical(
    SpecMap.of(@calendar.entries),
    with_day_filled(SpecMap.of((old @calendar).entries), day, @pool, @rules),
  )

  if not @calendar.entries.has(day) and @choose(day) is some(at) { @calendar.add(day, @pool[at]) }
  @next_day += 1
}

// No entry has been changed, moved or removed.
pub spec fn keeps_entries(was: Entries, now: Entries) -> Bool {
  every day, puzzle in was { now.get(day) == puzzle }
}

// Each new entry is from the pool, on a day that was asked for, with that day's difficulty.
pub spec fn adds_only_as_asked(
  was: Entries,
  now: Entries,
  pool: [Puzzle],
  rules: Rules,
  first: Int,
  last: Int,
) -> Bool {
  every day, puzzle in now {
    was.has(day)
      or (first <= day <= last
        and pool.has(puzzle)
        and puzzle.difficulty == rules.difficulty_on(day))
  }
}

// Two entries clash only if both were there already.
pub spec fn adds_no_clash(was: Entries, now: Entries, spacing: Spacing) -> Bool {
  every day, puzzle in now {
    every other_day, other in now {
      if day != other_day and not (was.has(day) and was.has(other_day)) {
        not clashes(day, puzzle.board, other_day, other.board, spacing)
      }
    }
  }
}

// Returns the calendar with its open days from `first` to `last` filled, where they can be.
pub fn extended(was: Calendar, pool: [Puzzle], rules: Rules, first: Day, last: Day) -> Calendar {
  claim keeps_entries(was.entries, result.entries) and result.withdrawn == was.withdrawn
  claim adds_only_as_asked(was.entries, result.entries, pool, rules, first, last)
  claim adds_no_clash(was.entries, result.entries, rules.spacing)
  claim every day in first..=last {
    result.entries.has(day) or has_no_candidate(result.entries, day, pool, rules)
  }

  claim identical(
    SpecMap.of(result.entries),
    scheduled(SpecMap.of(was.entries), pool, rules, first, last + 1),
  )

  var planner = Planner.new(was, pool, rules, first)
  for day in first..last + 1 {
    invariant planner.next_day == day and planner.pool == pool and planner.rules == rules
    invariant identical(
      SpecMap.of(planner.calendar.entries),
      scheduled(SpecMap.of(was.entries), pool, rules, first, day),
    )
    invariant keeps_entries(was.entries, planner.calendar.entries)
    invariant planner.calendar.withdrawn == was.withdrawn
    invariant adds_only_as_asked(was.entries, planner.calendar.entries, pool, rules, first, day - 1)
    invariant adds_no_clash(was.entries, planner.calendar.entries, rules.spacing)
    invariant every done in first..day {
      planner.calendar.entries.has(done)
        or has_no_candidate(planner.calendar.entries, done, pool, rules)
    }

    planner.fill(day)
    prove every other_day, other in planner.calendar.entries {
      if other_day != day
          and not was.entries.has(day)
          and planner.calendar.entries.get(day) is some(puzzle) {
        not clashes(other_day, other.board, day, puzzle.board, rules.spacing)
      }
    } by {
      if planner.calendar.entries.get(day) is some(added) {
        clashes_are_mutual(day, added.board, other_day, other.board, rules.spacing)
      }
    }
  }

  planner.calendar
}
