// What a command promises of the calendar that it saves, in terms of what it was asked to do.
part proofs/promises

import tzdata
import ./amendment { Amended, Amendment, keeps_gap }
import ./board { Board }
import ./calendar {
  Calendar, Day, Entries, Entry, Spacing, clashes, has_name, clashes_are_mutual, is_blocked,
  is_withdrawn,
}
import ./extension { Outcome }
import ./likeness { is_near, nearness_is_mutual }
import ./planner { adds_no_clash, keeps_entries }
import ./puzzle { Puzzle }
import ./request { Request }
import ./schedule { forecast_is_on_schedule, scheduled }
import ./screening { has_name_clash }
import ./settings { SpacingOptions }
import ./standard_form { is_repeat, same_form_means_repeat }

// The rules of any calendar.

// No two dates have the same board, whichever of them is turned and recolored.
spec fn has_no_repeats(entries: Entries) -> Bool {
  every day, puzzle in entries {
    every other_day, other in entries {
      day == other_day or not is_repeat(puzzle.board, other.board)
    }
  }
}

// No file has two dates, even with different boards.
spec fn has_each_name_once(entries: Entries) -> Bool {
  every day, puzzle in entries {
    every other_day, other in entries { day == other_day or puzzle.name != other.name }
  }
}

// Any two near boards are at least the gap apart, whichever of them is turned and recolored.
spec fn keeps_near_boards_apart(entries: Entries, spacing: Spacing) -> Bool {
  every day, puzzle in entries {
    every other_day, other in entries {
      if day != other_day and is_near(puzzle.board, other.board, spacing.near_cells) {
        (day - other_day).abs() >= spacing.gap_days
      }
    }
  }
}

// The spacing that the calendar's owner expects of it.
spec fn own_spacing(calendar: Calendar) -> Spacing {
  Spacing {
    near_cells: calendar.settings.spacing.near_cells else 3,
    gap_days: calendar.settings.spacing.gap_days else 90,
  }
}

// At that moment, the day has begun in the calendar's time zone.
spec fn has_begun(day: Day, calendar: Calendar, now: Moment) -> Bool {
  calendar.settings.time_zone is some(name)
    and tzdata.load(name) is some(players)
    and day <= players.to_local(now).date.day_number()
}

// Players keep each date that has begun for them, even an empty one. That goes for a zone that the
// command saves, as for one that it found.
pub spec fn keeps_begun_dates(before: Calendar, after: Calendar, now: Moment) -> Bool {
  every day: Day {
    if has_begun(day, before, now) or has_begun(day, after, now) {
      after.entries.get(day) == before.entries.get(day)
    }
  }
}

// What `extend` promises.

// Entries are kept, and each date that was asked for gets a puzzle that fits, if there is one. A
// file never fits if an entry had its name, or if its board was withdrawn.
pub spec fn is_as_requested(
  before: Calendar,
  after: Calendar,
  puzzles: [Puzzle],
  request: Request,
  today: Day,
) -> Bool {
  (was, now) = (before.entries, after.entries)
  spacing = before.settings.spacing_for(request.spacing)
  keeps_entries(was, now)
    and request.leaves(before.settings, after.settings)
    and after.withdrawn == before.withdrawn
    and adds_no_clash(was, now, spacing)
    and (every day, puzzle in now {
      was.has(day)
        or (day > today
          and request.covers(day, today)
          and puzzles.has(puzzle)
          and not has_name(was, puzzle.name)
          and not is_withdrawn(puzzle.board, before.withdrawn)
          and puzzle.difficulty == request.difficulty_on(day))
    })
    and every day: Day {
      if request.covers(day, today) and not now.has(day) {
        every puzzle in puzzles {
          puzzle.difficulty != request.difficulty_on(day)
            or has_name(was, puzzle.name)
            or is_withdrawn(puzzle.board, before.withdrawn)
            or is_blocked(now, day, puzzle.board, spacing)
        }
      }
    }
}

// Of the puzzles that fit a date, it gets the first, as if the withdrawn files and those with a
// name clash weren't there. That's what a forecast counts on.
pub spec fn is_on_schedule(
  outcome: Outcome,
  puzzles: [Puzzle],
  request: Request,
  today: Day,
) -> Bool {
  Outcome { pool, before, after, span, rules } = outcome
  pool.is_right(puzzles, before)
    and rules.spacing == before.settings.spacing_for(request.spacing)
    and span.first <= span.last
    and (every day: Day {
      rules.difficulty_on(day) == request.difficulty_on(day)
        and (span.first <= day <= span.last) == request.covers(day, today)
    })
    and SpecMap.of(after.entries)
      == scheduled(SpecMap.of(before.entries), pool.candidates, rules, span.first, span.last + 1)
}

// What players must never see. A calendar starts empty, so each run carries these to the next.
pub proof fn players_are_not_harmed(
  before: Calendar,
  after: Calendar,
  puzzles: [Puzzle],
  request: Request,
  today: Day,
  spacing: Spacing,
) {
  spec was = before.entries
  spec now = after.entries
  spec used = before.settings.spacing_for(request.spacing)

  require is_as_requested(before, after, puzzles, request, today)

  claim every day: Day { day > today or now.get(day) == was.get(day) }
  claim if has_no_repeats(was) { has_no_repeats(now) }
  claim if used.near_cells >= spacing.near_cells
      and used.gap_days >= spacing.gap_days
      and keeps_near_boards_apart(was, spacing) {
    keeps_near_boards_apart(now, spacing)
  }
}

// Players never get two versions of one file, as long as no two files in a pool share a name.
pub proof fn no_file_is_published_twice(
  before: Calendar,
  after: Calendar,
  puzzles: [Puzzle],
  request: Request,
  today: Day,
) {
  spec was = before.entries
  spec now = after.entries

  require is_as_requested(before, after, puzzles, request, today)
  require has_each_name_once(was), puzzles.all_distinct(puzzle => puzzle.name)

  claim has_each_name_once(now)

  // One run can't give a file two dates, since its board repeats itself.
  boards_repeat_themselves(puzzles)
}

// A run that's given no spacing keeps to the calendar's, and leaves it for the next command.
pub proof fn plain_run_keeps_spacing(
  before: Calendar,
  after: Calendar,
  puzzles: [Puzzle],
  request: Request,
  today: Day,
) {
  require is_as_requested(before, after, puzzles, request, today)
  require request.spacing == SpacingOptions {}

  claim own_spacing(after) == own_spacing(before)
  claim adds_no_clash(before.entries, after.entries, own_spacing(before))
}

// A run never gives a file a name clash or withdraws it, or the reverse. So later runs with the
// same pool have the same candidates, as a forecast supposes.
pub proof fn later_runs_have_same_candidates(
  before: Calendar,
  after: Calendar,
  puzzles: [Puzzle],
  request: Request,
  today: Day,
) {
  spec was = before.entries
  spec now = after.entries

  require is_as_requested(before, after, puzzles, request, today)
  require puzzles.all_distinct(puzzle => puzzle.name)

  claim puzzles.filter(file => not has_name_clash(file, now))
    == puzzles.filter(file => not has_name_clash(file, was))
  claim after.withdrawn == before.withdrawn

  run_keeps_name_clashes(before, after, puzzles, request, today)
}

// `later` is the calendar once this run and further ones, with the same pool and options, have
// reached `end`, as `runs_keep_to_schedule` gives it. Each day of a difficulty has a puzzle until
// the day that this run forecast, and that day has none.
pub proof fn runs_out_as_forecast(
  outcome: Outcome,
  puzzles: [Puzzle],
  request: Request,
  today: Day,
  later: Entries,
  end: Int,
  day: Day,
) {
  spec was = SpecMap.of(outcome.before.entries)
  spec now = SpecMap.of(outcome.after.entries)
  spec pool = outcome.pool.candidates
  spec rules = outcome.rules
  spec first = outcome.span.first

  require is_on_schedule(outcome, puzzles, request, today)
  require SpecMap.of(later) == scheduled(was, pool, rules, first, end)
  require first <= day < end

  claim every supply in outcome.supplies() {
    if supply.difficulty == request.difficulty_on(day) {
      if supply.shortage is some(shortage) and day >= shortage.day {
        day > shortage.day or not later.has(day)
      } else {
        later.has(day)
      }
    }
  }

  forecast_is_on_schedule(was, now, pool, rules, first, outcome.span.last + 1, end, day)
}

// What `withdraw`, `place` and `swap` promise, given `Amended.is_right`.

// Like a run, an amendment leaves shipped dates alone and keeps the rules of a calendar, so any mix
// of commands does.
pub proof fn amendments_harm_no_player(
  amended: Amended,
  amendment: Amendment,
  today: Day,
  spacing: Spacing,
) {
  spec was = amended.before.entries
  spec now = amended.after.entries
  spec saved = amended.before.settings

  require amended.is_right(amendment, today)

  claim every day: Day { day > today or now.get(day) == was.get(day) }
  claim if has_no_repeats(was) { has_no_repeats(now) }
  claim if has_each_name_once(was) { has_each_name_once(now) }
  claim if keeps_near_boards_apart(was, spacing) {
    keeps_near_boards_apart(now, spacing)
      or (amendment is :place(_, _, given) | :swap(_, _, given)
        and (saved.spacing_for(given).near_cells < spacing.near_cells
          or saved.spacing_for(given).gap_days < spacing.gap_days))
  }

  if amendment is :place(day, puzzle, options) {
    place_harms_no_player(was, now, day, puzzle, saved.spacing_for(options), spacing)
  }

  if amendment is :swap(one, another, options) {
    swap_harms_no_player(was, now, one, another, saved.spacing_for(options), spacing)
  }
}

// A `place` or `swap` that's given no spacing keeps to the calendar's. No amendment changes a
// setting, whatever it's given.
pub proof fn plain_amendment_keeps_spacing(amended: Amended, amendment: Amendment, today: Day) {
  spec spacing = own_spacing(amended.before)

  require amended.is_right(amendment, today)

  claim amended.after.settings == amended.before.settings
  claim if amendment is :place(_, _, given) | :swap(_, _, given)
      and given == SpacingOptions {}
      and keeps_near_boards_apart(amended.before.entries, spacing) {
    keeps_near_boards_apart(amended.after.entries, spacing)
  }

  amendments_harm_no_player(amended, amendment, today, spacing)
}

// Once a board is withdrawn, it stays so in every disguise until it's placed, and `extend` gives no
// date to a withdrawn board.
pub proof fn withdrawn_board_stays_withdrawn(
  amended: Amended,
  amendment: Amendment,
  today: Day,
  board: Board,
) {
  require amended.is_right(amendment, today)
  claim if amendment is :withdraw(day) and is_repeat(board, amended.before.entries[day].board) {
    is_withdrawn(board, amended.after.withdrawn)
  }

  claim if is_withdrawn(board, amended.before.withdrawn) {
    is_withdrawn(board, amended.after.withdrawn)
      or (amendment is :place(_, puzzle, _) and is_repeat(puzzle.board, board))
  }

  if amendment is :place(_, puzzle, _) { same_form_means_repeat(puzzle.board, board) }
}

// A swap changes no date but its two, and each puzzle is on as many dates as it was.
pub proof fn swap_keeps_every_puzzle(
  amended: Amended,
  one: Day,
  another: Day,
  given: SpacingOptions,
  today: Day,
  puzzle: Puzzle,
) {
  spec was = amended.before.entries
  spec now = amended.after.entries

  require amended.is_right(:swap(one, another, given), today)

  claim every day: Day { day == one or day == another or now.get(day) == was.get(day) }
  claim [one, another].count(day => now.get(day) == puzzle)
    == [one, another].count(day => was.get(day) == puzzle)
  claim amended.after.withdrawn == amended.before.withdrawn
}

// The day whose entry a swap puts on this one.
spec fn origin(day: Day, one: Day, another: Day) -> Day {
  if day == one { another } else if day == another { one } else { day }
}

// An entry that isn't on its date afterward is among those that the report is made from.
pub proof fn no_entry_goes_unlisted(amended: Amended, amendment: Amendment, today: Day) {
  require amended.is_right(amendment, today)
  claim every day, puzzle in amended.before.entries {
    amended.after.entries.get(day) == puzzle
      or amended.effects.has(:withdrew(Entry { day, puzzle }))
      or amended.effects.has(:removed(Entry { day, puzzle }))
      or (amendment is :swap(one, another, _)
        and amended.effects.has(:moved(Entry { day: origin(day, one, another), puzzle }, day)))
  }
}
