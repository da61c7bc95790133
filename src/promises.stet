// What a run promises of the calendar that it saves, in terms of the options that it was given.
import ./calendar { Day, Entries, Spacing, is_blocked }
import ./planner { adds_no_clash, has_no_repeats, keeps_entries, keeps_near_boards_apart }
import ./puzzle { Puzzle }
import ./report { Outcome }
import ./request { Request }
import ./schedule { scheduled }

// Entries are kept, and each date that was asked for gets a puzzle that fits, if there is one.
pub spec fn is_as_requested(
  was: Entries,
  now: Entries,
  puzzles: [Puzzle],
  request: Request,
  today: Day,
) -> Bool {
  keeps_entries(was, now)
    and adds_no_clash(was, now, request.spacing())
    and (every day, puzzle in now {
      was.has(day)
        or (day > today
          and request.covers(day, today)
          and puzzles.has(puzzle)
          and puzzle.difficulty == request.difficulty_on(day))
    })
    and every day: Day {
      if request.covers(day, today) and not now.has(day) {
        every puzzle in puzzles {
          puzzle.difficulty != request.difficulty_on(day)
            or is_blocked(now, day, puzzle.board, request.spacing())
        }
      }
    }
}

// Of the puzzles that fit a date, it gets the first. That's what a forecast counts on.
pub spec fn is_on_schedule(
  outcome: Outcome,
  puzzles: [Puzzle],
  request: Request,
  today: Day,
) -> Bool {
  Outcome { before, after, span, rules } = outcome
  request.rules() returns asked_rules
    and rules == asked_rules
    and request.span(today) returns asked_span
    and span == asked_span
    and SpecMap.of(after.entries)
      == scheduled(SpecMap.of(before.entries), puzzles, rules, span.first, span.last + 1)
}

// What players must never see. A calendar starts empty, so each run carries these to the next.
pub proof fn players_are_not_harmed(
  was: Entries,
  now: Entries,
  puzzles: [Puzzle],
  request: Request,
  today: Day,
  spacing: Spacing,
) {
  require is_as_requested(was, now, puzzles, request, today)
  claim every day: Day { day > today or now.get(day) == was.get(day) }
  claim if has_no_repeats(was) { has_no_repeats(now) }
  claim if request.near_cells >= spacing.near_cells
      and request.gap_days >= spacing.gap_days
      and keeps_near_boards_apart(was, spacing) {
    keeps_near_boards_apart(now, spacing)
  }
}
