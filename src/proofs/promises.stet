// Why each command keeps the rules of a calendar: an entry that's new on its date was judged
// against all the others, and it doesn't matter which of two boards is judged against the other.
part of promises

proof fn boards_repeat_themselves(puzzles: [Puzzle]) {
  claim every puzzle in puzzles { is_repeat(puzzle.board, puzzle.board) } by {
    same_form_means_repeat(puzzle.board, puzzle.board)
  }
}

proof fn run_keeps_name_clashes(
  before: Calendar,
  after: Calendar,
  puzzles: [Puzzle],
  request: Request,
  today: Day,
) {
  require is_as_requested(before, after, puzzles, request, today)
  require puzzles.all_distinct(puzzle => puzzle.name)

  claim every file in puzzles {
    has_name_clash(file, after.entries) == has_name_clash(file, before.entries)
  }

  boards_repeat_themselves(puzzles)
}

proof fn place_harms_no_player(
  was: Entries,
  now: Entries,
  day: Day,
  puzzle: Puzzle,
  given: Spacing,
  spacing: Spacing,
) {
  require now.get(day) == puzzle
  require every other_day, other in now {
    other_day == day
      or (was.get(other_day) == other
        and other.name != puzzle.name
        and not clashes(day, puzzle.board, other_day, other.board, given))
  }

  claim if has_no_repeats(was) { has_no_repeats(now) }
  claim if has_each_name_once(was) { has_each_name_once(now) }
  claim if given.near_cells >= spacing.near_cells
      and given.gap_days >= spacing.gap_days
      and keeps_near_boards_apart(was, spacing) {
    keeps_near_boards_apart(now, spacing)
  }

  prove every other_day, other in now {
    other_day == day or not clashes(other_day, other.board, day, puzzle.board, given)
  } by {
    clashes_are_mutual(day, puzzle.board, other_day, other.board, given)
  }

  prove every other_day, other in now {
    if other_day != day
        and given.near_cells >= spacing.near_cells
        and given.gap_days >= spacing.gap_days
        and (is_near(puzzle.board, other.board, spacing.near_cells)
          or is_near(other.board, puzzle.board, spacing.near_cells)) {
      (day - other_day).abs() >= spacing.gap_days
    }
  }
}

proof fn swap_harms_no_player(
  was: Entries,
  now: Entries,
  one: Day,
  another: Day,
  given: Spacing,
  spacing: Spacing,
) {
  require every day: Day { now.get(day) == was.get(origin(day, one, another)) }
  require keeps_gap(was, one, another, given), keeps_gap(was, another, one, given)

  claim if has_no_repeats(was) { has_no_repeats(now) }
  claim if has_each_name_once(was) { has_each_name_once(now) }
  claim if given.near_cells >= spacing.near_cells
      and given.gap_days >= spacing.gap_days
      and keeps_near_boards_apart(was, spacing) {
    keeps_near_boards_apart(now, spacing)
  }

  prove every day, puzzle in now { was.get(origin(day, one, another)) == puzzle }
  prove every _, puzzle in now {
    every _, other in now {
      if given.near_cells >= spacing.near_cells
          and is_near(puzzle.board, other.board, spacing.near_cells) {
        is_near(puzzle.board, other.board, given.near_cells)
          and is_near(other.board, puzzle.board, given.near_cells)
      }
    }
  } by {
    nearness_is_mutual(puzzle.board, other.board, given.near_cells)
  }
}
