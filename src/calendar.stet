// The puzzles that have a date, and the rules on which board may join them.
import time
import ./board { Board }
import ./likeness { FewCells, Probe, is_near, nearness_is_mutual }
import ./puzzle { Puzzle }
import ./settings { Settings }
import ./standard_form as forms { Form, form_finds_repeats, is_repeat, standard_form }

pub type Day = time.DayNumber
pub type Entries = Map<Day, Puzzle>
pub data Entry { day: Day, puzzle: Puzzle }

// Up to ten years. Each day of it is looked up for each candidate.
pub type GapDays = Int where 1 <= it <= 3660

// Boards that differ in at most `near_cells` cells are at least `gap_days` days apart.
pub data Spacing { near_cells: FewCells, gap_days: GapDays }

// This board on this day would break a rule, given that one on that day.
pub spec fn clashes(
  day: Int,
  board: Board,
  other_day: Int,
  other: Board,
  spacing: Spacing,
) -> Bool {
  is_repeat(board, other)
    or ((day - other_day).abs() < spacing.gap_days and is_near(board, other, spacing.near_cells))
}

// So a new board only has to be tested against the others, and not they against it.
pub proof fn clashes_are_mutual(day: Int, a: Board, other_day: Int, b: Board, spacing: Spacing) {
  claim clashes(day, a, other_day, b, spacing) == clashes(other_day, b, day, a, spacing)

  forms.same_form_means_repeat(a, b)
  forms.same_form_means_repeat(b, a)  // either way round, it's the same two forms that are equal
  nearness_is_mutual(a, b, spacing.near_cells)
}

pub spec fn is_blocked(entries: Entries, day: Int, board: Board, spacing: Spacing) -> Bool {
  any other_day, other in entries { clashes(day, board, other_day, other.board, spacing) }
}

// A file of this name has been given a date.
pub spec fn has_name(entries: Entries, name: Str) -> Bool {
  any _, puzzle in entries { puzzle.name == name }
}

// The board was withdrawn, in some turn and some colors.
pub spec fn is_withdrawn(board: Board, withdrawn: [Entry]) -> Bool {
  any entry in withdrawn { is_repeat(board, entry.puzzle.board) }
}

// A calendar that was imported may already have repeats, so nothing here rules them out. It's new
// entries that are tested. `withdrawn` is in the order of withdrawal, and can have a day twice.
pub type Calendar {
  pub settings: Settings = Settings {},
  pub readonly entries: Entries = Map(),
  pub readonly withdrawn: List<Entry> = [],
  days_by_form: Map<Form, Day> = Map(),
  withdrawn_forms: Set<Form> = Set(),
}
  claim every _, puzzle in @entries { @days_by_form.has(standard_form(puzzle.board)) }
  claim every form, day in @days_by_form {
    @entries.get(day) is some(puzzle) and standard_form(puzzle.board) == form
  }
  claim every entry in @withdrawn { @withdrawn_forms.has(standard_form(entry.puzzle.board)) }
  claim every form in @withdrawn_forms {
    any entry in @withdrawn { standard_form(entry.puzzle.board) == form }
  }

pub fn Calendar.new() -> Calendar { Calendar {} }

// This is the only way to give a day a puzzle.
pub fn Calendar.add(edit self, day: Day, take puzzle: Puzzle) {
  require not @entries.has(day)
  claim @entries.get(day) == old puzzle
  claim every other: Day {
    other == day or @entries.get(other) == (old @entries).get(other)
  }

  claim identical(SpecMap.of(@entries), SpecMap.of(old @entries).with_entry(day, old puzzle))
  claim @withdrawn == old @withdrawn and @settings == old @settings

  @days_by_form[standard_form(puzzle.board)] = day
  @entries[day] = puzzle
}

// Returns the calendar with these days open. It's built afresh, since a board that leaves one day
// may still have another.
pub fn Calendar.without(self, days: Set<Day>) -> Calendar {
  claim every day: Day {
    result.entries.get(day) == if days.has(day) { none } else { @entries.get(day) }
  }

  claim result.withdrawn == @withdrawn and result.settings == @settings

  var rest = Calendar {
    settings: @settings,
    withdrawn: @withdrawn,
    withdrawn_forms: @withdrawn_forms,
  }

  for day, puzzle in @entries {
    if not days.has(day) { rest.add(day, puzzle) }
  }

  rest
}

pub fn Calendar.add_withdrawn(edit self, take entry: Entry) {
  claim @withdrawn == old @withdrawn + [old entry] and identical(@entries, old @entries)
  claim @settings == old @settings

  @withdrawn_forms.add(standard_form(entry.puzzle.board))
  @withdrawn.push(entry)
}

// Takes every entry that this board repeats off the withdrawn list.
pub fn Calendar.reinstate(edit self, board: Board) {
  claim @withdrawn == (old @withdrawn).filter(entry => not is_repeat(board, entry.puzzle.board))
  claim identical(@entries, old @entries) and @settings == old @settings

  proof form_finds_repeats(board)
  form = standard_form(board)
  @withdrawn.retain(entry => standard_form(entry.puzzle.board) != form)
  @withdrawn_forms.swap_remove(form)
}

pub fn Calendar.has_withdrawn(self, board: Board) -> Bool {
  claim result == is_withdrawn(board, @withdrawn)

  proof form_finds_repeats(board)

  // Many calendars have nothing withdrawn, and a standard form is slow to work out.
  not @withdrawn.is_empty() and @withdrawn_forms.has(standard_form(board))
}

// Returns a day that has this board, in any turn and any colors.
pub fn Calendar.day_of(self, board: Board) -> Day? {
  claim if result is some(day) {
    @entries.get(day) is some(puzzle) and is_repeat(board, puzzle.board)
  } else {
    every _, puzzle in @entries { not is_repeat(board, puzzle.board) }
  }

  proof form_finds_repeats(board)
  @days_by_form.get(standard_form(board))
}

// Returns the latest day that's too close to `day`, on either side, and has a board near this one.
pub fn Calendar.near_day(self, day: Day, board: Board, spacing: Spacing) -> Day? {
  claim if result is some(found) {
    (day - found).abs() < spacing.gap_days
      and @entries.get(found) is some(puzzle)
      and is_near(board, puzzle.board, spacing.near_cells)
  } else {
    every other_day, puzzle in @entries {
      (day - other_day).abs() >= spacing.gap_days
        or not is_near(board, puzzle.board, spacing.near_cells)
    }
  }

  probe = Probe.new(board)
  for number in reverse day - spacing.gap_days + 1..day + spacing.gap_days {
    invariant every other_day, puzzle in @entries {
      not (number <= other_day < day + spacing.gap_days)
        or not is_near(board, puzzle.board, spacing.near_cells)
    }

    other_day = Day.of(number) else continue
    other = @entries.get(other_day) else continue
    if probe.is_near(other.board, spacing.near_cells) { return other_day }
  }

  none
}
