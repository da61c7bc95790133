// A slow and obvious way to compare boards, and to fill and amend dates. It calls none of the
// code's functions.
import time
import ./board { Board }
import ./calendar { Day, Entries, Entry, GapDays, Spacing }
import ./likeness { FewCells }
import ./puzzle { Puzzle }
import ./samples { Case, monday }

type Grid = List<List<u8>>

fn rotated(grid: Grid) -> Grid {
  List.filled_by(grid[0].size, column => grid.reversed().map(row => row[column]))
}

// Every way to swap the four colors of a Sketch.
fn palettes() -> List<List<u8>> {
  colors = "abcd".bytes
  var all = List<List<u8>>()
  for a in colors {
    for b in colors {
      for c in colors {
        for d in colors {
          if Set.of([a, b, c, d]).size == 4 { all.push([a, b, c, d]) }
        }
      }
    }
  }

  all
}

const all_palettes: List<List<u8>> = palettes()

// Returns the fewest cells that differ under any rotation, reflection and swap of the colors a to
// d, or none if the boards never have the same shape.
pub fn distance(a: Board, b: Board) -> Int? {
  var grid: Grid = a.cells.chunks(a.width).map(row => copy row)
  var counts = List<Int>()
  for _ in 0..4 {
    grid = rotated(grid)
    if grid.size != b.height or grid[0].size != b.width { continue }
    for cells in [grid.flat_map(row => row), grid.flat_map(row => row.reversed())] {
      for palette in all_palettes {
        var count = 0
        for at, color in cells {
          if palette[color - 'a'] != b.cells[at] { count += 1 }
        }

        counts.push(count)
      }
    }
  }

  counts.min()
}

// Returns the latest day that has the file's name, unless one of those days has its board too.
pub fn latest_day_of_clash(entries: Entries, file: Puzzle) -> Day? {
  days = entries.keys().filter(day => entries[day].name == file.name)
  if days.any(day => distance(file.board, entries[day].board) == 0) { none } else { days.max() }
}

pub fn is_withdrawn(withdrawn: [Entry], file: Puzzle) -> Bool {
  withdrawn.any(entry => distance(file.board, entry.puzzle.board) == 0)
}

// Returns the entries once each open day from `first` to `last` has the first puzzle that fits it.
pub fn filled(
  was: Entries,
  pool: [Puzzle],
  case: Case,
  spacing: Spacing,
  first: Day,
  last: Day,
) -> Entries {
  var entries = copy was
  for day in first..=last {
    if entries.has(day) { continue }
    chosen = pool.first_where(candidate => {
      candidate.difficulty == case.week[(day - monday).floor_mod(7)].name
        and entries.all((other_day, other) => {
          cells = distance(candidate.board, other.board) else return true
          cells > 0 and (cells > spacing.near_cells or (day - other_day).abs() >= spacing.gap_days)
        })
    })

    if chosen is some(found) { entries[day] = found }
  }

  entries
}

// The spacing options of a command, or those that a calendar has saved.
pub data Options { near_cells: FewCells? = none, gap_days: GapDays? = none }

// What the calendar's file holds.
pub data State { entries: Entries, withdrawn: List<Entry>, saved: Options = Options {} }

pub fn State.spacing(self, given: Options) -> Spacing {
  var spacing = Spacing { near_cells: 3, gap_days: 90 }
  for options in [@saved, given] {
    if options.near_cells is some(cells) { spacing.near_cells = cells }
    if options.gap_days is some(days) { spacing.gap_days = days }
  }

  spacing
}

pub fn State.save(edit self, given: Options) {
  if given.near_cells is not none { @saved.near_cells = given.near_cells }
  if given.gap_days is not none { @saved.gap_days = given.gap_days }
}

pub fn State.extend(edit self, days: Int, case: Case, given: Options, today: Day) {
  @save(given)
  candidates = case.pool().filter(file => {
    latest_day_of_clash(@entries, file) is none and not is_withdrawn(@withdrawn, file)
  })

  @entries = filled(@entries, candidates, case, @spacing(given), today + 1, today + days)
}

pub data Refused { message: Text }

fn date(day: Day) -> time.Date { time.Date.from_day_number(day) }

// Returns what `withdraw` prints.
pub fn State.withdraw(edit self, day: Day, today: Day) -> Text {
  if day <= today { fail Refused { message: "{date(day)} has shipped" } }
  puzzle = @entries.swap_remove(day) else fail Refused { message: "{date(day)} has no puzzle" }
  @withdrawn.push(Entry { day, puzzle })
  "{date(day)}: withdrew {puzzle.name}\n"
}

// Returns what `place` prints.
pub fn State.place(edit self, day: Day, file: Puzzle, spacing: Spacing, today: Day) -> Text {
  if day <= today { fail Refused { message: "{date(day)} has shipped" } }

  // Each refusal replaces any of its kind from an earlier day.
  var lines = ""
  var kept: Entries = Map()
  var published: Text? = none
  var repeat: Text? = none
  var near: Text? = none
  for other_day in @entries.keys().sorted() {
    other = @entries[other_day]
    if other_day == day or (other_day > today and other.name == file.name) {
      lines.add("{date(other_day)}: removed {other.name}\n")
      continue
    }

    kept[other_day] = other
    if other_day <= today and other.name == file.name {
      published = "{file.name} was published on {date(other_day)}"
    }

    cells = distance(file.board, other.board) else continue
    if cells == 0 {
      repeat = "{file.name} repeats {other.name}, which has {date(other_day)}"
    }

    if cells <= spacing.near_cells and (day - other_day).abs() < spacing.gap_days {
      near = "{file.name} is near {other.name}, which has {date(other_day)}"
    }
  }

  if (published else repeat else near) is some(message) { fail Refused { message } }
  kept[day] = file
  @entries = kept
  @withdrawn.retain(entry => distance(file.board, entry.puzzle.board) != 0)
  "{lines}{date(day)}: placed {file.name}\n"
}

// Returns what `swap` prints.
pub fn State.swap(edit self, one: Day, another: Day, spacing: Spacing, today: Day) -> Text {
  days = [one, another].sorted()
  for day in days {
    if day <= today { fail Refused { message: "{date(day)} has shipped" } }
  }

  if one == another {
    fail Refused { message: "{date(one)} can't be swapped with itself" }
  }

  if not days.any(day => @entries.has(day)) {
    fail Refused { message: "{date(days[0])} has no puzzle" }
  }

  var lines = ""
  var kept: Entries = Map()
  others = @entries.keys().filter(day => not days.has(day)).sorted()
  for day in others { kept[day] = @entries[day] }
  for (to, from) in [(days[0], days[1]), (days[1], days[0])] {
    moved = @entries.get(from) else continue
    for other_day in others.reversed() {
      other = @entries[other_day]
      cells = distance(moved.board, other.board) else continue
      if cells <= spacing.near_cells and (to - other_day).abs() < spacing.gap_days {
        fail Refused { message: "{moved.name} is near {other.name}, which has {date(other_day)}" }
      }
    }

    kept[to] = moved
    lines.add("{date(to)}: moved {moved.name} from {date(from)}\n")
  }

  @entries = kept
  lines
}
