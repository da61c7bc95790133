// A slow and obvious way to compare boards and fill dates. It calls none of the code's functions.
import ./board { Board }
import ./calendar { Day, Entries, Entry }
import ./puzzle { Puzzle }
import ./samples { Case, monday }

type Grid = List<List<u8>>

fn rotated(grid: Grid) -> Grid {
  List.filled_by(grid[0].size, column => grid.reversed().map(row => row[column]))
}

// Every way to swap the four colors of a Sketch.
fn palettes() -> List<List<u8>> {
  colors = "abcd".bytes
  var all = List<List<u8>>()
  for a in colors {
    for b in colors {
      for c in colors {
        for d in colors {
          if Set.of([a, b, c, d]).size == 4 { all.push([a, b, c, d]) }
        }
      }
    }
  }

  all
}

const all_palettes: List<List<u8>> = palettes()

// Returns the fewest cells that differ under any rotation, reflection and swap of the colors a to
// d, or none if the boards never have the same shape.
pub fn distance(a: Board, b: Board) -> Int? {
  var grid: Grid = a.cells.chunks(a.width).map(row => copy row)
  var counts = List<Int>()
  for _ in 0..4 {
    grid = rotated(grid)
    if grid.size != b.height or grid[0].size != b.width { continue }
    for cells in [grid.flat_map(row => row), grid.flat_map(row => row.reversed())] {
      for palette in all_palettes {
        var count = 0
        for at, color in cells {
          if palette[color - 'a'] != b.cells[at] { count += 1 }
        }

        counts.push(count)
      }
    }
  }

  counts.min()
}

// Returns the latest day that has the file's name, unless one of those days has its board too.
pub fn changed_since(entries: Entries, file: Puzzle) -> Day? {
  days = entries.keys().filter(day => entries[day].name == file.name)
  if days.any(day => distance(file.board, entries[day].board) == 0) { none } else { days.max() }
}

pub fn is_withdrawn(withdrawn: [Entry], file: Puzzle) -> Bool {
  withdrawn.any(entry => distance(file.board, entry.puzzle.board) == 0)
}

// Returns the entries once each open day from `first` to `last` has the first puzzle that fits it.
pub fn filled(was: Entries, pool: [Puzzle], case: Case, first: Day, last: Day) -> Entries {
  var entries = copy was
  for day in first..=last {
    if entries.has(day) { continue }
    chosen = pool.first_where(candidate => {
      candidate.difficulty == case.week[(day - monday).floor_mod(7)].name
        and entries.all((other_day, other) => {
          cells = distance(candidate.board, other.board) else return true
          cells > 0 and (cells > case.near_cells or (day - other_day).abs() >= case.gap_days)
        })
    })

    if chosen is some(found) { entries[day] = found }
  }

  entries
}
