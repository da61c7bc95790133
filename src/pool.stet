// The designers' folder of candidates.
import io
import ./puzzle { BadPuzzle, Puzzle }

pub data Rejected { name: Text, reason: Text }

// Both lists are in order of name.
pub data Pool { puzzles: List<Puzzle> = [], rejected: List<Rejected> = [] }

// Reads every file whose name ends in .txt. One designer's mistake doesn't hold up the calendar,
// so only a folder that can't be listed is a failure. Hidden files belong to editors and the like.
pub fn read_pool(folder: Path) -> Pool fails io.Error {
  var pool = Pool {}
  for name in io.list_names(folder) {
    if name.starts_with(".") or not name.lower_ascii().ends_with(".txt") { continue }
    puzzle = Puzzle.parse(name, io.read("{folder}/{name}")) catch e {
      reason = match e {
        io.Error(failure) => "{failure.reason}"
        BadPuzzle(problem) => "{problem}"
      }

      pool.rejected.push(Rejected { name, reason })
      continue
    }

    pool.puzzles.push(puzzle)
  }

  pool
}
