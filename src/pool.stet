// The designers' files: their folder of candidates, or a puzzle by itself.
import io
import ./puzzle { BadPuzzle, Puzzle }

pub data Rejected { name: Text, reason: Text }

// Both lists are in order of name.
pub data Pool { puzzles: List<Puzzle> = [], rejected: List<Rejected> = [] }

// The name is that of a folder, a pipe, a bad link or a file that this user may not read.
fn is_unusable_name(failure: io.Error) -> Bool {
  failure.reason is :is_folder | :not_file | :missing | :invalid | :link | :not_folder | :denied
}

fn has_puzzle_ending(name: Str) -> Bool { name.lower_ascii().ends_with(".txt") }

// Reads every file whose name ends in .txt, apart from hidden ones. One designer's mistake doesn't
// hold up the calendar. But a failing disk does, since a date can't be given out again.
pub fn read_pool(folder: Path) -> Pool fails io.Error {
  var pool = Pool {}
  for name in io.list_names(folder) {
    if name.starts_with(".") or not has_puzzle_ending(name) { continue }
    puzzle = Puzzle.parse(name, io.read("{folder}/{name}")) catch e {
      reason = match e {
        io.Error(failure) if is_unusable_name(failure) => "{failure.reason}"
        io.Error(failure) => fail failure
        BadPuzzle(problem) => "{problem}"
      }

      pool.rejected.push(Rejected { name, reason })
      continue
    }

    pool.puzzles.push(puzzle)
  }

  pool
}

// Reads a puzzle that needn't be in the pool. Its name is the file's, without folders.
pub fn read_puzzle(path: Path) -> Puzzle fails io.Error | BadPuzzle {
  claim if succeeds { has_puzzle_ending(result.name) }

  whole = path.display()
  (first, last) = whole.cut_last('/')
  name = last else first
  if not has_puzzle_ending(name) { fail BadPuzzle.wrong_ending }
  Puzzle.parse(name, io.read(path))
}
