// A puzzle, as a designer hands it in.
import ./board { BadBoard, Board }

// The weekly pattern says which difficulties there are, so any lower-case word can be one.
pub type Difficulty = Text
  where not it.is_empty() and it.bytes.all(c => c is 'a'..='z' | '0'..='9' | '-' | '_'),
    "must be one word, in lower case"

// `name` is that of the file that it came from.
pub data Puzzle { name: Text, difficulty: Difficulty, board: Board } where board.is_printable()

pub type BadPuzzle = not_text | no_difficulty | bad_board(BadBoard)

BadPuzzle is Shown {
  fn text(self) -> LogLine {
    match self {
      :not_text => "it isn't UTF-8 text"
      :no_difficulty => "it has to begin with a line such as \"difficulty: easy\""
      :bad_board(problem) => problem.text()
    }
  }
}

// Reads a line such as "difficulty: easy", and then the board's rows. Blank lines, and spaces
// around a line, don't count.
pub fn Puzzle.parse(name: Str, contents: [u8]) -> Puzzle {
  text = contents.utf8() else fail BadPuzzle.not_text
  lines = text.trim_prefix("\u{feff}")
    .lines()
    .map(line => copy line.trim())
    .filter(line => not line.is_empty())
  difficulty = parse_difficulty(lines.first() else "") else fail BadPuzzle.no_difficulty
  board = Board.from_rows(lines[1..]) catch e { fail BadPuzzle.bad_board(e) }
  Puzzle { name, difficulty, board }
}

fn parse_difficulty(line: Str) -> Difficulty? {
  lowered = line.lower_ascii()
  Difficulty.of(copy (try lowered.strip_prefix("difficulty:")).trim())
}
