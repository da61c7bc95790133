// A puzzle, as a designer hands it in.
import ./board { BadBoard, Board }

// The weekly pattern says which difficulties there are, so any word of these letters can be one.
pub type Difficulty = Text
  where not it.is_empty() and it.bytes.all(c => c is 'a'..='z' | '0'..='9' | '-' | '_'),
    "must be one word, with only the letters a to z, digits, - and _"

pub const letters_limit = "a difficulty can have only the letters a to z, digits, - and _"

// `name` is that of the file that it came from.
pub data Puzzle { name: Text, difficulty: Difficulty, board: Board } where board.is_printable()

pub type BadPuzzle =
  | wrong_ending
  | not_text
  | no_difficulty
  | bad_letters
  | after_blank_line(Int)
  | uneven_indent(Int)
  | bad_board(BadBoard)

BadPuzzle is Shown {
  fn text(self) -> LogLine {
    match self {
      :wrong_ending => "a puzzle's name has to end in .txt"
      :not_text => "it isn't UTF-8 text"
      :no_difficulty => "it has to begin with a line such as \"difficulty: easy\""
      :bad_letters => letters_limit
      :after_blank_line(row) => "row {row} follows a blank line"
      :uneven_indent(row) => "row {row} isn't indented like row 1"
      :bad_board(problem) => problem.text()
    }
  }
}

// Reads a line such as "difficulty: easy", and then the board's rows.
pub fn Puzzle.parse(name: Str, contents: [u8]) -> Puzzle {
  text = contents.utf8() else fail BadPuzzle.not_text
  lines = text.trim_prefix("\u{feff}").lines()
  heading = lines.find_where(line => not line.trim().is_empty()) else fail BadPuzzle.no_difficulty
  word = difficulty_word(lines[heading].trim()) else fail BadPuzzle.no_difficulty
  rows = parse_rows(lines[heading + 1..])
  board = Board.from_rows(rows) catch e { fail BadPuzzle.bad_board(e) }
  difficulty = Difficulty.of(word) else fail BadPuzzle.bad_letters
  Puzzle { name, difficulty, board }
}

// Drops the space around the board. Space that parts or shifts its rows is refused, since dropping
// that would make another picture.
fn parse_rows(lines: [Str]) -> List<Text> {
  var rows = List<Text>(), first_indent = List<u8>(), has_ended = false
  for line in lines {
    row = line.trim()
    if row.is_empty() {
      has_ended = not rows.is_empty()
      continue
    }

    if has_ended { fail BadPuzzle.after_blank_line(rows.size + 1) }
    if rows.is_empty() { first_indent = indent_of(line) }
    if indent_of(line) != first_indent { fail BadPuzzle.uneven_indent(rows.size + 1) }
    rows.push(row)
  }

  rows
}

// The spaces and tabs before the row. A stray carriage return or form feed doesn't shift it.
fn indent_of(line: Str) -> List<u8> {
  line.bytes[..line.size - line.trim_start().size].filter(c => c is ' ' | '\t')
}

fn difficulty_word(line: Str) -> Text? {
  lowered = line.lower_ascii()
  word = (try lowered.strip_prefix("difficulty:")).trim()
  if word.is_empty() { none } else { word }
}
