// A puzzle, as a designer hands it in.
import ./board { Board }

// The weekly pattern says which difficulties there are, so any lower-case word can be one.
pub type Difficulty = Text
  where not it.is_empty() and it.bytes.all(c => c is 'a'..='z' | '0'..='9' | '-' | '_'),
    "must be one word, in lower case"

// `name` is that of the file that it came from.
pub data Puzzle { name: Text, difficulty: Difficulty, board: Board }
