// Boards for the tests of every module.
import ./board { Board }
import ./puzzle { Difficulty, Puzzle }

// Reads rows that have slashes between them, as in "ab/cd".
pub fn board(picture: Str) -> Board {
  Board.from_rows(picture.split('/').map(row => copy row)) catch e { panic("{picture}: {e}") }
}

pub type Side = Int where 1 <= it <= 3
pub type Color = u8 where 'a' <= it <= 'd'

// A generated board. It's small and has few colors, so that two of them are often alike.
pub data Sketch { width: Side, height: Side, colors: [Color; 9] }

pub fn Sketch.board(self) -> Board {
  Board {
    width: @width,
    height: @height,
    cells: List.filled_by(@width * @height, i => u8(@colors[i])),
  }
}

pub fn puzzle(name: Str, difficulty: Difficulty, picture: Str) -> Puzzle {
  Puzzle { name, difficulty, board: board(picture) }
}
