// A rectangle of colored cells, and the eight ways to rotate and mirror it.
part proofs/board

// The cells go row by row. Each holds the character that stands for its color.
pub data Board { width: Size, height: Size, cells: List<u8> }
  where width > 0 and height > 0 and cells.size == width * height

// Any rotation or reflection is some of these three moves. The flips come first.
pub table Turn        | flips_rows: Bool | flips_columns: Bool | transposes: Bool {
  unchanged           | false            | false               | false
  mirror_left_right   | false            | true                | false
  mirror_top_bottom   | true             | false               | false
  half_turn           | true             | true                | false
  mirror_diagonal     | false            | false               | true
  quarter_left        | false            | true                | true
  quarter_right       | true             | false               | true
  mirror_antidiagonal | true             | true                | true
}

// Returns the index that a cell had on a board of this size, given its index after the turn.
pub fn Turn.source(self, width: Size, height: Size, index: Int) -> Int {
  require width > 0, height > 0, 0 <= index < width * height <= Int.max_value()
  claim never panics
  claim 0 <= result < width * height

  row = if @transposes { index % height } else { index / width }
  column = if @transposes { index / height } else { index % width }
  source_row = if @flips_rows { height - 1 - row } else { row }
  source_column = if @flips_columns { width - 1 - column } else { column }
  source_row * width + source_column
}

pub fn Board.turned(self, turn: Turn) -> Board {
  claim never panics
  claim result.width == if turn.transposes { @height } else { @width }
  claim result.height == if turn.transposes { @width } else { @height }
  claim result.cells.size == @cells.size
  claim every index in 0..@cells.size {
    result.cells[index] == @cells[turn.source(@width, @height, index)]
  }

  cells = List.filled_by(@cells.size, index => @cells[turn.source(@width, @height, index)])
  (width, height) = if turn.transposes { (@height, @width) } else { (@width, @height) }
  Board { width, height, cells }
}

// Where a turn takes the cell in this row and column, going by the turn's name and not its moves.
pub spec fn Turn.destination(self, board: Board, row: Int, column: Int) -> (Int, Int) {
  from_bottom = board.height - 1 - row
  from_right = board.width - 1 - column
  match self {
    :unchanged => (row, column)
    :mirror_left_right => (row, from_right)
    :mirror_top_bottom => (from_bottom, column)
    :half_turn => (from_bottom, from_right)
    :mirror_diagonal => (column, row)
    :quarter_left => (from_right, row)
    :quarter_right => (column, from_bottom)
    :mirror_antidiagonal => (from_right, from_bottom)
  }
}

// The eight turns are the rotations and reflections, on a board of any size.
pub proof fn turn_moves_cell_as_named(board: Board, turn: Turn, row: Int, column: Int) {
  require 0 <= row < board.height, 0 <= column < board.width

  spec turned = board.turned(turn)
  spec to = turn.destination(board, row, column)
  claim 0 <= to.0 < turned.height and 0 <= to.1 < turned.width
  claim turned.cells[to.0 * turned.width + to.1] == board.cells[row * board.width + column]
}

// Each cell is an ASCII letter, digit or symbol, so the board can be written as text.
pub fn Board.is_printable(self) -> Bool { @cells.all(cell => cell is '!'..='~') }

// These are the board's rows, from the top.
pub spec fn Board.has_rows(self, rows: [Text]) -> Bool {
  rows.size == @height and every at, row in rows { row == @cells[at * @width..(at + 1) * @width] }
}

pub fn Board.rows(self) -> List<Text> {
  claim if @is_printable() { @has_rows(result) }

  @cells.chunks(@width).map(row => row.utf8_lossy())
}

pub type BadBoard = no_rows | uneven_row(Int) | bad_color(Int)

BadBoard is Shown {
  fn text(self) -> LogLine {
    match self {
      :no_rows => "the board has no cells"
      :uneven_row(row) => "row {row} isn't as long as row 1"
      :bad_color(row) => "row {row} has a cell that isn't an ASCII letter, digit or symbol"
    }
  }
}

pub fn Board.from_rows(rows: [Text]) -> Board {
  claim if succeeds { result.is_printable() and result.has_rows(rows) }
  claim every written: Board {
    if written.is_printable() and written.has_rows(rows) { succeeds and result == written }
  }

  width = rows.first()?.size else 0
  if width == 0 { fail BadBoard.no_rows }

  var cells = List<u8>()
  for index, row in rows {
    invariant cells.size == index * width and cells.all(cell => cell is '!'..='~')

    if not row.bytes.all(cell => cell is '!'..='~') { fail BadBoard.bad_color(index + 1) }
    if row.size != width { fail BadBoard.uneven_row(index + 1) }
    cells.extend(row)
  }

  board = Board { width, height: rows.size, cells }
  prove every other: Board {
    if other.has_rows(rows) { board == other }
  } by {
    rows_settle_board(board, other, rows)
  }

  board
}
