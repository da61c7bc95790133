// How turns add up (two in a row are one of the eight, and each can be undone), and why a board's
// rows say all there is to it.
part of board

spec fn turn_with(flips_rows: Bool, flips_columns: Bool, transposes: Bool) -> Turn {
  claim result.flips_rows == flips_rows
    and result.flips_columns == flips_columns
    and result.transposes == transposes

  match (flips_rows, flips_columns, transposes) {
    (false, false, false) => :unchanged
    (false, true, false) => :mirror_left_right
    (true, false, false) => :mirror_top_bottom
    (true, true, false) => :half_turn
    (false, false, true) => :mirror_diagonal
    (false, true, true) => :quarter_left
    (true, false, true) => :quarter_right
    (true, true, true) => :mirror_antidiagonal
  }
}

// The one turn that does what these two do. After a transpose, rows and columns have changed
// places.
pub spec fn combined(first: Turn, second: Turn) -> Turn {
  turn_with(
    first.flips_rows != if first.transposes { second.flips_columns } else { second.flips_rows },
    first.flips_columns != if first.transposes { second.flips_rows } else { second.flips_columns },
    first.transposes != second.transposes,
  )
}

pub spec fn undoing(turn: Turn) -> Turn {
  match turn {
    :quarter_left => :quarter_right
    :quarter_right => :quarter_left
    else => turn
  }
}

pub proof fn turns_combine(board: Board, first: Turn, second: Turn) {
  claim board.turned(first).turned(second) == board.turned(combined(first, second))

  once = board.turned(first)
  prove every i in 0..board.cells.size {
    first.source(board.width, board.height, second.source(once.width, once.height, i))
      == combined(first, second).source(board.width, board.height, i)
  }
}

pub proof fn turn_is_undone(board: Board, turn: Turn) {
  claim board.turned(turn).turned(undoing(turn)) == board

  turns_combine(board, turn, undoing(turn))
}

pub proof fn source_is_undone(board: Board, turn: Turn, index: Int) {
  require 0 <= index < board.cells.size

  spec turned = board.turned(turn)
  claim undoing(turn)
      .source(turned.width, turned.height, turn.source(board.width, board.height, index))
    == index
}

proof fn rows_settle_board(a: Board, b: Board, rows: [Text]) {
  require a.has_rows(rows), b.has_rows(rows)
  claim a == b

  prove every i in 0..a.cells.size { a.cells[i] == b.cells[i] } by {
    // One board has the cell that the rows give.
    prove a.cells[i] == rows[i / a.width][i % a.width]

    // So does the other.
    prove b.cells[i] == rows[i / a.width][i % a.width]
  }
}
