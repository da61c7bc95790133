// Why boards that repeat each other have one standard form: the eight turns of a turned board are
// the eight turns of the original, and `uncolored` sees only which cells match.
part of standard_form

spec fn turn_with(flips_rows: Bool, flips_columns: Bool, transposes: Bool) -> Turn {
  claim result.flips_rows == flips_rows
    and result.flips_columns == flips_columns
    and result.transposes == transposes

  match (flips_rows, flips_columns, transposes) {
    (false, false, false) => :unchanged
    (false, true, false) => :mirror_left_right
    (true, false, false) => :mirror_top_bottom
    (true, true, false) => :half_turn
    (false, false, true) => :mirror_diagonal
    (false, true, true) => :quarter_left
    (true, false, true) => :quarter_right
    (true, true, true) => :mirror_antidiagonal
  }
}

// The one turn that does what these two do. After a transpose, rows and columns have changed
// places.
spec fn combined(first: Turn, second: Turn) -> Turn {
  turn_with(
    first.flips_rows != if first.transposes { second.flips_columns } else { second.flips_rows },
    first.flips_columns != if first.transposes { second.flips_rows } else { second.flips_columns },
    first.transposes != second.transposes,
  )
}

spec fn undoing(turn: Turn) -> Turn {
  match turn {
    :quarter_left => :quarter_right
    :quarter_right => :quarter_left
    else => turn
  }
}

proof fn turns_combine(board: Board, first: Turn, second: Turn) {
  claim board.turned(first).turned(second) == board.turned(combined(first, second))

  once = board.turned(first)
  prove every i in 0..board.cells.size {
    first.source(board.width, board.height, second.source(once.width, once.height, i))
      == combined(first, second).source(board.width, board.height, i)
  }
}

proof fn turn_is_undone(board: Board, turn: Turn) {
  claim board.turned(turn).turned(undoing(turn)) == board

  turns_combine(board, turn, undoing(turn))
}

proof fn turns_keep_recoloring(a: Board, b: Board, turn: Turn) {
  claim if is_recoloring(a, b) { is_recoloring(a.turned(turn), b.turned(turn)) }
}

proof fn same_uncolored(a: Board, b: Board) {
  claim (uncolored(a) == uncolored(b)) == is_recoloring(a, b)
}

proof fn form_ignores_colors(a: Board, b: Board) {
  require is_recoloring(a, b)
  claim standard_form(a) == standard_form(b)

  prove every turn: Turn { uncolored(a.turned(turn)) == uncolored(b.turned(turn)) } by {
    turns_keep_recoloring(a, b, turn)
  }
}

proof fn turning_never_lowers_form(board: Board, turn: Turn) {
  claim standard_form(board) <= standard_form(board.turned(turn))

  prove every next: Turn {
    standard_form(board) <= uncolored(board.turned(turn).turned(next))
  } by {
    turns_combine(board, turn, next)
  }
}

proof fn form_ignores_turn(board: Board, turn: Turn) {
  claim standard_form(board.turned(turn)) == standard_form(board)

  turning_never_lowers_form(board, turn)
  turning_never_lowers_form(board.turned(turn), undoing(turn))
  turn_is_undone(board, turn)
}
