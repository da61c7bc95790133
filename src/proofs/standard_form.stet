// Why boards that repeat each other have one standard form: the eight turns of a turned board are
// the eight turns of the original, and `uncolored` sees only which cells match.
part of standard_form

proof fn turns_keep_recoloring(a: Board, b: Board, turn: Turn) {
  claim if is_recoloring(a, b) { is_recoloring(a.turned(turn), b.turned(turn)) }
}

proof fn same_uncolored(a: Board, b: Board) {
  claim (uncolored(a) == uncolored(b)) == is_recoloring(a, b)
}

proof fn form_ignores_colors(a: Board, b: Board) {
  require is_recoloring(a, b)
  claim standard_form(a) == standard_form(b)

  prove every turn: Turn { uncolored(a.turned(turn)) == uncolored(b.turned(turn)) } by {
    turns_keep_recoloring(a, b, turn)
  }
}

proof fn turning_never_lowers_form(board: Board, turn: Turn) {
  claim standard_form(board) <= standard_form(board.turned(turn))

  prove every next: Turn {
    standard_form(board) <= uncolored(board.turned(turn).turned(next))
  } by {
    turns_combine(board, turn, next)
  }
}

proof fn form_ignores_turn(board: Board, turn: Turn) {
  claim standard_form(board.turned(turn)) == standard_form(board)

  turning_never_lowers_form(board, turn)
  turning_never_lowers_form(board.turned(turn), undoing(turn))
  turn_is_undone(board, turn)
}
