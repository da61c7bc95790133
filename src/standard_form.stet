// Reduces a board to a form that's the same however the board is rotated, mirrored or recolored.
part proofs/standard_form

import ./board { Board, Turn, turn_is_undone, turns_combine, undoing }

// Swapping colors turns one board into the other: two cells match on one if they do on the other.
pub spec fn is_recoloring(a: Board, b: Board) -> Bool {
  a.width == b.width and a.height == b.height and every i in 0..a.cells.size {
    every j in 0..a.cells.size { (a.cells[i] == a.cells[j]) == (b.cells[i] == b.cells[j]) }
  }
}

// A player who has seen one of these boards has seen the other.
pub spec fn is_repeat(a: Board, b: Board) -> Bool {
  any turn: Turn { is_recoloring(a.turned(turn), b) }
}

// A board without its choice of colors: its width, and for each cell, the index of the first cell
// that has its color.
pub type Form = (Int, List<Int>)

fn uncolored(board: Board) -> Form {
  claim never panics
  claim result.0 == board.width and result.1.size == board.cells.size
  claim every i in 0..board.cells.size { board.cells.find(board.cells[i]) == result.1[i] }

  var first_index: [Int?; 256] = [none; 256]
  var labels = List<Int>()
  for index, color in board.cells {
    invariant every c: u8 { first_index[c] == board.cells[..index].find(c) }

    first = first_index[color] else index
    first_index[color] = first
    labels.push(first)
  }

  (board.width, labels)
}

// Returns the least of the board's eight uncolored turns.
pub fn standard_form(board: Board) -> Form {
  claim never panics
  claim any turn: Turn { result == uncolored(board.turned(turn)) }
  claim every turn: Turn { result <= uncolored(board.turned(turn)) }

  var least = uncolored(board.turned(:unchanged))
  for at, turn in Turn.all {
    invariant any done: Turn { least == uncolored(board.turned(done)) }
    invariant every done in Turn.all[..at] { least <= uncolored(board.turned(done)) }

    form = uncolored(board.turned(turn))
    if form < least { least = form }
  }

  least
}

// Two boards have the same standard form if one repeats the other, and only then.
pub proof fn same_form_means_repeat(a: Board, b: Board) {
  claim (standard_form(a) == standard_form(b)) == is_repeat(a, b)

  prove if is_repeat(a, b) { standard_form(a) == standard_form(b) } by {
    prove every turn: Turn {
      if is_recoloring(a.turned(turn), b) { standard_form(a) == standard_form(b) }
    } by {
      form_ignores_turn(a, turn)
      form_ignores_colors(a.turned(turn), b)
    }
  }

  prove every s: Turn {
    every t: Turn {
      if uncolored(a.turned(s)) == uncolored(b.turned(t)) { is_repeat(a, b) }
    }
  } by {
    same_uncolored(a.turned(s), b.turned(t))
    turns_keep_recoloring(a.turned(s), b.turned(t), undoing(t))
    turns_combine(a, s, undoing(t))
    turn_is_undone(b, t)
  }
}

// So code can find all of a board's repeats by comparing standard forms.
pub proof fn form_finds_repeats(board: Board) {
  claim every other: Board {
    (standard_form(board) == standard_form(other)) == is_repeat(board, other)
  } by {
    same_form_means_repeat(board, other)
  }
}
