// Decides whether two boards differ in only a few cells.
//
// Standard forms can't answer that: one changed cell can change which turn is the least, and which
// cell names a color. So this looks for conflicts, which are pairs of cells that match on one board
// and not on the other. Boards with no conflict are recolorings, and one cell of each conflict has
// to count as a difference.
part proofs/likeness

import ./board { Board, Turn, source_is_undone, turn_is_undone, undoing }

// The search can take twice as long for each cell, and more than this is no longer "a few".
pub type FewCells = Int where 0 <= it <= 10

// Apart from the ignored cells, swapping colors turns one list into the other.
pub spec fn match_except(a: [u8], b: [u8], ignored: [Int]) -> Bool {
  a.size == b.size and every i in 0..a.size {
    every j in 0..a.size {
      ignored.has(i) or ignored.has(j) or (a[i] == a[j]) == (b[i] == b[j])
    }
  }
}

// After some turn and some swap of colors, the boards differ in at most `limit` cells.
pub spec fn is_near(a: Board, b: Board, limit: Int) -> Bool {
  any turn: Turn { is_near_unturned(a.turned(turn), b, limit) }
}

pub spec fn is_near_unturned(a: Board, b: Board, limit: Int) -> Bool {
  a.width == b.width and a.height == b.height and can_match(a.cells, b.cells, [], limit)
}

pub spec data Cells { indexes: [Int] }

// The lists would match if up to `spare` more cells were ignored.
pub spec fn can_match(a: [u8], b: [u8], ignored: [Int], spare: Int) -> Bool {
  any more: Cells {
    more.indexes.size <= spare and match_except(a, b, ignored + more.indexes)
  }
}

// It doesn't matter which of two boards is the one that's turned and recolored.
pub proof fn nearness_is_mutual(a: Board, b: Board, limit: Int) {
  claim is_near(a, b, limit) == is_near(b, a, limit)

  prove every turn: Turn {
    (if is_near_unturned(a.turned(turn), b, limit) { is_near(b, a, limit) })
      and (if is_near_unturned(b.turned(turn), a, limit) { is_near(a, b, limit) })
  } by {
    turning_back_is_near(a, b, turn, limit)
    turning_back_is_near(b, a, turn, limit)
  }
}

fn first_conflict(a: [u8], b: [u8], ignored: [Int]) -> (Int, Int)? {
  require a.size == b.size
  claim if result is some((i, j)) {
    0 <= i < j < a.size
      and not ignored.has(i)
      and not ignored.has(j)
      and (a[i] == a[j]) != (b[i] == b[j])
  } else {
    match_except(a, b, ignored)
  }

  // For each color, the last cell that had it, or -1.
  var last_in_a = [-1; 256], last_in_b = [-1; 256]
  for at in 0..a.size {
    invariant every c: u8 {
      last_in_a[c] == -1
        or (0 <= last_in_a[c] < at and a[last_in_a[c]] == c and not ignored.has(last_in_a[c]))
    }

    invariant every c: u8 {
      last_in_b[c] == -1
        or (0 <= last_in_b[c] < at and b[last_in_b[c]] == c and not ignored.has(last_in_b[c]))
    }

    invariant every i in 0..at {
      ignored.has(i) or (last_in_a[a[i]] >= 0 and last_in_a[a[i]] == last_in_b[b[i]])
    }

    if ignored.has(at) { continue }
    like_in_a = last_in_a[a[at]]
    like_in_b = last_in_b[b[at]]
    if like_in_a >= 0 and b[like_in_a] != b[at] { return (like_in_a, at) }
    if like_in_b >= 0 and a[like_in_b] != a[at] { return (like_in_b, at) }
    last_in_a[a[at]] = at
    last_in_b[b[at]] = at
  }

  none
}

// Looks for more than `spare` conflicts that share no cell. That one pass settles nearly every pair
// of unrelated boards, and cuts most of the search's branches short.
fn are_plainly_apart(a: [u8], b: [u8], ignored: [Int], spare: FewCells) -> Bool {
  require a.size == b.size
  claim if result { not can_match(a, b, ignored, spare) }

  // For each color, a cell that has it and isn't in a conflict yet, or -1.
  var free_in_a = [-1; 256], free_in_b = [-1; 256], conflicts = 0
  spec var used: [Int] = ignored
  for at in 0..a.size {
    invariant 0 <= conflicts <= spare and every cell in used { cell < at or ignored.has(cell) }
    invariant every c: u8 {
      is_free(free_in_a[c], c, a[..at], used) and is_free(free_in_b[c], c, b[..at], used)
    }

    invariant if can_match(a, b, ignored, spare) { can_match(a, b, used, spare - conflicts) }

    if ignored.has(at) { continue }
    like_in_a = free_in_a[a[at]]
    other = if like_in_a >= 0 and b[like_in_a] != b[at] { like_in_a } else { free_in_b[b[at]] }
    if other < 0 or (a[other] == a[at]) == (b[other] == b[at]) {
      free_in_a[a[at]] = at
      free_in_b[b[at]] = at
      continue
    }

    proof whole_conflict_costs_a_cell(a, b, used, spare - conflicts, other, at)
    if conflicts == spare { return true }
    conflicts += 1
    spec used = used + [other, at]
    free_in_a[a[other]] = -1
    free_in_b[b[other]] = -1
  }

  false
}

// Tries ignoring each cell of the first conflict in turn.
fn search(a: [u8], b: [u8], edit ignored: List<Int>, spare: FewCells) -> Bool {
  require a.size == b.size
  claim ignored == old ignored
  claim result == can_match(a, b, ignored, spare)

  if are_plainly_apart(a, b, ignored, spare) { return false }
  (i, j) = first_conflict(a, b, ignored) else return true

  proof conflict_costs_a_cell(a, b, ignored, spare, i, j)
  if spare == 0 { return false }
  for cell in [i, j] {
    ignored.push(cell)
    is_found = search(a, b, edit ignored, spare - 1)
    _ = ignored.pop()
    if is_found { return true }
  }

  false
}

// A board with its eight turns worked out, to compare with many others.
pub type Probe { pub readonly board: Board, turns: List<Board> }
  claim @turns.size == Turn.all.size
    and every at, turn in Turn.all { @turns[at] == @board.turned(turn) }

pub fn Probe.new(board: Board) -> Probe {
  claim result.board == board

  Probe { board, turns: Turn.all.map(turn => board.turned(turn)) }
}

pub fn Probe.is_near(self, other: Board, limit: FewCells) -> Bool {
  claim result == is_near(@board, other, limit)

  var ignored = List<Int>()
  for at, turned in @turns {
    invariant ignored.is_empty()
    invariant every done in Turn.all[..at] {
      not is_near_unturned(@board.turned(done), other, limit)
    }

    if turned.width != other.width or turned.height != other.height { continue }
    if search(turned.cells, other.cells, edit ignored, limit) { return true }
  }

  false
}
