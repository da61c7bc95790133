// Why the search misses no way to match two boards: every way ignores a cell of each conflict.
part of likeness

// Names the cells that `can_match` says exist.
proof fn witness(a: [u8], b: [u8], ignored: [Int], spare: Int, more: Cells) {
  require more.indexes.size <= spare, match_except(a, b, ignored + more.indexes)
  claim can_match(a, b, ignored, spare)
}

proof fn spend(a: [u8], b: [u8], ignored: [Int], spare: Int, more: Cells, cell: Int) {
  require more.indexes.size <= spare, match_except(a, b, ignored + more.indexes)
  claim if more.indexes.has(cell) { spare > 0 and can_match(a, b, ignored + [cell], spare - 1) }

  if more.indexes.find(cell) is some(at) {
    rest = more.indexes.without(at)
    prove every i in 0..a.size {
      if (ignored + more.indexes).has(i) { (ignored + [cell] + rest).has(i) }
    }

    witness(a, b, ignored + [cell], spare - 1, Cells { indexes: rest })
  }
}

proof fn refund(a: [u8], b: [u8], ignored: [Int], spare: Int, cell: Int) {
  claim if can_match(a, b, ignored + [cell], spare - 1) { can_match(a, b, ignored, spare) }
  prove every more: Cells {
    if more.indexes.size <= spare - 1 and match_except(a, b, ignored + [cell] + more.indexes) {
      can_match(a, b, ignored, spare)
    }
  } by {
    witness(a, b, ignored, spare, Cells { indexes: [cell] + more.indexes })
  }
}

proof fn conflict_costs_a_cell(a: [u8], b: [u8], ignored: [Int], spare: Int, i: Int, j: Int) {
  require a.size == b.size, 0 <= i < j < a.size, not ignored.has(i), not ignored.has(j)
  require (a[i] == a[j]) != (b[i] == b[j])
  claim can_match(a, b, ignored, spare)
    == (spare > 0
      and (can_match(a, b, ignored + [i], spare - 1) or can_match(a, b, ignored + [j], spare - 1)))

  refund(a, b, ignored, spare, i)
  refund(a, b, ignored, spare, j)
  prove every more: Cells {
    if more.indexes.size <= spare and match_except(a, b, ignored + more.indexes) {
      spare > 0
        and (can_match(a, b, ignored + [i], spare - 1) or can_match(a, b, ignored + [j], spare - 1))
    }
  } by {
    // This is the heart of it: if neither cell were ignored, the lists wouldn't match.
    prove more.indexes.has(i) or more.indexes.has(j)
    spend(a, b, ignored, spare, more, i)
    spend(a, b, ignored, spare, more, j)
  }
}

spec fn is_free(cell: Int, color: u8, seen: [u8], used: [Int]) -> Bool {
  cell == -1 or (0 <= cell < seen.size and seen[cell] == color and not used.has(cell))
}

// Ignoring both cells of a conflict saves at least one of the spare cells.
proof fn whole_conflict_costs_a_cell(a: [u8], b: [u8], ignored: [Int], spare: Int, i: Int, j: Int) {
  require a.size == b.size, 0 <= i < j < a.size, not ignored.has(i), not ignored.has(j)
  require (a[i] == a[j]) != (b[i] == b[j])
  claim if can_match(a, b, ignored, spare) {
    spare > 0 and can_match(a, b, ignored + [i, j], spare - 1)
  }

  conflict_costs_a_cell(a, b, ignored, spare, i, j)
}

// Turning two boards alike takes the cells where they differ along with them.
proof fn turning_keeps_match(a: Board, b: Board, turn: Turn, limit: Int, more: Cells) {
  require a.width == b.width, a.height == b.height
  require more.indexes.size <= limit, match_except(a.cells, b.cells, more.indexes)
  claim can_match(b.turned(turn).cells, a.turned(turn).cells, [], limit)

  turned = a.turned(turn)
  moved = more.indexes.map(i => {
    if 0 <= i < a.cells.size { undoing(turn).source(turned.width, turned.height, i) } else { i }
  })

  prove every i in 0..a.cells.size {
    if more.indexes.has(turn.source(a.width, a.height, i)) { moved.has(i) }
  } by {
    source_is_undone(a, turn, i)
  }

  witness(b.turned(turn).cells, turned.cells, [], limit, Cells { indexes: moved })
}

proof fn turning_back_is_near(a: Board, b: Board, turn: Turn, limit: Int) {
  claim if is_near_unturned(a.turned(turn), b, limit) {
    is_near_unturned(b.turned(undoing(turn)), a, limit)
  }

  turn_is_undone(a, turn)
  turned = a.turned(turn)
  prove every more: Cells {
    if turned.width == b.width
        and turned.height == b.height
        and more.indexes.size <= limit
        and match_except(turned.cells, b.cells, [] + more.indexes) {
      can_match(b.turned(undoing(turn)).cells, a.cells, [], limit)
    }
  } by {
    turning_keeps_match(turned, b, undoing(turn), limit, more)
  }
}
