import ./model
import ./samples { Color, Sketch, board }

fn within(a: Str, b: Str, limit: FewCells) -> Bool { Probe.new(board(a)).is_near(board(b), limit) }

fn are_apart(a: Str, b: Str, cells: FewCells) -> Bool {
  within(a, b, cells) and not within(a, b, cells - 1)
}

test "changing the cell that names a color counts as one difference" {
  expect are_apart("aabb/ccaa/bbcc", "babb/ccaa/bbcc", 1)
}

test "differences are counted after turning and recoloring" {
  expect are_apart("aabb/ccaa/bbcc", "yzx/yzx/zxy/wxw", 2)
}

test "the best swap of colors is found, even if the commonest pair isn't in it" {
  expect are_apart("abaaaab/ccccccc", "xxxyyxx/ccccccc", 3)
}

test "boards of different shapes are never near" {
  expect not within("aa/aa", each("aaaa", "aaa/aaa"), 10)
}

type Limit = Int where 0 <= it <= 5

test "any two boards are near when the model says so" (a: Sketch, b: Sketch, limit: Limit) {
  expected = model.distance(a.board(), b.board()) is some(cells) and cells <= limit
  expect Probe.new(a.board()).is_near(b.board(), limit) == expected
  expect Probe.new(b.board()).is_near(a.board(), limit) == expected
}

test "a repainted board is as far as the model says" (
  a: Sketch,
  strokes: List<(u8, Color)>,
  turn: Turn,
) {
  var repainted = a.board()
  for (at, color) in strokes { repainted.cells[Int(at) % repainted.cells.size] = color }
  b = repainted.turned(turn)
  cells = model.distance(a.board(), b) else panic("they have one shape")
  for limit in 0..=10 {
    expect Probe.new(a.board()).is_near(b, limit) == (cells <= limit)
  }
}
