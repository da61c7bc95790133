import ./model
import ./samples { Sketch, board }

fn repeats(a: Str, b: Str) -> Bool { standard_form(board(a)) == standard_form(board(b)) }

test "a board repeats its rotations, reflections and recolorings" {
  expect repeats("aab/cbb", each("ca/ba/bb", "baa/bbc", "bba/caa", "##./X..", "1R/2R/22"))
}

test "the same cells in another shape aren't a repeat" {
  expect not repeats("aab/cbb", each("aabcbb", "aa/bc/bb"))
}

test "merging or splitting a color makes a new board" {
  expect not repeats("aab/cbb", each("aab/abb", "aab/cbd"))
}

test "two boards have one form when the model finds no difference" (
  a: Sketch,
  colors: Sketch,
  turn: Turn,
) {
  b = Sketch { ..a, colors: colors.colors }.board().turned(turn)
  expect (standard_form(a.board()) == standard_form(b)) == (model.distance(a.board(), b) == 0)
}
