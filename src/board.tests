import ./samples { Sketch, board }

fn picture_after(turn: Turn) -> Text { board("abc/def").turned(turn).rows().join("/") }

test "each turn moves the cells as its name says" {
  expect picture_after(:unchanged) == "abc/def"
  expect picture_after(:mirror_left_right) == "cba/fed"
  expect picture_after(:mirror_top_bottom) == "def/abc"
  expect picture_after(:half_turn) == "fed/cba"
  expect picture_after(:mirror_diagonal) == "ad/be/cf"
  expect picture_after(:quarter_left) == "cf/be/ad"
  expect picture_after(:quarter_right) == "da/eb/fc"
  expect picture_after(:mirror_antidiagonal) == "fc/eb/da"
}

test "a board's rows read back" (sketch: Sketch) {
  expect Board.from_rows(sketch.board().rows()) == sketch.board()
}

test "rows that don't make a board are refused" {
  expect Board.from_rows([]) fails :no_rows
  expect Board.from_rows([""]) fails :no_rows
  expect Board.from_rows(["ab", "abc"]) fails :uneven_row(2)
  expect Board.from_rows(["abc", "a c"]) fails :bad_color(2)
  expect Board.from_rows(["é"]) fails :bad_color(1)
}
