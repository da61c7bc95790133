import ./samples { Sketch, puzzle }

test "a file has a difficulty and then rows, however an editor saved it" {
  contents = each(
    "difficulty: easy\nRRG\n.bb\n",
    "difficulty:easy\nRRG\n.bb",
    "\u{feff}Difficulty: EASY \r\n\r\n  RRG\t\r\n  .bb\r\n\r\n",
  )
  expect Puzzle.parse("a.txt", contents) == puzzle("a.txt", "easy", "RRG/.bb")
}

test "any board can be written as a file" (sketch: Sketch) {
  contents = "difficulty: hard\n{sketch.board().rows().join("\n")}"
  expect Puzzle.parse("a.txt", contents).board == sketch.board()
}

test "a file that isn't a puzzle is refused" {
  expect Puzzle.parse("a", [0xff]) fails :not_text
  expect Puzzle.parse(
    "a",
    each("", "ab\nab", "difficulty:\nab", "difficulty: too hard\nab"),
  ) fails :no_difficulty
  expect Puzzle.parse("a", "difficulty: easy\n") fails :bad_board(:no_rows)
  expect Puzzle.parse("a", "difficulty: easy\nab\na") fails :bad_board(:uneven_row(2))
}

test "a damaged file is read or refused, and never panics" (position: u8, new_byte: u8?) {
  var contents = copy "difficulty: easy\r\nRRG\n.bb\n".bytes
  index = Int(position) % contents.size
  if new_byte is some(byte) { contents[index] = byte } else { contents.truncate(index) }
  _ = Puzzle.parse("a", contents) catch _ { return }
}
