import ./samples { Sketch, puzzle }

test "a file has a difficulty and then rows, however an editor saved it" {
  contents = each(
    "difficulty: easy\nRRG\n.bb\n",
    "difficulty:easy\nRRG\n.bb",
    "difficulty: easy\n\u{c}RRG\r\r\n.bb\n\u{c}\n",
    "\u{feff}Difficulty: EASY \r\n\r\n  RRG\t\r\n  .bb\r\n\r\n",
  )
  expect Puzzle.parse("a.txt", contents) == puzzle("a.txt", "easy", "RRG/.bb")
}

test "any board can be written as a file" (sketch: Sketch) {
  contents = "difficulty: hard\n{sketch.board().rows().join("\n")}"
  expect Puzzle.parse("a.txt", contents).board == sketch.board()
}

table Space | chars: Str {
  nothing   | ""
  one       | " "
  two       | "  "
  tab       | "\t"
  space_tab | " \t"
  tab_space | "\t "
}

// The space around a line. `indent` is none if it's the one that the file's other lines have.
data Margins { blank_above: Space?, indent: Space?, trailing: Space, is_crlf: Bool }

fn Margins.around(self, line: Str, usual_indent: Space) -> Text {
  ending = if @is_crlf { "\r\n" } else { "\n" }
  above = @blank_above.map(blank => "{blank.chars}{ending}") else ""
  "{above}{(@indent else usual_indent).chars}{line}{@trailing.chars}{ending}"
}

fn verdict(contents: Str) -> Text {
  read_back = Puzzle.parse("a.txt", contents) catch e { return "{e}" }
  read_back.board.rows().join("/")
}

test "however a file is spaced, it's read only if its rows touch and line up" (
  sketch: Sketch,
  usual_indent: Space,
  heading: Margins,
  margins: [Margins; 3],
  last_line: Margins,
) {
  rows = sketch.board().rows()
  var contents = heading.around("difficulty: easy", usual_indent)
  for at, row in rows { contents.add(margins[at].around(row, usual_indent)) }
  contents.add(last_line.around("", usual_indent))

  indents = margins.map(margin => margin.indent else usual_indent)
  var faults = List<Text>()
  if List.filled_by(rows.size, at => at > 0 and margins[at].blank_above is not none).find(true)
      is some(at) {
    faults.push("row {at + 1} follows a blank line")
  }

  if indents[..rows.size].find_where(indent => indent != indents[0]) is some(at) {
    faults.push("row {at + 1} isn't indented like row 1")
  }

  if faults.is_empty() {
    expect verdict(contents) == rows.join("/")
  } else {
    expect faults.has(verdict(contents))
  }
}

test "a file that isn't a puzzle is refused" {
  expect Puzzle.parse("a", [0xff]) fails :not_text
  expect Puzzle.parse("a", each("", "ab\nab", "difficulty:\nab")) fails :no_difficulty
  expect Puzzle.parse("a", "difficulty: too hard\nab") fails :bad_letters
  expect Puzzle.parse("a", "difficulty: easy\n") fails :bad_board(:no_rows)
  expect Puzzle.parse("a", "difficulty: easy\nab\na") fails :bad_board(:uneven_row(2))
  blank = each("", " \t", "\n\n", "\r\r", "\u{c}")
  expect Puzzle.parse("a", "\ndifficulty: easy\n\nab\n{blank}\nba\n\nab") fails :after_blank_line(2)
  expect Puzzle.parse("a", "difficulty: easy\n ab\n ba\n\tab\nba") fails :uneven_indent(3)
}

test "a damaged file is read or refused, and never panics" (position: u8, new_byte: u8?) {
  var contents = copy "difficulty: easy\r\nRRG\n.bb\n".bytes
  index = Int(position) % contents.size
  if new_byte is some(byte) { contents[index] = byte } else { contents.truncate(index) }
  _ = Puzzle.parse("a", contents) catch _ { return }
}
