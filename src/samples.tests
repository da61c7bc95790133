// Boards, calendars and rules for the tests of every module.
import ./board { Board }
import ./calendar { Calendar, Entry, GapDays, Spacing }
import ./likeness { FewCells }
import ./planner { Rules }
import ./puzzle { Difficulty, Puzzle }

// Reads rows that have slashes between them, as in "ab/cd".
pub fn board(picture: Str) -> Board {
  Board.from_rows(picture.split('/').map(row => copy row)) catch e { panic("{picture}: {e}") }
}

pub type Side = Int where 1 <= it <= 3
pub type Color = u8 where 'a' <= it <= 'd'

// A generated board. It's small and has few colors, so that two of them are often alike.
pub data Sketch { width: Side, height: Side, colors: [Color; 9] }

pub fn Sketch.board(self) -> Board {
  Board {
    width: @width,
    height: @height,
    cells: List.filled_by(@width * @height, i => u8(@colors[i])),
  }
}

pub fn puzzle(name: Str, difficulty: Difficulty, picture: Str) -> Puzzle {
  Puzzle { name, difficulty, board: board(picture) }
}

// 2027-01-04, as a number of days since 1970.
pub const monday = 20_822

pub fn rules(pattern: Str, near_cells: FewCells, gap_days: GapDays) -> Rules {
  Rules {
    pattern: pattern.words().map(word => Difficulty(copy word)),
    spacing: Spacing { near_cells, gap_days },
  }
}

pub type Level = easy | hard
pub type Offset = Int where -3 <= it <= 16
pub type Cells = Int where 0 <= it <= 2
pub type FileNumber = Int where 0 <= it <= 3
pub type Gap = Int where 1 <= it <= 9

// A generated calendar, pool and rules, around `monday`. The calendar may break the rules already.
// An entry that has a number is named like the candidate in that place, whatever their boards are.
pub data Case {
  published: List<(Offset, FileNumber?, Sketch)>,
  withdrawn: List<(Offset, FileNumber, Sketch)>,
  candidates: List<(Level, Sketch)>,
  week: [Level; 7],
  near_cells: Cells,
  gap_days: Gap,
} where published.size <= 5 and withdrawn.size <= 3 and candidates.size <= 16

pub fn file_name(number: Int) -> Text { "{number.zero_pad(2)}.txt" }

pub fn Case.calendar(self) -> Calendar {
  var calendar = Calendar.new()
  for (offset, number, sketch) in @published {
    if calendar.entries.has(monday + offset) { continue }
    name = number.map(at => file_name(at)) else "old"
    calendar.add(monday + offset, Puzzle { name, difficulty: "easy", board: sketch.board() })
  }

  for (offset, number, sketch) in @withdrawn {
    withdrawn = Puzzle { name: file_name(number), difficulty: "hard", board: sketch.board() }
    calendar.add_withdrawn(Entry { day: monday + offset, puzzle: withdrawn })
  }

  calendar
}

pub fn Case.pool(self) -> List<Puzzle> {
  List.filled_by(@candidates.size, at => {
    (level, sketch) = @candidates[at]
    Puzzle { name: file_name(at), difficulty: level.name, board: sketch.board() }
  })
}

pub fn Case.rules(self) -> Rules {
  rules(@week.map(level => level.name).join(" "), @near_cells, @gap_days)
}
