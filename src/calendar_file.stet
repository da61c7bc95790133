// The calendar as JSON. Each entry holds its whole board, so the pool's files can change or go.
import json { Json }
import time
import ./board { Board }
import ./calendar { Calendar }
import ./puzzle { Difficulty, Puzzle }

data SavedEntry { date: time.Date, difficulty: Difficulty, puzzle: Text, rows: List<Text> }
data SavedCalendar { entries: List<SavedEntry> }

SavedCalendar is Json { is_saved = true }

pub data Damaged { reason: Text }

pub fn decode(contents: [u8]) -> Calendar {
  saved = json.decode_saved<SavedCalendar>(contents) catch e { fail Damaged { reason: "{e}" } }
  var calendar = Calendar.new()
  for entry in saved.entries {
    day = entry.date.day_number()
    if calendar.entries.has(day) { fail Damaged { reason: "{entry.date} has two entries" } }
    board = Board.from_rows(entry.rows) catch e { fail Damaged { reason: "{entry.date}: {e}" } }
    calendar.add(day, Puzzle { name: entry.puzzle, difficulty: entry.difficulty, board })
  }

  calendar
}

// The entries go in order of date.
pub fn encode(calendar: Calendar) -> List<u8> {
  var entries = calendar.entries.map((day, puzzle) => SavedEntry {
    date: time.Date.from_day_number(day),
    difficulty: puzzle.difficulty,
    puzzle: puzzle.name,
    rows: puzzle.board.rows(),
  })

  entries.sort_by(entry => entry.date)
  concat([json.pretty(json.encode(SavedCalendar { entries })), "\n"])
}
