// The calendar as JSON. Each entry holds its whole board, so the pool's files can change or go.
import json { Json }
import time
import ./board { Board }
import ./calendar { Calendar, Entries }
import ./puzzle { Difficulty, Puzzle }

data SavedEntry { date: time.Date, difficulty: Difficulty, puzzle: Text, rows: List<Text> }
data SavedCalendar { entries: List<SavedEntry> }

SavedCalendar is Json { is_saved = true }

pub data Damaged { reason: Text }

spec fn SavedEntry.stands_for(self, puzzle: Puzzle) -> Bool {
  @puzzle == puzzle.name and @difficulty == puzzle.difficulty and puzzle.board.has_rows(@rows)
}

// The list has each of these entries once, and nothing else.
spec fn lists(saved: [SavedEntry], entries: Entries) -> Bool {
  saved.all_distinct(entry => entry.date.day_number())
    and (every entry in saved {
      entries.get(entry.date.day_number()) is some(puzzle) and entry.stands_for(puzzle)
    })
    and every day, _ in entries {
      any entry in saved { entry.date.day_number() == day }
    }
}

// The file's contents are JSON for just these entries.
pub spec fn holds(contents: [u8], entries: Entries) -> Bool {
  opaque
  text = json.unmarked(contents)
  is_utf8(text) and any saved: SavedCalendar {
    json.means_as_saved(text, saved) and lists(saved.entries, entries)
  }
}

pub fn decode(contents: [u8]) -> Calendar {
  claim if succeeds { holds(contents, result.entries) }
  claim every entries: Entries {
    if holds(contents, entries) { succeeds and result.entries == entries }
  }

  saved = json.decode_saved<SavedCalendar>(contents) catch e { fail Damaged { reason: "{e}" } }
  var calendar = Calendar.new()
  for at, entry in saved.entries {
    invariant lists(saved.entries[..at], calendar.entries)

    day = entry.date.day_number()
    if calendar.entries.has(day) { fail Damaged { reason: "{entry.date} has two entries" } }
    board = Board.from_rows(entry.rows) catch e { fail Damaged { reason: "{entry.date}: {e}" } }
    calendar.add(day, Puzzle { name: entry.puzzle, difficulty: entry.difficulty, board })
  }

  calendar
}

// The entries go in order of date.
pub fn encode(calendar: Calendar) -> List<u8> {
  claim holds(result, calendar.entries)

  var entries = calendar.entries.map((day, puzzle) => SavedEntry {
    date: time.Date.from_day_number(day),
    difficulty: puzzle.difficulty,
    puzzle: puzzle.name,
    rows: puzzle.board.rows(),
  })

  entries.sort_by(entry => entry.date)
  concat([json.pretty(json.encode(SavedCalendar { entries })), "\n"])
}

// So the next run starts from just what this one saved.
pub proof fn calendar_reads_back(calendar: Calendar) {
  claim decode(encode(calendar)).entries == calendar.entries
}
