// The calendar as JSON. Each entry holds its whole board, so the pool's files can change or go.
import json { Json }
import time
import ./board { Board }
import ./calendar { Calendar, Day, Entries, Entry, GapDays }
import ./likeness { FewCells }
import ./puzzle { Difficulty, Puzzle }
import ./settings { Settings, SpacingOptions, ZoneName }

data SavedEntry { date: time.Date, difficulty: Difficulty, puzzle: Text, rows: List<Text> }

// `withdrawn` is left out while it's empty, so that such a file is as it was before there was one.
// So is a setting until it's given, and its second `?` tells that from a null.
data SavedCalendar {
  time_zone: ZoneName?? = none,
  near_cells: FewCells?? = none,
  gap_days: GapDays?? = none,
  entries: List<SavedEntry>,
  withdrawn: List<SavedEntry>? = none,
}
  where time_zone is not some(none) and near_cells is not some(none) and gap_days is not some(none),
    "a setting can't be null"

SavedCalendar is Json { is_saved = true }

fn SavedCalendar.settings(self) -> Settings {
  Settings {
    time_zone: @time_zone else none,
    spacing: SpacingOptions { near_cells: @near_cells else none, gap_days: @gap_days else none },
  }
}

pub data Damaged { reason: Text }

spec fn SavedEntry.stands_for(self, puzzle: Puzzle) -> Bool {
  @puzzle == puzzle.name and @difficulty == puzzle.difficulty and puzzle.board.has_rows(@rows)
}

// The list has each of these entries once, and nothing else.
spec fn lists(saved: [SavedEntry], entries: Entries) -> Bool {
  saved.all_distinct(entry => entry.date.day_number())
    and (every entry in saved {
      entries.get(entry.date.day_number()) is some(puzzle) and entry.stands_for(puzzle)
    })
    and every day, _ in entries {
      any entry in saved { entry.date.day_number() == day }
    }
}

// The two lists have the same entries, in the same order.
spec fn lists_in_order(saved: [SavedEntry], entries: [Entry]) -> Bool {
  saved.size == entries.size and every at, entry in entries {
    saved[at].date.day_number() == entry.day and saved[at].stands_for(entry.puzzle)
  }
}

// The file's contents are JSON for just this calendar's settings, entries and withdrawn ones.
pub spec fn holds(contents: [u8], calendar: Calendar) -> Bool {
  opaque
  text = json.unmarked(contents)
  is_utf8(text) and any saved: SavedCalendar {
    json.means_as_saved(text, saved)
      and saved.settings() == calendar.settings
      and lists(saved.entries, calendar.entries)
      and lists_in_order(saved.withdrawn else [], calendar.withdrawn)
  }
}

fn SavedEntry.of(day: Day, puzzle: Puzzle) -> SavedEntry {
  claim result.date.day_number() == day and result.stands_for(puzzle)

  SavedEntry {
    date: time.Date.from_day_number(day),
    difficulty: puzzle.difficulty,
    puzzle: puzzle.name,
    rows: puzzle.board.rows(),
  }
}

fn SavedEntry.to_puzzle(self) -> Puzzle {
  claim if succeeds { @stands_for(result) }
  claim every puzzle: Puzzle {
    if @stands_for(puzzle) { succeeds and result == puzzle }
  }

  board = Board.from_rows(@rows) catch e { fail Damaged { reason: "{@date}: {e}" } }
  Puzzle { name: @puzzle, difficulty: @difficulty, board }
}

pub fn decode(contents: [u8]) -> Calendar {
  claim if succeeds { holds(contents, result) }
  claim every written: Calendar {
    if holds(contents, written) {
      succeeds
        and result.entries == written.entries
        and result.withdrawn == written.withdrawn
        and result.settings == written.settings
    }
  }

  saved = json.decode_saved<SavedCalendar>(contents) catch e { fail Damaged { reason: "{e}" } }
  var calendar = Calendar.new()
  for at, entry in saved.entries {
    invariant lists(saved.entries[..at], calendar.entries) and calendar.withdrawn.is_empty()

    day = entry.date.day_number()
    if calendar.entries.has(day) { fail Damaged { reason: "{entry.date} has two entries" } }
    calendar.add(day, entry.to_puzzle())
  }

  withdrawn = saved.withdrawn else []
  for at, entry in withdrawn {
    invariant lists(saved.entries, calendar.entries)
    invariant lists_in_order(withdrawn[..at], calendar.withdrawn)

    calendar.add_withdrawn(Entry { day: entry.date.day_number(), puzzle: entry.to_puzzle() })
  }

  prove every written: Calendar {
    if holds(contents, written) {
      lists(saved.entries, written.entries) and calendar.entries == written.entries
    }
  }

  calendar.settings = saved.settings()
  calendar
}

// The entries go in order of date.
pub fn encode(calendar: Calendar) -> List<u8> {
  claim holds(result, calendar)

  var entries = calendar.entries.map((day, puzzle) => SavedEntry.of(day, puzzle))
  entries.sort_by(entry => entry.date)
  withdrawn = calendar.withdrawn.map(entry => SavedEntry.of(entry.day, entry.puzzle))
  saved = SavedCalendar {
    time_zone: calendar.settings.time_zone.map(name => some(name)),
    near_cells: calendar.settings.spacing.near_cells.map(cells => some(cells)),
    gap_days: calendar.settings.spacing.gap_days.map(days => some(days)),
    entries,
    withdrawn: if withdrawn.is_empty() { none } else { withdrawn },
  }

  concat([json.pretty(json.encode(saved)), "\n"])
}

// So the next run starts from just what this one saved.
pub proof fn calendar_reads_back(calendar: Calendar) {
  claim decode(encode(calendar)).entries == calendar.entries
  claim decode(encode(calendar)).withdrawn == calendar.withdrawn
  claim decode(encode(calendar)).settings == calendar.settings
}
