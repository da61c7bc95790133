// Sets aside the files whose boards were withdrawn, and those whose names the calendar has for
// other boards. Those are called changed, since each may be a second version of its entry.
import ./calendar { Calendar, Day, Entries, has_name, is_withdrawn }
import ./puzzle { Puzzle }
import ./standard_form { is_repeat, same_form_means_repeat, standard_form }

// Some entries have the file's name, and it repeats none of them.
pub spec fn is_changed(file: Puzzle, entries: Entries) -> Bool {
  has_name(entries, file.name) and every _, entry in entries {
    entry.name != file.name or not is_repeat(file.board, entry.board)
  }
}

// Of the days that have this name, `latest_day` is the last, and `has_shipped` says whether any
// has.
pub data Changed { name: Text, latest_day: Day, has_shipped: Bool }

spec fn Changed.is_right(self, entries: Entries, today: Day) -> Bool {
  is_latest(@latest_day, @name, entries)
    and @has_shipped == any day, entry in entries { entry.name == @name and day <= today }
}

// All three lists are in the pool's order.
pub data Screened { changed: List<Changed>, unchanged: List<Puzzle>, candidates: List<Puzzle> }

// Each file is changed or unchanged, and an unchanged one is a candidate unless it's withdrawn.
pub spec fn Screened.is_right(self, files: [Puzzle], calendar: Calendar) -> Bool {
  entries = calendar.entries
  @unchanged == files.filter(file => not is_changed(file, entries))
    and @candidates == @unchanged.filter(file => not is_withdrawn(file.board, calendar.withdrawn))
    and @changed.map(file => file.name)
      == files.filter(file => is_changed(file, entries)).map(file => file.name)
}

pub fn screen(files: [Puzzle], calendar: Calendar, today: Day) -> Screened {
  claim result.is_right(files, calendar)
  claim every file in result.candidates {
    files.has(file)
      and not is_changed(file, calendar.entries)
      and not is_withdrawn(file.board, calendar.withdrawn)
  }

  claim every file in files {
    is_changed(file, calendar.entries)
      or is_withdrawn(file.board, calendar.withdrawn)
      or result.candidates.has(file)
  }

  claim every file in result.changed { file.is_right(calendar.entries, today) }

  entries = calendar.entries
  days_by_name = entries.keys().group_by(day => entries[day].name)
  var unchanged = List<Puzzle>(), changed = List<Changed>()
  for at, file in files {
    invariant unchanged == files[..at].filter(done => not is_changed(done, entries))
    invariant changed.map(done => done.name)
      == files[..at].filter(done => is_changed(done, entries)).map(done => done.name)
    invariant every done in changed { done.is_right(entries, today) }

    if days_by_name.get(file.name) is some(days)
        and changed_since(file, days, entries) is some(latest_day) {
      has_shipped = days.any(day => day <= today)
      changed.push(Changed { name: file.name, latest_day, has_shipped })
    } else {
      unchanged.push(file)
    }
  }

  candidates = unchanged.filter(file => not calendar.has_withdrawn(file.board))
  Screened { changed, unchanged, candidates }
}

// This day has the name, and no later one does.
spec fn is_latest(day: Day, name: Str, entries: Entries) -> Bool {
  entries.get(day) is some(latest)
    and latest.name == name
    and every other_day, other in entries { other.name != name or other_day <= day }
}

// Given the days that have the file's name, returns the latest of them if the file has changed.
fn changed_since(file: Puzzle, days: [Day], entries: Entries) -> Day? {
  proved require every day in days { entries.get(day) is some(entry) and entry.name == file.name }
  proved require every day, entry in entries { entry.name != file.name or days.has(day) }
  claim (result is not none) == is_changed(file, entries)
  claim if result is some(day) { is_latest(day, file.name, entries) }

  prove every _, entry in entries {
    (standard_form(file.board) == standard_form(entry.board)) == is_repeat(file.board, entry.board)
  } by {
    same_form_means_repeat(file.board, entry.board)
  }

  form = standard_form(file.board)
  if days.any(day => standard_form(entries[day].board) == form) { none } else { days.max() }
}
