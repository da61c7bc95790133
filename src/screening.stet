// Sets aside the files whose boards were withdrawn, and those whose names the calendar has for
// other boards. Such a file may have been edited, or another of its name may have been placed.
import ./calendar { Calendar, Day, Entries, has_name, is_withdrawn }
import ./puzzle { Puzzle }
import ./standard_form { form_finds_repeats, is_repeat, standard_form }

// Some entries have the file's name, and it repeats none of them.
pub spec fn has_name_clash(file: Puzzle, entries: Entries) -> Bool {
  has_name(entries, file.name) and every _, entry in entries {
    entry.name != file.name or not is_repeat(file.board, entry.board)
  }
}

// Of the days that have this name, `latest_day` is the last, and `has_shipped` says whether any
// has.
pub data NameClash { name: Text, latest_day: Day, has_shipped: Bool }

spec fn NameClash.is_right(self, entries: Entries, today: Day) -> Bool {
  is_latest(@latest_day, @name, entries)
    and @has_shipped == any day, entry in entries { entry.name == @name and day <= today }
}

// All three lists are in the pool's order.
pub data Screened { name_clashes: List<NameClash>, others: List<Puzzle>, candidates: List<Puzzle> }

// Each file that has no name clash is among the others, and is a candidate unless it's withdrawn.
pub spec fn Screened.is_right(self, files: [Puzzle], calendar: Calendar) -> Bool {
  entries = calendar.entries
  @others == files.filter(file => not has_name_clash(file, entries))
    and @candidates == @others.filter(file => not is_withdrawn(file.board, calendar.withdrawn))
    and @name_clashes.map(file => file.name)
      == files.filter(file => has_name_clash(file, entries)).map(file => file.name)
}

pub fn screen(files: [Puzzle], calendar: Calendar, today: Day) -> Screened {
  claim result.is_right(files, calendar)
  claim every file in result.candidates {
    files.has(file)
      and not has_name_clash(file, calendar.entries)
      and not is_withdrawn(file.board, calendar.withdrawn)
  }

  claim every file in files {
    has_name_clash(file, calendar.entries)
      or is_withdrawn(file.board, calendar.withdrawn)
      or result.candidates.has(file)
  }

  claim every file in result.name_clashes { file.is_right(calendar.entries, today) }

  entries = calendar.entries
  days_by_name = entries.keys().group_by(day => entries[day].name)
  var others = List<Puzzle>(), name_clashes = List<NameClash>()
  for at, file in files {
    invariant others == files[..at].filter(done => not has_name_clash(done, entries))
    invariant name_clashes.map(done => done.name)
      == files[..at].filter(done => has_name_clash(done, entries)).map(done => done.name)
    invariant every done in name_clashes { done.is_right(entries, today) }

    if days_by_name.get(file.name) is some(days)
        and latest_day_of_clash(file, days, entries) is some(latest_day) {
      has_shipped = days.any(day => day <= today)
      name_clashes.push(NameClash { name: file.name, latest_day, has_shipped })
    } else {
      others.push(file)
    }
  }

  candidates = others.filter(file => not calendar.has_withdrawn(file.board))
  Screened { name_clashes, others, candidates }
}

// This day has the name, and no later one does.
spec fn is_latest(day: Day, name: Str, entries: Entries) -> Bool {
  entries.get(day) is some(latest)
    and latest.name == name
    and every other_day, other in entries { other.name != name or other_day <= day }
}

// Given the days that have the file's name, returns the latest, unless one has its board too.
fn latest_day_of_clash(file: Puzzle, days: [Day], entries: Entries) -> Day? {
  proved require every day in days { entries.get(day) is some(entry) and entry.name == file.name }
  proved require every day, entry in entries { entry.name != file.name or days.has(day) }
  claim (result is not none) == has_name_clash(file, entries)
  claim if result is some(day) { is_latest(day, file.name, entries) }

  proof form_finds_repeats(file.board)
  form = standard_form(file.board)
  if days.any(day => standard_form(entries[day].board) == form) { none } else { days.max() }
}
