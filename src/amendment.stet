// The changes that an editor may make to the dates that haven't shipped.
import time
import ./calendar { Calendar, Day, Entries, Entry, Spacing }
import ./puzzle { Puzzle }
import ./standard_form { standard_form }

pub type Amendment = withdraw(day: Day) | place(day: Day, puzzle: Puzzle, spacing: Spacing)

pub fn Amendment.day(self) -> Day {
  match self {
    :withdraw(day) | :place(day, _, _) => day
  }
}

// What an amendment did. `removed` has the entries that lost their dates, in order of date.
pub data Amended { before: Calendar, after: Calendar, removed: List<Entry> }

// `name` is that of the puzzle that was to be placed, and `other` is the entry that's in its way.
pub type Refusal =
  | shipped(Day)
  | open(Day)
  | published(other: Entry)
  | repeats(name: Text, other: Entry)
  | near(name: Text, other: Entry)

pub fn Refusal.message(self) -> Text {
  match self {
    :shipped(day) => "{date(day)} has shipped"
    :open(day) => "{date(day)} has no puzzle"
    :published(other) => "{other.puzzle.name} was published on {date(other.day)}"
    :repeats(name, other) => "{name} repeats {other.puzzle.name}, which has {date(other.day)}"
    :near(name, other) => "{name} is near {other.puzzle.name}, which has {date(other.day)}"
  }
}

fn date(day: Day) -> time.Date { time.Date.from_day_number(day) }

pub fn refuse_if_shipped(day: Day, today: Day) {
  if day <= today { fail Refusal.shipped(day) }
}

pub fn Amendment.apply(self, take before: Calendar, today: Day) -> Amended {
  refuse_if_shipped(@day(), today)
  match self {
    :withdraw(day) => withdraw(before, day)
    :place(day, puzzle, spacing) => place(before, day, puzzle, spacing, today)
  }
}

fn withdraw(take before: Calendar, day: Day) -> Amended {
  entry = Entry { day, puzzle: before.entries.get(day) else fail Refusal.open(day) }
  var after = before.without(Set.of([day]))
  after.add_withdrawn(entry)
  Amended { before, after, removed: [entry] }
}

fn place(take before: Calendar, day: Day, puzzle: Puzzle, spacing: Spacing, today: Day) -> Amended {
  entries = before.entries
  freed = entries.keys().filter(other => {
    other == day or (other > today and entries[other].name == puzzle.name)
  })

  var after = before.without(Set.of(freed))
  if obstacle(after, day, puzzle, spacing) is some(refusal) { fail refusal }
  after.reinstate(puzzle.board)
  after.add(day, puzzle)
  removed = freed.sorted().map(other => entry_on(other, entries))
  Amended { before, after, removed }
}

// Says why the puzzle can't join the entries that would remain. Any of those that has its name has
// shipped.
fn obstacle(rest: Calendar, day: Day, puzzle: Puzzle, spacing: Spacing) -> Refusal? {
  entries = rest.entries
  if entries.keys().filter(other => entries[other].name == puzzle.name).max() is some(latest) {
    return :published(entry_on(latest, entries))
  }

  // `day_of` won't do, since an imported calendar may have the board twice, and in any order.
  form = standard_form(puzzle.board)
  if entries.keys().filter(other => standard_form(entries[other].board) == form).max()
      is some(latest) {
    return :repeats(puzzle.name, entry_on(latest, entries))
  }

  latest = try rest.near_day(day, puzzle.board, spacing)
  :near(puzzle.name, entry_on(latest, entries))
}

fn entry_on(day: Day, entries: Entries) -> Entry { Entry { day, puzzle: entries[day] } }
