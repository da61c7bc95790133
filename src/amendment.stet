// The changes that an editor may make to the dates that haven't shipped.
import time
import ./calendar { Calendar, Day, Entries, Entry, Spacing, clashes, has_name, is_blocked }
import ./likeness { is_near }
import ./puzzle { Puzzle }
import ./settings { SpacingOptions }
import ./standard_form { form_finds_repeats, is_repeat, standard_form }

// A swap's days may come in either order.
pub type Amendment =
  | withdraw(day: Day)
  | place(day: Day, puzzle: Puzzle, given: SpacingOptions)
  | swap(one: Day, another: Day, given: SpacingOptions)

// The earliest day that it names.
pub fn Amendment.day(self) -> Day {
  match self {
    :withdraw(day) | :place(day, _, _) => day
    :swap(one, another, _) => min(one, another)
  }
}

// The amendment takes this entry out of the calendar. A swap only moves its entries.
pub spec fn Amendment.removes(self, day: Day, entry: Puzzle, today: Day) -> Bool {
  match self {
    :withdraw(named) => day == named
    :place(named, puzzle, _) => day == named or (day > today and entry.name == puzzle.name)
    :swap(_, _, _) => false
  }
}

// A puzzle that's placed is judged against the entries that would remain.
pub spec fn Amendment.is_allowed(self, calendar: Calendar, today: Day) -> Bool {
  entries = calendar.entries
  @day() > today and match self {
    :withdraw(day) => entries.has(day)
    :place(day, puzzle, given) => every other_day, other in entries {
      @removes(other_day, other, today)
        or (other.name != puzzle.name
          and not clashes(
            day,
            puzzle.board,
            other_day,
            other.board,
            calendar.settings.spacing_for(given),
          ))
    }
    :swap(one, another, given) => one != another
      and (entries.has(one) or entries.has(another))
      and keeps_gap(entries, one, another, calendar.settings.spacing_for(given))
      and keeps_gap(entries, another, one, calendar.settings.spacing_for(given))
  }
}

// Any entry on `from` would, on `to`, be the gap away from each near board on the other days.
pub spec fn keeps_gap(entries: Entries, from: Day, to: Day, spacing: Spacing) -> Bool {
  moved = entries.get(from) else return true
  every other_day, other in entries {
    other_day == from
      or other_day == to
      or (to - other_day).abs() >= spacing.gap_days
      or not is_near(moved.board, other.board, spacing.near_cells)
  }
}

// Something that happened to one entry. A moved entry has its new day.
pub type Effect = withdrew(Entry) | removed(Entry) | placed(Entry) | moved(entry: Entry, from: Day)

// The amendment has this effect on a calendar with these entries.
pub spec fn Amendment.has_effect(self, effect: Effect, was: Entries, today: Day) -> Bool {
  match effect {
    :withdrew(entry) => self is :withdraw(day) and entry.day == day and was.get(day) == entry.puzzle
    :removed(entry) => self is :place(_, _, _)
      and was.get(entry.day) == entry.puzzle
      and @removes(entry.day, entry.puzzle, today)
    :placed(entry) => self is :place(day, puzzle, _) and entry == Entry { day, puzzle }
    :moved(entry, from) => self is :swap(one, another, _)
      and ((from == one and entry.day == another) or (from == another and entry.day == one))
      and was.get(from) == entry.puzzle
  }
}

// What an amendment did. `effects` is in order of date, but with a placed entry last.
pub data Amended { before: Calendar, after: Calendar, effects: List<Effect> }

// The amendment was allowed, and it was made in full, with nothing else changed.
pub spec fn Amended.is_right(self, amendment: Amendment, today: Day) -> Bool {
  (was, now) = (@before.entries, @after.entries)
  amendment.is_allowed(@before, today)
    and @after.settings == @before.settings
    and (every day: Day {
      if amendment is :place(placed_on, puzzle, _) and day == placed_on {
        now.get(day) == puzzle
      } else if amendment is :swap(one, another, _) and (day == one or day == another) {
        now.get(day) == was.get(if day == one { another } else { one })
      } else if was.get(day) is some(entry) and amendment.removes(day, entry, today) {
        not now.has(day)
      } else {
        now.get(day) == was.get(day)
      }
    })
    and (every effect: Effect {
      @effects.has(effect) == amendment.has_effect(effect, was, today)
    })
    and match amendment {
      :withdraw(day) => @after.withdrawn == @before.withdrawn + [Entry { day, puzzle: was[day] }]
      :place(_, puzzle, _) => @after.withdrawn
        == @before.withdrawn.filter(entry => not is_repeat(puzzle.board, entry.puzzle.board))
      :swap(_, _, _) => @after.withdrawn == @before.withdrawn
    }
}

// `name` is that of the puzzle that was to get a date, and `other` is the entry that's in its way.
pub type Refusal =
  | shipped(Day)
  | given_twice(Day)
  | open(Day)
  | published(other: Entry)
  | repeats(name: Text, other: Entry)
  | near(name: Text, other: Entry)

pub fn Refusal.message(self) -> Text {
  match self {
    :shipped(day) => "{date(day)} has shipped"
    :given_twice(day) => "{date(day)} can't be swapped with itself"
    :open(day) => "{date(day)} has no puzzle"
    :published(other) => "{other.puzzle.name} was published on {date(other.day)}"
    :repeats(name, other) => "{name} repeats {other.puzzle.name}, which has {date(other.day)}"
    :near(name, other) => "{name} is near {other.puzzle.name}, which has {date(other.day)}"
  }
}

fn date(day: Day) -> time.Date { time.Date.from_day_number(day) }

pub fn refuse_if_shipped(day: Day, today: Day) {
  if day <= today { fail Refusal.shipped(day) }
}

pub fn Amendment.apply(self, take before: Calendar, today: Day) -> Amended {
  claim succeeds == @is_allowed(old before, today)
  claim if succeeds {
    identical(result.before, old before) and result.is_right(self, today)
  }

  refuse_if_shipped(@day(), today)
  match self {
    :withdraw(day) => withdraw(before, day)
    :place(day, puzzle, given) => place(before, day, puzzle, given, today)
    :swap(one, another, given) => swap(before, min(one, another), max(one, another), given)
  }
}

fn withdraw(take before: Calendar, day: Day) -> Amended {
  entry = Entry { day, puzzle: before.entries.get(day) else fail Refusal.open(day) }
  var after = before.without(Set.of([day]))
  after.add_withdrawn(entry)
  Amended { before, after, effects: [:withdrew(entry)] }
}

fn place(
  take before: Calendar,
  day: Day,
  puzzle: Puzzle,
  given: SpacingOptions,
  today: Day,
) -> Amended {
  spec amendment = Amendment.place(day, puzzle, given)

  proved require day > today
  claim succeeds == amendment.is_allowed(old before, today)
  claim if succeeds {
    identical(result.before, old before) and result.is_right(amendment, today)
  }

  entries = before.entries
  var freed = entries.keys().filter(other => {
    other == day or (other > today and entries[other].name == puzzle.name)
  })

  freed.sort()

  prove every other_day, other in entries {
    freed.has(other_day) == amendment.removes(other_day, other, today)
  }

  var after = before.without(Set.of(freed))
  prove every other_day, other in entries {
    amendment.removes(other_day, other, today) or after.entries.get(other_day) == other
  }

  prove every other_day, other in after.entries {
    entries.get(other_day) == other and not amendment.removes(other_day, other, today)
  }

  spacing = before.settings.spacing_for(given)
  if obstacle(after, day, puzzle, spacing) is some(refusal) { fail refusal }
  after.reinstate(puzzle.board)
  after.add(day, puzzle)
  var effects = freed.map(other => Effect.removed(entry_on(other, entries)))
  effects.push(:placed(Entry { day, puzzle }))
  Amended { before, after, effects }
}

// Says why the puzzle can't join the entries that would remain. Any of those that has its name has
// shipped.
fn obstacle(rest: Calendar, day: Day, puzzle: Puzzle, spacing: Spacing) -> Refusal? {
  claim (result is not none)
    == (has_name(rest.entries, puzzle.name) or is_blocked(rest.entries, day, puzzle.board, spacing))

  proof form_finds_repeats(puzzle.board)
  entries = rest.entries
  if entries.keys().filter(other => entries[other].name == puzzle.name).max() is some(latest) {
    return :published(entry_on(latest, entries))
  }

  // `day_of` won't do, since an imported calendar may have the board twice, and in any order.
  form = standard_form(puzzle.board)
  if entries.keys().filter(other => standard_form(entries[other].board) == form).max()
      is some(latest) {
    return :repeats(puzzle.name, entry_on(latest, entries))
  }

  latest = try rest.near_day(day, puzzle.board, spacing)
  :near(puzzle.name, entry_on(latest, entries))
}

// The entries that move stay as far apart as they were, so each is judged only against the rest.
fn swap(take before: Calendar, earlier: Day, later: Day, given: SpacingOptions) -> Amended {
  spec amendment = Amendment.swap(earlier, later, given)

  // Any day before both of them will do for today.
  proved require earlier <= later
  claim every today: Day {
    if today < earlier { succeeds == amendment.is_allowed(old before, today) }
  }

  claim if succeeds {
    identical(result.before, old before) and every today: Day {
      if today < earlier { result.is_right(amendment, today) }
    }
  }

  entries = before.entries
  if earlier == later { fail Refusal.given_twice(earlier) }
  if not entries.has(earlier) and not entries.has(later) { fail Refusal.open(earlier) }

  var after = before.without(Set.of([earlier, later]))
  prove every day, other in entries {
    day == earlier or day == later or after.entries.get(day) == other
  }

  prove every day, other in after.entries {
    entries.get(day) == other and day != earlier and day != later
  }

  spacing = before.settings.spacing_for(given)
  refuse_if_near(after, earlier, entries.get(later), spacing)
  refuse_if_near(after, later, entries.get(earlier), spacing)

  var effects = List<Effect>()
  if entries.get(later) is some(puzzle) {
    after.add(earlier, puzzle)
    effects.push(:moved(Entry { day: earlier, puzzle }, later))
  }

  if entries.get(earlier) is some(puzzle) {
    after.add(later, puzzle)
    effects.push(:moved(Entry { day: later, puzzle }, earlier))
  }

  Amended { before, after, effects }
}

fn refuse_if_near(rest: Calendar, day: Day, arriving: Puzzle?, spacing: Spacing) {
  if arriving is some(puzzle) and rest.near_day(day, puzzle.board, spacing) is some(latest) {
    fail Refusal.near(puzzle.name, entry_on(latest, rest.entries))
  }
}

fn entry_on(day: Day, entries: Entries) -> Entry { Entry { day, puzzle: entries[day] } }
