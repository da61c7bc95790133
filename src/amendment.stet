// The changes that an editor may make to the dates that haven't shipped.
import time
import ./calendar { Calendar, Day, Entry }

pub type Amendment = withdraw(day: Day)

pub fn Amendment.day(self) -> Day {
  match self {
    :withdraw(day) => day
  }
}

// What an amendment did. `removed` has the entries that lost their dates, in order of date.
pub data Amended { before: Calendar, after: Calendar, removed: List<Entry> }

pub type Refusal = shipped(Day) | open(Day)

pub fn Refusal.message(self) -> Text {
  match self {
    :shipped(day) => "{date(day)} has shipped"
    :open(day) => "{date(day)} has no puzzle"
  }
}

fn date(day: Day) -> time.Date { time.Date.from_day_number(day) }

pub fn refuse_if_shipped(day: Day, today: Day) {
  if day <= today { fail Refusal.shipped(day) }
}

pub fn Amendment.apply(self, take before: Calendar, today: Day) -> Amended {
  refuse_if_shipped(@day(), today)
  match self {
    :withdraw(day) => withdraw(before, day)
  }
}

fn withdraw(take before: Calendar, day: Day) -> Amended {
  entry = Entry { day, puzzle: before.entries.get(day) else fail Refusal.open(day) }
  var after = before.without(Set.of([day]))
  after.add_withdrawn(entry)
  Amended { before, after, removed: [entry] }
}
