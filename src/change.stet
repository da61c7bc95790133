// Any change that a command makes to a calendar, so that store.stet can save them all in one way.
import ./amendment { Amended, Amendment }
import ./calendar { Calendar, Day }
import ./calendar_file
import ./extension { Outcome, plan }
import ./planner { keeps_entries }
import ./promises { is_as_requested, is_on_schedule }
import ./puzzle { Puzzle }
import ./request { Request }
import ./settings { Settings }

pub type Change = extend(puzzles: [Puzzle], request: Request) | amend(Amendment)

// What a change did.
pub type Done = extended(Outcome) | amended(Amended)

pub spec fn Done.before(self) -> Calendar {
  match self {
    :extended(outcome) => outcome.before
    :amended(amended) => amended.before
  }
}

pub spec fn Done.after(self) -> Calendar {
  match self {
    :extended(outcome) => outcome.after
    :amended(amended) => amended.after
  }
}

// The change kept all of its command's promises.
pub spec fn Done.is_right(self, change: Change, today: Day) -> Bool {
  match change {
    :extend(puzzles, request) => self is :extended(outcome)
      and is_as_requested(outcome.before, outcome.after, puzzles, request, today)
      and is_on_schedule(outcome, puzzles, request, today)
    :amend(amendment) => self is :amended(amended) and amended.is_right(amendment, today)
  }
}

// Returns the settings that the change goes by, and saves.
pub fn Change.settings(self, saved: Settings) -> Settings {
  match self {
    :extend(_, request) => request.settings(saved)
    :amend(_) => saved
  }
}

pub fn Change.apply(self, take before: Calendar, settings: Settings, today: Day) -> Done {
  proved require if self is :extend(_, request) { request.leaves(before.settings, settings) }

  match self {
    :extend(puzzles, request) => :extended(plan(before, puzzles, request, settings, today))
    :amend(amendment) => :amended(amendment.apply(before, today))
  }
}

// Returns what to save in place of `contents`. A run of `extend` that changes nothing leaves the
// file as it is, however it's laid out.
pub fn Done.contents_after(self, contents: [u8]) -> List<u8> {
  proved require calendar_file.holds(contents, @before())
  proved require if self is :extended(Outcome { before, after, .. }) {
    keeps_entries(before.entries, after.entries) and after.withdrawn == before.withdrawn
  }

  claim calendar_file.holds(result, @after())

  match self {
    :extended(outcome) => {
      proof pigeonhole(outcome.before.entries.keys(), day => day, outcome.after.entries.keys())
      is_same = outcome.added_count() == 0 and outcome.after.settings == outcome.before.settings
      if is_same { copy contents } else { calendar_file.encode(outcome.after) }
    }
    :amended(amended) => calendar_file.encode(amended.after)
  }
}
