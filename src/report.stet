// What a run tells the person who ran it.
import printf
import time
import unicode
import ./amendment { Effect }
import ./calendar { Day, Entries, Entry }
import ./extension { Outcome }
import ./forecast { Shortage }
import ./standard_form { Form, standard_form }

const weekdays = ["Mon", "Tue", "Wed", "Thu", "Fri", "Sat", "Sun"]

fn date(day: Day) -> time.Date { time.Date.from_day_number(day) }

fn date_row(day: Day, difficulty: Str, name: Str) -> List<Text> {
  ["{date(day)} {weekdays[date(day).weekday() - 1]}", difficulty, name]
}

// A line for each date that was open, and the totals.
fn dates(outcome: Outcome) -> Text {
  rows = outcome.open_days().map(day => {
    date_row(
      day,
      outcome.rules.difficulty_on(day),
      outcome.after.entries.get(day)?.name else "EMPTY",
    )
  })

  unicode.format_table(rows, [])
    + "{date(outcome.span.first)} to {date(outcome.span.last)}: "
    + "{outcome.added_count()} added, {outcome.empty_count()} empty\n"
}

// Names the files that can't be published: repeats, withdrawn boards, and those with a difficulty
// that no day has.
fn unpublishable_files(outcome: Outcome) -> Text {
  var text = "", first_names = Map<Form, Text>()
  for puzzle in outcome.pool.others {
    reason = if outcome.after.day_of(puzzle.board) is some(day) {
      original = outcome.after.entries[day].name
      if original == puzzle.name { continue }
      "repeats {original}, which has {date(day)}"
    } else if outcome.after.has_withdrawn(puzzle.board) {
      "has a board that was withdrawn"
    } else if not outcome.rules.pattern.has(puzzle.difficulty) {
      "has the difficulty {puzzle.difficulty}, which isn't in the pattern"
    } else {
      original = first_names.get_or_insert(standard_form(puzzle.board), puzzle.name)
      if original == puzzle.name { continue }
      "repeats {original}, so only one of them will be used"
    }

    text.add("{printf.replace_control_chars("{puzzle.name} {reason}")}\n")
  }

  text
}

// A line for each difficulty, which says when it runs out.
fn supplies(outcome: Outcome) -> Text {
  rows: List<List<Text>> = outcome.supplies()
    .map(supply => [supply.difficulty, "{supply.unused} unused", describe(supply.shortage)])

  unicode.format_table(rows, [:left, :right])
}

fn describe(shortage: Shortage?) -> Text {
  some(Shortage { day, held_back }) = shortage else return "doesn't run out"
  if held_back == 0 { return "runs out on {date(day)}" }
  "runs out on {date(day)}, with {held_back} held back for spacing"
}

pub fn whole(outcome: Outcome) -> Text {
  sections = [dates(outcome), unpublishable_files(outcome), supplies(outcome)]
  sections.filter(section => not section.is_empty()).join("\n")
}

// A line for each entry that hasn't shipped.
pub fn upcoming(entries: Entries, today: Day) -> Text {
  days = entries.keys().filter(day => day > today).sorted()
  unicode.format_table(
    days.map(day => date_row(day, entries[day].difficulty, entries[day].name)),
    [],
  )
}

// A line for each thing that `withdraw`, `place` or `swap` did.
pub fn effects(done: [Effect]) -> Text {
  lines = done.map(effect => match effect {
    :withdrew(entry) => "{effect_on(entry, "withdrew")}\n"
    :removed(entry) => "{effect_on(entry, "removed")}\n"
    :placed(entry) => "{effect_on(entry, "placed")}\n"
    :moved(entry, from) => "{effect_on(entry, "moved")} from {date(from)}\n"
  })

  lines.join("")
}

fn effect_on(entry: Entry, verb: Str) -> Text {
  "{date(entry.day)}: {verb} {printf.replace_control_chars(entry.puzzle.name)}"
}
