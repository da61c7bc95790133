// What a command tells the person who ran it. A Refusal, a BadRequest and a BadPuzzle each have
// their messages beside their cases.
import io
import printf
import time
import unicode
import ./amendment { Effect }
import ./calendar { Day, Entries, Entry }
import ./calendar_file { Damaged }
import ./extension { Outcome }
import ./forecast { Shortage }
import ./puzzle { BadPuzzle }
import ./screening { NameClash }
import ./standard_form { Form, standard_form }

const weekdays = ["Mon", "Tue", "Wed", "Thu", "Fri", "Sat", "Sun"]

fn date(day: Day) -> time.Date { time.Date.from_day_number(day) }

fn date_row(day: Day, difficulty: Str, name: Str) -> List<Text> {
  ["{date(day)} {weekdays[date(day).weekday() - 1]}", difficulty, name]
}

// A line for each date that was open, and the totals.
fn dates(outcome: Outcome) -> Text {
  rows = outcome.open_days().map(day => {
    date_row(
      day,
      outcome.rules.difficulty_on(day),
      outcome.after.entries.get(day)?.name else "EMPTY",
    )
  })

  unicode.format_table(rows, [])
    + "{date(outcome.span.first)} to {date(outcome.span.last)}: "
    + "{outcome.added_count()} added, {outcome.empty_count()} empty\n"
}

// Names the files that can't be published: repeats, withdrawn boards, and those with a difficulty
// that no day has.
fn unpublishable_files(outcome: Outcome) -> Text {
  var text = "", first_names = Map<Form, Text>()
  for puzzle in outcome.pool.others {
    reason = if outcome.after.day_of(puzzle.board) is some(day) {
      original = outcome.after.entries[day].name
      if original == puzzle.name { continue }
      "repeats {original}, which has {date(day)}"
    } else if outcome.after.has_withdrawn(puzzle.board) {
      "has a board that was withdrawn"
    } else if not outcome.rules.pattern.has(puzzle.difficulty) {
      "has the difficulty {puzzle.difficulty}, which isn't in the pattern"
    } else {
      original = first_names.get_or_insert(standard_form(puzzle.board), puzzle.name)
      if original == puzzle.name { continue }
      "repeats {original}, so only one of them will be used"
    }

    text.add("{printf.replace_control_chars("{puzzle.name} {reason}")}\n")
  }

  text
}

// A line for each difficulty, which says when it runs out.
fn supplies(outcome: Outcome) -> Text {
  rows: List<List<Text>> = outcome.supplies()
    .map(supply => [supply.difficulty, "{supply.unused} unused", describe(supply.shortage)])

  unicode.format_table(rows, [:left, :right])
}

fn describe(shortage: Shortage?) -> Text {
  some(Shortage { day, held_back }) = shortage else return "doesn't run out"
  if held_back == 0 { return "runs out on {date(day)}" }
  "runs out on {date(day)}, with {held_back} held back for spacing"
}

pub fn whole(outcome: Outcome) -> Text {
  sections = [dates(outcome), unpublishable_files(outcome), supplies(outcome)]
  sections.filter(section => not section.is_empty()).join("\n")
}

// A line for each entry that hasn't shipped.
pub fn upcoming(entries: Entries, today: Day) -> Text {
  days = entries.keys().filter(day => day > today).sorted()
  unicode.format_table(
    days.map(day => date_row(day, entries[day].difficulty, entries[day].name)),
    [],
  )
}

// A line for each thing that `withdraw`, `place` or `swap` did.
pub fn effects(done: [Effect]) -> Text {
  lines = done.map(effect => match effect {
    :withdrew(entry) => "{effect_on(entry, "withdrew")}\n"
    :removed(entry) => "{effect_on(entry, "removed")}\n"
    :placed(entry) => "{effect_on(entry, "placed")}\n"
    :moved(entry, from) => "{effect_on(entry, "moved")} from {date(from)}\n"
  })

  lines.join("")
}

fn effect_on(entry: Entry, verb: Str) -> Text {
  "{date(entry.day)}: {verb} {printf.replace_control_chars(entry.puzzle.name)}"
}

// The rest are for standard error, where each follows the program's name.

pub const dry_run = "this is a dry run, so nothing was saved"
pub const unknown_machine_zone = "today's date isn't known, because the time zone in TZ isn't"

pub fn skipped(name: Str, reason: Str) -> Text {
  "skipped {printf.replace_control_chars(name)}: {reason}"
}

// Nothing says whether the file was edited, or its entry was placed from another of its name.
pub fn name_clash(clash: NameClash) -> Text {
  advice = if clash.has_shipped {
    "rename it to publish it as a new puzzle, or take it out of the pool"
  } else {
    "place it there only if you changed it to replace that board, "
      + "or else rename it or take it out of the pool"
  }

  "{date(clash.latest_day)} has another board under that name; {advice}"
}

pub fn no_calendar(path: Path) -> Text {
  "{path.display()}: there's no such calendar. To start one, use `puzzles init`"
}

pub fn damaged_calendar(path: Path, damage: Damaged) -> Text {
  "{path.display()}: this isn't a valid calendar: {damage.reason}"
}

pub fn bad_puzzle(path: Path, problem: BadPuzzle) -> Text { "{path.display()}: {problem}" }

pub fn lost(error: io.Error) -> Text {
  "the run finished, but its report was lost: {error.unquoted()}"
}
