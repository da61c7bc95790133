// The command line, and everything that changes the calendar's file.
import cli
import io
import system
import time
import tzdata
import zone
import ./amendment { Amended, Amendment, Refusal, refuse_if_shipped }
import ./calendar { Calendar, Day }
import ./calendar_file { Damaged }
import ./extension { Outcome, plan }
import ./planner
import ./pool { Rejected, read_pool, read_puzzle }
import ./promises { is_as_requested, is_on_schedule, keeps_begun_dates }
import ./puzzle { BadPuzzle, Puzzle }
import ./report
import ./request { BadRequest, EditOptions, Request }
import ./screening { NameClash }
import ./settings { SpacingOptions, Settings }

// Extends a daily puzzle calendar from a pool of candidates.
type Command =
  | init(calendar: cli.File)                             // start an empty calendar
  | extend(calendar: cli.File, pool: cli.File, Request)  // fill the next open dates
  | list(calendar: cli.File)                             // print the entries after today
  // take a puzzle off its date, and keep it from others
  | withdraw(calendar: cli.File, date: time.Date)
  // put a file's puzzle on a date
  | place(calendar: cli.File, date: time.Date, file: cli.File, EditOptions)
  // exchange the puzzles of two dates
  | swap(calendar: cli.File, date1: time.Date, date2: time.Date, EditOptions)

Command is cli.Cli

fn Command.calendar(self) -> Path {
  match self {
    :init(calendar)
      | :extend(calendar, _, _)
      | :list(calendar)
      | :withdraw(calendar, _)
      | :place(calendar, _, _, _)
      | :swap(calendar, _, _, _) => calendar.path()
  }
}

// There are three ways to write a file, and `io.save_new` can't change one that exists.
claim never uses files except [files.read, io.save_new, update_calendar, amend_calendar]

// A new calendar is empty.
claim before io.save_new(_, contents, _) {
  any empty: Calendar {
    empty.entries.is_empty()
      and empty.withdrawn.is_empty()
      and empty.settings == Settings {}
      and calendar_file.holds(contents, empty)
  }
}

// It's given the command line's options and the puzzles that were read, and never in a dry run.
claim before update_calendar(_, puzzles, request) {
  last read_pool returned pool
    and puzzles == pool.puzzles
    and not request.dry_run
    and any cli.read<Command>(_, _, _, _, _) returned command {
      command is :extend(_, _, given) and given == request
    }
}

// It's given the command line's dates and options, and the puzzle that was read, and never in a dry
// run.
claim before amend_calendar(_, amendment) {
  any cli.read<Command>(_, _, _, _, _) returned command {
    match amendment {
      :withdraw(day) => command is :withdraw(_, date) and day == date.day_number()
      :place(day, puzzle, given) => command is :place(_, date, _, options)
        and day == date.day_number()
        and given == SpacingOptions { near_cells: options.near_cells, gap_days: options.gap_days }
        and not options.dry_run
        and last read_puzzle returned found
        and puzzle == found
      :swap(one, another, given) => command is :swap(_, date1, date2, options)
        and one == date1.day_number()
        and another == date2.day_number()
        and given == SpacingOptions { near_cells: options.near_cells, gap_days: options.gap_days }
        and not options.dry_run
    }
  }
}

// Placing a puzzle removes the entries that have its name, so that has to be one that a designer
// chose, and never one such as stdin or 63, which any piped puzzle gets.
claim before amend_calendar(_, amendment) {
  if amendment is :place(_, puzzle, _) { puzzle.name.lower_ascii().ends_with(".txt") }
}

const needs_attention: u8 = 1
const failed: u8 = 2
const report_lost: u8 = 3

// `extend` doesn't make a missing calendar, or a mistyped path would publish every board again.
fn init(path: Path) -> u8 {
  io.save_new(path, calendar_file.encode(Calendar.new()))
  0
}

// The date in the calendar's time zone, or in the machine's if it has none.
fn local_today(settings: Settings) -> Day {
  players = if settings.time_zone is some(name) {
    tzdata.load(name) else panic("a ZoneName names a zone")
  } else {
    zone.local(system.time_zone())
  }

  players.to_local(Clock.now()).date.day_number()
}

// A run that changes nothing leaves the file as it is, however it's laid out.
fn contents_after(outcome: Outcome, contents: [u8]) -> List<u8> {
  proved require calendar_file.holds(contents, outcome.before)
  proved require planner.keeps_entries(outcome.before.entries, outcome.after.entries)
  proved require outcome.after.withdrawn == outcome.before.withdrawn
  claim calendar_file.holds(result, outcome.after)

  proof pigeonhole(outcome.before.entries.keys(), day => day, outcome.after.entries.keys())
  is_same = outcome.added_count() == 0 and outcome.after.settings == outcome.before.settings
  if is_same { copy contents } else { calendar_file.encode(outcome.after) }
}

data NoCalendar {}

fn read_calendar(path: Path) -> Calendar {
  contents = io.read(path) catch io.Error { reason: :missing, .. } { fail NoCalendar {} }
  calendar_file.decode(contents)
}

// Other runs wait from the read to the save, so that two can't give out the same date or board.
fn update_calendar(path: Path, puzzles: [Puzzle], request: Request) -> Outcome {
  claim never uses files except [files.read, io.update]
  claim io.update.calls.size <= 1
  claim if succeeds {
    planner.keeps_entries(result.before.entries, result.after.entries)
      and any today: Day { is_on_schedule(result, puzzles, request, today) }
  }

  var latest: Outcome? = none
  io.update(path, found => {
    // This closure's result is what's saved, so the claim is about the file's own bytes.
    claim if succeeds {
      found is some(contents)
        and latest is some(outcome)
        and last local_today(used) returned today
        and used == outcome.after.settings
        and calendar_file.holds(contents, outcome.before)
        and calendar_file.holds(result, outcome.after)
        and is_as_requested(outcome.before, outcome.after, puzzles, request, today)
        and is_on_schedule(outcome, puzzles, request, today)
    }

    claim if succeeds {
      last Clock.now returned now
        and latest is some(outcome)
        and keeps_begun_dates(outcome.before, outcome.after, now)
    }

    // That last reading of the date comes once the bytes are ready, however long they took.
    claim if succeeds {
      after contents_after returned _ { local_today called }
    }

    contents = found else fail NoCalendar {}
    loop {
      before = calendar_file.decode(contents)
      settings = request.settings(before.settings)
      today = local_today(settings)
      outcome = plan(before, puzzles, request, settings, today)
      updated = contents_after(outcome, contents)

      // If midnight has passed meanwhile, the plan may fill a date that has now shipped.
      if local_today(settings) != today { continue }
      latest = outcome
      return updated
    }
  })

  latest else panic("an update that succeeds has called its closure")
}

fn preview(path: Path, puzzles: [Puzzle], request: Request) -> Outcome {
  claim if succeeds {
    last local_today(used) returned today
      and used == result.after.settings
      and is_as_requested(result.before, result.after, puzzles, request, today)
      and is_on_schedule(result, puzzles, request, today)
  }

  before = read_calendar(path)
  settings = request.settings(before.settings)
  plan(before, puzzles, request, settings, local_today(settings))
}

fn extend(path: Path, folder: Path, request: Request) -> u8 {
  claim never uses files except [files.read, update_calendar]
  claim if request.dry_run { update_calendar never called }

  // A script that runs this every night can rely on the exit code to show an empty date.
  claim if succeeds and result <= needs_attention {
    last read_pool returned found
      and (if request.dry_run {
        last preview returned previewed
          and (result == 0)
            == (previewed.is_full()
              and previewed.pool.name_clashes.is_empty()
              and found.rejected.is_empty())
      } else {
        last update_calendar returned saved
          and (result == 0)
            == (saved.is_full()
              and saved.pool.name_clashes.is_empty()
              and found.rejected.is_empty())
      })
  }

  // Unless the run fails, each file that it skips is named, even if the report is then lost.
  claim if succeeds {
    last read_pool returned found
      and report_rejected(found.rejected) called
      and (if request.dry_run {
        last preview returned previewed and report_name_clashes(previewed.pool.name_clashes) called
      } else {
        last update_calendar returned saved and report_name_clashes(saved.pool.name_clashes) called
      })
  }

  pool = read_pool(folder)
  report_rejected(pool.rejected)

  outcome = if request.dry_run {
    preview(path, pool.puzzles, request)
  } else {
    update_calendar(path, pool.puzzles, request)
  }

  report_name_clashes(outcome.pool.name_clashes)
  if request.dry_run { warn(report.dry_run) }

  if not print_report(report.whole(outcome)) { return report_lost }

  skipped_any = not pool.rejected.is_empty() or not outcome.pool.name_clashes.is_empty()
  if outcome.empty_count() > 0 or skipped_any { needs_attention } else { 0 }
}

fn report_rejected(files: [Rejected]) {
  claim every file in files { report_skipped(file.name, file.reason) called }

  for file in files { report_skipped(file.name, file.reason) }
}

fn report_name_clashes(files: [NameClash]) {
  claim every file in files { report_skipped(file.name, _) called }

  for file in files { report_skipped(file.name, report.name_clash(file)) }
}

fn report_skipped(name: Str, reason: Str) { warn(report.skipped(name, reason)) }

fn list(path: Path) -> u8 {
  claim never uses files except [files.read]

  found = read_calendar(path)
  lines = report.upcoming(found.entries, local_today(found.settings))
  if print_report(lines) { 0 } else { report_lost }
}

// Takes turns with other runs, and minds midnight, just as `update_calendar` does.
fn amend_calendar(path: Path, amendment: Amendment) -> Amended {
  claim never uses files except [files.read, io.update]
  claim io.update.calls.size <= 1
  claim if succeeds {
    any today: Day { result.is_right(amendment, today) }
  }

  var latest: Amended? = none
  io.update(path, found => {
    claim if succeeds {
      found is some(contents)
        and latest is some(amended)
        and last local_today(used) returned today
        and used == amended.before.settings
        and calendar_file.holds(contents, amended.before)
        and calendar_file.holds(result, amended.after)
        and amended.is_right(amendment, today)
    }

    claim if succeeds {
      last Clock.now returned now
        and latest is some(amended)
        and keeps_begun_dates(amended.before, amended.after, now)
    }

    claim if succeeds {
      after calendar_file.encode returned _ { local_today called }
    }

    contents = found else fail NoCalendar {}
    loop {
      before = calendar_file.decode(contents)
      today = local_today(before.settings)
      amended = amendment.apply(before, today)
      updated = calendar_file.encode(amended.after)
      if local_today(amended.before.settings) != today { continue }
      latest = amended
      return updated
    }
  })

  latest else panic("an update that succeeds has called its closure")
}

fn withdraw(path: Path, day: Day) -> u8 {
  amended = amend_calendar(path, :withdraw(day))
  print_changes(report.effects(amended.effects))
}

fn place(path: Path, day: Day, file: Path, options: EditOptions) -> u8 {
  claim never uses files except [files.read, amend_calendar]
  claim if options.dry_run { amend_calendar never called }

  // FILE may be slow to read, so it comes before this run's turn, but after these refusals.
  found = read_calendar(path)
  refuse_if_shipped(day, local_today(found.settings))
  puzzle = read_puzzle(file) catch BadPuzzle(problem) {
    return stop(failed, report.bad_puzzle(file, problem))
  }

  amend_and_report(path, :place(day, puzzle, options.spacing()), options.dry_run, found)
}

fn swap(path: Path, one: Day, another: Day, options: EditOptions) -> u8 {
  claim never uses files except [files.read, amend_calendar]
  claim if options.dry_run { amend_calendar never called }

  amend_and_report(path, :swap(one, another, options.spacing()), options.dry_run)
}

// A dry run goes by the calendar that was `found`, if it has been read, since it may be a pipe.
fn amend_and_report(
  path: Path,
  amendment: Amendment,
  is_dry_run: Bool,
  take found: Calendar? = none,
) -> u8 {
  amended = if is_dry_run {
    before = found else read_calendar(path)
    today = local_today(before.settings)
    amendment.apply(before, today)
  } else {
    amend_calendar(path, amendment)
  }

  if is_dry_run { warn(report.dry_run) }
  print_changes(report.effects(amended.effects))
}

// Nothing else may say which entries went, so lines that are lost go to standard error.
fn print_changes(lines: Str) -> u8 {
  if print_report(lines) { return 0 }
  io.print_error(lines.trim_suffix("\n"))
  report_lost
}

// Returns false if the report was lost, and says so on standard error.
fn print_report(text: Str) -> Bool {
  io.write_stdout(text) catch e {
    _ = stop(report_lost, report.lost(e))
    return false
  }

  true
}

fn warn(message: Str) { io.print_error("puzzles: {message}") }

// Prints the message on standard error, with any control characters escaped, and returns the code.
fn stop(exit_code: u8, message: Str) -> u8 {
  io.report(exit_code, "puzzles: {system.unquoted_line(message)}")
}

fn run(command: Command) -> u8 {
  path = command.calendar()
  match command {
    :init(_) => init(path)
    :extend(_, pool, request) => extend(path, pool.path(), request)
    :list(_) => list(path)
    :withdraw(_, date) => withdraw(path, date.day_number())
    :place(_, date, file, options) => place(path, date.day_number(), file.path(), options)
    :swap(_, date1, date2, options) => swap(path, date1.day_number(), date2.day_number(), options)
  }
}

fn main() -> u8 {
  claim run never failed or result == failed

  command = cli.read<Command>("puzzles") catch e { return cli.report(e) }
  run(command) catch e {
    stop(failed, match e {
      NoCalendar(_) => report.no_calendar(command.calendar())
      Damaged(damage) => report.damaged_calendar(command.calendar(), damage)
      BadRequest(mistake) => mistake.message()
      Refusal(refusal) => refusal.message()
      zone.UnknownZone(_) => report.unknown_machine_zone
      io.Error(error) => error.unquoted()
    })
  }
}
