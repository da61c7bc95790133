// The command line, and each command's steps and exit code.
import cli
import io
import system
import time
import zone
import ./amendment { Refusal, refuse_if_shipped }
import ./calendar { Calendar, Day }
import ./calendar_file { Damaged }
import ./change { Change, Done }
import ./pool { Rejected, read_pool, read_puzzle }
import ./puzzle { BadPuzzle }
import ./report
import ./request { BadRequest, EditOptions, Request }
import ./screening { NameClash }
import ./settings { Settings, SpacingOptions }
import ./store { NoCalendar, local_today, preview, read_calendar, update_calendar }

// Extends a daily puzzle calendar from a pool of candidates.
type Command =
  | init(calendar: cli.File)                             // start an empty calendar
  | extend(calendar: cli.File, pool: cli.File, Request)  // fill the next open dates
  | list(calendar: cli.File)                             // print the entries after today
  // take a puzzle off its date, and keep it from others
  | withdraw(calendar: cli.File, date: time.Date)
  // put a file's puzzle on a date
  | place(calendar: cli.File, date: time.Date, file: cli.File, EditOptions)
  // exchange the puzzles of two dates
  | swap(calendar: cli.File, date1: time.Date, date2: time.Date, EditOptions)

Command is cli.Cli

fn Command.calendar(self) -> Path {
  match self {
    :init(calendar)
      | :extend(calendar, _, _)
      | :list(calendar)
      | :withdraw(calendar, _)
      | :place(calendar, _, _, _)
      | :swap(calendar, _, _, _) => calendar.path()
  }
}

// There are two ways to write a file, and `io.save_new` can't change one that exists.
claim never uses files except [files.read, io.save_new, update_calendar]

// A new calendar is empty.
claim before io.save_new(_, contents, _) {
  any empty: Calendar {
    empty.entries.is_empty()
      and empty.withdrawn.is_empty()
      and empty.settings == Settings {}
      and calendar_file.holds(contents, empty)
  }
}

// A saved change has the command line's dates and options, and the puzzles that were read, and is
// never a dry run's.
claim before update_calendar(_, change) {
  any cli.read<Command>(_, _, _, _, _) returned command {
    match change {
      :extend(puzzles, request) => command is :extend(_, _, given)
        and given == request
        and not request.dry_run
        and last read_pool returned pool
        and puzzles == pool.puzzles
      :amend(:withdraw(day)) => command is :withdraw(_, date) and day == date.day_number()
      :amend(:place(day, puzzle, given)) => command is :place(_, date, _, options)
        and day == date.day_number()
        and given == SpacingOptions { near_cells: options.near_cells, gap_days: options.gap_days }
        and not options.dry_run
        and last read_puzzle returned found
        and puzzle == found
      :amend(:swap(one, another, given)) => command is :swap(_, date1, date2, options)
        and one == date1.day_number()
        and another == date2.day_number()
        and given == SpacingOptions { near_cells: options.near_cells, gap_days: options.gap_days }
        and not options.dry_run
    }
  }
}

// Placing a puzzle removes the entries that have its name, so that has to be one that a designer
// chose, and never one such as stdin or 63, which any piped puzzle gets.
claim before update_calendar(_, change) {
  if change is :amend(:place(_, puzzle, _)) { puzzle.name.lower_ascii().ends_with(".txt") }
}

const needs_attention: u8 = 1
const failed: u8 = 2
const report_lost: u8 = 3

// `extend` doesn't make a missing calendar, or a mistyped path would publish every board again.
fn init(path: Path) -> u8 {
  io.save_new(path, calendar_file.encode(Calendar.new()))
  0
}

fn extend(path: Path, folder: Path, request: Request) -> u8 {
  claim never uses files except [files.read, update_calendar]
  claim if request.dry_run { update_calendar never called }

  // A script that runs this every night can rely on the exit code to show an empty date.
  claim if succeeds and result <= needs_attention {
    last read_pool returned found
      and (if request.dry_run {
        last preview returned :extended(previewed)
          and (result == 0)
            == (previewed.is_full()
              and previewed.pool.name_clashes.is_empty()
              and found.rejected.is_empty())
      } else {
        last update_calendar returned :extended(saved)
          and (result == 0)
            == (saved.is_full()
              and saved.pool.name_clashes.is_empty()
              and found.rejected.is_empty())
      })
  }

  // Unless the run fails, each file that it skips is named, even if the report is then lost.
  claim if succeeds {
    last read_pool returned found
      and report_rejected(found.rejected) called
      and (if request.dry_run {
        last preview returned :extended(previewed)
          and report_name_clashes(previewed.pool.name_clashes) called
      } else {
        last update_calendar returned :extended(saved)
          and report_name_clashes(saved.pool.name_clashes) called
      })
  }

  pool = read_pool(folder)
  report_rejected(pool.rejected)

  change = Change.extend(pool.puzzles, request)
  done = if request.dry_run {
    preview(read_calendar(path), change)
  } else {
    update_calendar(path, change)
  }

  :extended(outcome) = done else panic("this change extends the calendar")
  report_name_clashes(outcome.pool.name_clashes)
  if request.dry_run { warn(report.dry_run) }

  if not print_report(report.whole(outcome)) { return report_lost }

  skipped_any = not pool.rejected.is_empty() or not outcome.pool.name_clashes.is_empty()
  if outcome.empty_count() > 0 or skipped_any { needs_attention } else { 0 }
}

fn report_rejected(files: [Rejected]) {
  claim every file in files { report_skipped(file.name, file.reason) called }

  for file in files { report_skipped(file.name, file.reason) }
}

fn report_name_clashes(files: [NameClash]) {
  claim every file in files { report_skipped(file.name, _) called }

  for file in files { report_skipped(file.name, report.name_clash(file)) }
}

fn report_skipped(name: Str, reason: Str) { warn(report.skipped(name, reason)) }

fn list(path: Path) -> u8 {
  claim never uses files except [files.read]

  found = read_calendar(path)
  lines = report.upcoming(found.entries, local_today(found.settings))
  if print_report(lines) { 0 } else { report_lost }
}

fn withdraw(path: Path, day: Day) -> u8 {
  done = update_calendar(path, :amend(:withdraw(day)))
  print_effects(done, is_dry_run: false)
}

fn place(path: Path, day: Day, file: Path, options: EditOptions) -> u8 {
  claim never uses files except [files.read, update_calendar]
  claim if options.dry_run { update_calendar never called }

  // FILE may be slow to read, so it comes before this run's turn, but after these refusals.
  found = read_calendar(path)
  refuse_if_shipped(day, local_today(found.settings))
  puzzle = read_puzzle(file) catch BadPuzzle(problem) {
    return stop(failed, report.bad_puzzle(file, problem))
  }

  // A dry run doesn't read the calendar again, since it may be a pipe.
  change = Change.amend(:place(day, puzzle, options.spacing()))
  done = if options.dry_run { preview(found, change) } else { update_calendar(path, change) }
  print_effects(done, options.dry_run)
}

fn swap(path: Path, one: Day, another: Day, options: EditOptions) -> u8 {
  claim never uses files except [files.read, update_calendar]
  claim if options.dry_run { update_calendar never called }

  change = Change.amend(:swap(one, another, options.spacing()))
  done = if options.dry_run {
    preview(read_calendar(path), change)
  } else {
    update_calendar(path, change)
  }

  print_effects(done, options.dry_run)
}

// Prints what an amendment did, and returns the exit code.
fn print_effects(done: Done, is_dry_run: Bool) -> u8 {
  :amended(amended) = done else panic("only an amendment has effects")
  if is_dry_run { warn(report.dry_run) }
  lines = report.effects(amended.effects)
  if print_report(lines) { return 0 }

  // Nothing else may say which entries went, so lines that are lost go to standard error.
  io.print_error(lines.trim_suffix("\n"))
  report_lost
}

// Returns false if the report was lost, and says so on standard error.
fn print_report(text: Str) -> Bool {
  io.write_stdout(text) catch e {
    _ = stop(report_lost, report.lost(e))
    return false
  }

  true
}

fn warn(message: Str) { io.print_error("puzzles: {message}") }

// Prints the message on standard error, with any control characters escaped, and returns the code.
fn stop(exit_code: u8, message: Str) -> u8 {
  io.report(exit_code, "puzzles: {system.unquoted_line(message)}")
}

fn run(command: Command) -> u8 {
  path = command.calendar()
  match command {
    :init(_) => init(path)
    :extend(_, pool, request) => extend(path, pool.path(), request)
    :list(_) => list(path)
    :withdraw(_, date) => withdraw(path, date.day_number())
    :place(_, date, file, options) => place(path, date.day_number(), file.path(), options)
    :swap(_, date1, date2, options) => swap(path, date1.day_number(), date2.day_number(), options)
  }
}

fn main() -> u8 {
  // So a script never takes a command that failed for one that finished.
  claim run never failed or result == failed

  command = cli.read<Command>("puzzles") catch e { return cli.report(e) }
  run(command) catch e {
    stop(failed, match e {
      NoCalendar(_) => report.no_calendar(command.calendar())
      Damaged(damage) => report.damaged_calendar(command.calendar(), damage)
      BadRequest(mistake) => mistake.message()
      Refusal(refusal) => refusal.message()
      zone.UnknownZone(_) => report.unknown_machine_zone
      io.Error(error) => error.unquoted()
    })
  }
}
