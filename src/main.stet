// The command line, and everything that changes the calendar's file.
import cli
import io
import system
import zone
import ./calendar { Calendar, Day, Spacing }
import ./calendar_file { Damaged }
import ./planner
import ./pool { read_pool }
import ./puzzle { Puzzle }
import ./report { Outcome }
import ./request { BadRequest, Request }

// Extends a daily puzzle calendar from a pool of candidates.
type Command =
  | init(calendar: cli.File)                             // start an empty calendar
  | extend(calendar: cli.File, pool: cli.File, Request)  // fill the next open dates

Command is cli.Cli

const needs_attention: u8 = 1
const failed: u8 = 2
const report_lost: u8 = 3

// `extend` doesn't make a missing calendar, or a mistyped path would publish every board again.
fn init(path: Path) -> u8 {
  io.save_new(path, calendar_file.encode(Calendar.new())) catch e {
    return stop(failed, e.unquoted())
  }

  0
}

fn local_today() -> Day {
  zone.local(system.time_zone()).to_local(Clock.now()).date.day_number()
}

fn plan(take before: Calendar, puzzles: [Puzzle], request: Request, today: Day) -> Outcome {
  // No date up to today changes, even from empty to filled.
  claim if succeeds {
    every day: Day {
      day > today or result.after.entries.get(day) == (old before).entries.get(day)
    }
  }

  rules = request.rules()
  span = request.span(today)
  after = planner.extended(before, puzzles, rules, span.first, span.last)
  Outcome { before, after, span, rules }
}

data NoCalendar {}

// Other runs wait from the read to the save, so that two can't give out the same date or board.
fn update_calendar(path: Path, puzzles: [Puzzle], request: Request) -> Outcome {
  // What's saved has all that was read, and adds no repeat and no near board that's too close.
  claim before calendar_file.encode(now) {
    last calendar_file.decode returned was
      and planner.keeps_entries(was.entries, now.entries)
      and planner.adds_no_clash(was.entries, now.entries, Spacing {
        near_cells: request.near_cells,
        gap_days: request.gap_days,
      })
  }

  var latest: Outcome? = none
  io.update(path, found => {
    contents = found else fail NoCalendar {}
    outcome = plan(calendar_file.decode(contents), puzzles, request, local_today())
    updated = if outcome.added_count() == 0 {
      copy contents
    } else {
      calendar_file.encode(outcome.after)
    }

    latest = outcome
    updated
  })

  latest else panic("an update that succeeds has called its closure")
}

fn preview(path: Path, puzzles: [Puzzle], request: Request) -> Outcome {
  contents = io.read(path) catch io.Error { reason: :missing, .. } { fail NoCalendar {} }
  plan(calendar_file.decode(contents), puzzles, request, local_today())
}

fn extend(path: Path, folder: Path, request: Request) -> u8 {
  claim never uses files except [files.read, update_calendar]
  claim if request.dry_run { update_calendar never called }

  pool = read_pool(folder) catch e { return stop(failed, e.unquoted()) }
  for file in pool.rejected {
    io.print_error("puzzles: skipped {file.name}: {file.reason}")
  }

  outcome = (if request.dry_run {
    preview(path, pool.puzzles, request)
  } else {
    update_calendar(path, pool.puzzles, request)
  }) catch e {
    return stop(failed, match e {
      NoCalendar(_) =>
        "{path.display()}: there's no such calendar. To start one, use `puzzles init`"
      Damaged(damage) => "{path.display()}: this isn't a valid calendar: {damage.reason}"
      BadRequest(mistake) => "{mistake.message}"
      zone.UnknownZone(_) => "today's date isn't known, because the time zone in TZ isn't"
      io.Error(failure) => failure.unquoted()
    })
  }

  if request.dry_run {
    io.print_error("puzzles: this is a dry run, so nothing was saved")
  }

  io.write_stdout(report.whole(outcome, pool.puzzles)) catch e {
    return stop(report_lost, "the run finished, but its report was lost: {e.unquoted()}")
  }

  if outcome.empty_count() > 0 or not pool.rejected.is_empty() { needs_attention } else { 0 }
}

// Prints the message on standard error, with any control characters escaped, and returns the code.
fn stop(exit_code: u8, message: Str) -> u8 {
  io.report(exit_code, "puzzles: {system.unquoted_line(message)}")
}

fn main() -> u8 {
  command = cli.read<Command>("puzzles") catch e { return cli.report(e) }
  match command {
    :init(calendar) => init(calendar.path())
    :extend(calendar, pool, request) => extend(calendar.path(), pool.path(), request)
  }
}
