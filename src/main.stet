// The command line, and everything that changes the calendar's file.
import cli
import io
import system
import ./calendar { Calendar }
import ./calendar_file

// Extends a daily puzzle calendar from a pool of candidates.
type Command =
  | init(calendar: cli.File)  // start an empty calendar

Command is cli.Cli

// `extend` doesn't make a missing calendar, or a mistyped path would publish every board again.
fn init(path: Path) -> u8 {
  io.save_new(path, calendar_file.encode(Calendar.new())) catch e { return stop(2, e.unquoted()) }
  0
}

// Prints the message on standard error, with any control characters escaped, and returns the code.
fn stop(exit_code: u8, message: Str) -> u8 {
  io.report(exit_code, "puzzles: {system.unquoted_line(message)}")
}

fn main() -> u8 {
  command = cli.read<Command>("puzzles") catch e { return cli.report(e) }
  match command {
    :init(calendar) => init(calendar.path())
  }
}
