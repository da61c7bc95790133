// Reads and changes the calendar's file, and says what day it is for that calendar.
import io
import system
import tzdata
import zone
import ./calendar { Calendar, Day }
import ./calendar_file
import ./change { Change, Done }
import ./promises { keeps_begun_dates }
import ./settings { Settings }

pub data NoCalendar {}

// The date in the calendar's time zone, or in the machine's if it has none.
pub fn local_today(settings: Settings) -> Day {
  players = if settings.time_zone is some(name) {
    tzdata.load(name) else panic("a ZoneName names a zone")
  } else {
    zone.local(system.time_zone())
  }

  players.to_local(Clock.now()).date.day_number()
}

pub fn read_calendar(path: Path) -> Calendar {
  contents = io.read(path) catch io.Error { reason: :missing, .. } { fail NoCalendar {} }
  calendar_file.decode(contents)
}

// Returns what the change would do to this calendar today, for a dry run.
pub fn preview(take before: Calendar, change: Change) -> Done {
  claim if succeeds {
    last local_today(used) returned today
      and used == result.after().settings
      and result.is_right(change, today)
  }

  settings = change.settings(before.settings)
  change.apply(before, settings, local_today(settings))
}

// Makes the change and saves it. Other commands wait from the read to the save, so that two can't
// give out the same date or board.
pub fn update_calendar(path: Path, change: Change) -> Done {
  claim never uses files except [files.read, io.update]
  claim io.update.calls.size <= 1
  claim if succeeds {
    any today: Day { result.is_right(change, today) }
  }

  var latest: Done? = none
  io.update(path, found => {
    // This closure's result is what's saved, so the claim is about the file's own bytes.
    claim if succeeds {
      found is some(contents)
        and latest is some(done)
        and last local_today(used) returned today
        and used == done.after().settings
        and calendar_file.holds(contents, done.before())
        and calendar_file.holds(result, done.after())
        and done.is_right(change, today)
    }

    claim if succeeds {
      last Clock.now returned now
        and latest is some(done)
        and keeps_begun_dates(done.before(), done.after(), now)
    }

    // That last reading of the date comes once the bytes are ready, however long they took.
    claim if succeeds {
      after Done.contents_after returned _ { local_today called }
    }

    contents = found else fail NoCalendar {}
    loop {
      before = calendar_file.decode(contents)
      settings = change.settings(before.settings)
      today = local_today(settings)
      done = change.apply(before, settings, today)
      updated = done.contents_after(contents)

      // If midnight has passed meanwhile, this may have changed a date that has now shipped.
      if local_today(settings) != today { continue }
      latest = done
      return updated
    }
  })

  latest else panic("an update that succeeds has called its closure")
}
