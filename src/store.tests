// No time passes while a scene computes, so these tests of midnight set the clock's readings by
// hand.
import clock { FakeClock }
import system { FakeDisk, FakeEnv }
import ./amendment { Refusal }
import ./request { Request }
import ./samples { monday, puzzle }
import ./scenes/setup { calendar_json, heart, moment, star }
import ./settings { SpacingOptions }

with Fs, Disk, FileInfo, FileControl = FakeDisk.new(), Env = FakeEnv.new(), Clock = FakeClock.new()

// Saves the calendar. The clock's first reading is then a second before Monday begins, at this
// offset from UTC, and the rest are just as it begins.
fn set_up_midnight(contents: Str, offset: Str = "Z") {
  io.save("cal", contents)
  midnight = moment("2027-01-04T00:00:00{offset}")
  Clock.ms = midnight.ms()
  Clock.now.answer_next(midnight - 1s)
}

const ant = puzzle("ant.txt", "easy", "ab")

fn place_on(date: Day, name: Str, picture: Str) -> Change {
  :amend(:place(date, puzzle(name, "easy", picture), SpacingOptions {}))
}

test "a date that ships while a run is planning stays empty" {
  set_up_midnight(calendar_json([]))
  done = update_calendar("cal", :extend([ant], Request { ..request.plain, days: 1 }))
  expect calendar_file.decode(io.read("cal")).entries.keys() == [monday + 1]
  expect done is :extended(outcome) and outcome.span.first == monday + 1
}

test "a date that ships while it's being amended keeps its puzzle" {
  was = calendar_json([("2027-01-04", "heart", heart)])
  set_up_midnight(was)
  change = each(
    Change.amend(:withdraw(monday)),
    place_on(monday, "star.txt", star),
    Change.amend(:swap(monday + 1, monday, SpacingOptions {})),
  )
  expect update_calendar("cal", change) fails Refusal.shipped(monday)
  expect io.read_text("cal") == was
}

test "a puzzle that ships while it's being moved isn't published twice" {
  was = calendar_json([("2027-01-04", "heart", heart)])
  set_up_midnight(was)
  expect update_calendar("cal", place_on(monday + 7, "heart.txt", heart)) fails Refusal.published(_)
  expect io.read_text("cal") == was
}

test "a date that begins for the players during a command stays as it was" {
  set_up_midnight(`{"time_zone":"Asia/Tokyo","entries":[]}`, "+09:00")
  if each(true, false) {
    expect update_calendar("cal", place_on(monday, "star.txt", star)) fails Refusal.shipped(monday)
  } else {
    _ = update_calendar("cal", :extend([ant], request.plain))
  }

  expect not calendar_file.decode(io.read("cal")).entries.has(monday)
}
