// These tests run the real main on a simulated machine.
import clock { FakeClock }
import system { FakeDisk, FakeEnv }
import ./samples { monday }
import ./scenes/setup { calendar_json, heart, moment, star }

// No time passes while a scenario computes, so this sets the clock's readings by hand.
test "a date that ships while a run is planning stays empty"
    with Fs, Disk, FileInfo, FileControl = FakeDisk.new(),
      Env = FakeEnv.new(),
      Clock = FakeClock.new() {
  midnight = moment("2027-01-04T00:00:00Z")
  Clock.ms = midnight.ms()
  Clock.now.answer_next(midnight - 1s)

  io.save("cal", calendar_file.encode(Calendar.new()))
  ant = samples.puzzle("ant.txt", "easy", "ab")
  outcome = update_calendar("cal", [ant], Request { days: 1, from: none })
  expect calendar_file.decode(io.read("cal")).entries.keys() == [monday + 1]
  expect outcome.span.first == monday + 1
}

test "a date that ships while it's being amended keeps its puzzle"
    with Fs, Disk, FileInfo, FileControl = FakeDisk.new(),
      Env = FakeEnv.new(),
      Clock = FakeClock.new() {
  was = calendar_json([("2027-01-04", "heart", heart)])
  io.save("cal", was)

  midnight = moment("2027-01-04T00:00:00Z")
  Clock.ms = midnight.ms()
  Clock.now.answer_next(midnight - 1s)
  amendment = each(
    Amendment.withdraw(monday),
    place_on(monday, "star.txt", star),
    Amendment.swap(monday + 1, monday, GivenSpacing {}),
  )
  expect amend_calendar("cal", amendment) fails Refusal.shipped(monday)
  expect io.read_text("cal") == was
}

fn place_on(date: Day, name: Str, picture: Str) -> Amendment {
  :place(date, samples.puzzle(name, "easy", picture), GivenSpacing {})
}

test "a puzzle that ships while it's being moved isn't published twice"
    with Fs, Disk, FileInfo, FileControl = FakeDisk.new(),
      Env = FakeEnv.new(),
      Clock = FakeClock.new() {
  was = calendar_json([("2027-01-04", "heart", heart)])
  io.save("cal", was)

  midnight = moment("2027-01-04T00:00:00Z")
  Clock.ms = midnight.ms()
  Clock.now.answer_next(midnight - 1s)
  expect amend_calendar("cal", place_on(monday + 7, "heart.txt", heart)) fails Refusal.published(_)
  expect io.read_text("cal") == was
}

test "a date that begins for the players during a command stays as it was"
    with Fs, Disk, FileInfo, FileControl = FakeDisk.new(),
      Env = FakeEnv.new(),
      Clock = FakeClock.new() {
  io.save("cal", `{"time_zone":"Asia/Tokyo","entries":[]}`)
  midnight = moment("2027-01-04T00:00:00+09:00")
  Clock.ms = midnight.ms()
  Clock.now.answer_next(midnight - 1s)
  if each(true, false) {
    expect amend_calendar("cal", place_on(monday, "star.txt", star)) fails Refusal.shipped(monday)
  } else {
    _ = update_calendar("cal", [samples.puzzle("ant.txt", "easy", "ab")], Request { from: none })
  }

  expect not calendar_file.decode(io.read("cal")).entries.has(monday)
}
