import ./samples { Case, monday, puzzle }

const entry = `{"date":"2027-01-04","difficulty":"easy","puzzle":"a.txt","rows":["ab","\"\\"]}`

fn file_of(entries: Str) -> Text { "\{\"entries\":[{entries}]}" }

fn problem(contents: Str) -> Text {
  _ = decode(contents) catch e { return e.reason }
  "none"
}

test "an entry has its date, difficulty, name and rows" {
  var calendar = Calendar.new()
  calendar.add(monday, puzzle("a.txt", "easy", `ab/"\`))
  expect decode(file_of(entry)).entries == calendar.entries
  expect encode(calendar).filter(c => not c.is_space()) == file_of(entry).bytes
}

test "a calendar reads back, in order of date" (case: Case) {
  read_back = decode(encode(case.calendar()))
  expect read_back.entries == case.calendar().entries
  expect read_back.entries.keys().is_sorted()
  expect read_back.withdrawn == case.calendar().withdrawn
}

fn file_with_withdrawn(entries: Str) -> Text {
  "\{\"entries\":[{entry}],\"withdrawn\":[{entries}]}"
}

test "withdrawn entries are saved like the others, and may share a date" {
  contents = file_with_withdrawn("{entry},{entry}")
  calendar = decode(contents)
  withdrawn = Entry { day: monday, puzzle: puzzle("a.txt", "easy", `ab/"\`) }
  expect calendar.withdrawn == [withdrawn, withdrawn]
  expect encode(calendar).filter(c => not c.is_space()) == contents.bytes
  expect decode(file_with_withdrawn("")).withdrawn.is_empty()
  expect decode(`{"entries":[],"withdrawn":null}`).withdrawn.is_empty()
}

test "a damaged withdrawn entry is refused too" {
  (part, damage) = each(("ab", "abc"), ("01-04", "02-30"), (`"rows"`, `"note":1,"rows"`))
  expect decode(file_with_withdrawn(entry.replace(part, damage))) fails Damaged { .. }
}

test "a calendar that already has a repeat can be read" {
  expect decode(file_of("{entry},{entry.replace("01-04", "01-05")}")).entries.size == 2
}

test "a damaged calendar is refused" {
  expect problem(file_of("{entry},{entry}")) == "2027-01-04 has two entries"
  expect problem(file_of(entry.replace("ab", "abc"))) == "2027-01-04: row 2 isn't as long as row 1"
  expect problem(file_of(entry.replace("easy", "fácil"))).contains("only the letters a to z")
  expect decode(each("", "\{}", "[]")) fails Damaged { .. }
  expect decode(file_of(entry.replace("01-04", "02-30"))) fails Damaged { .. }
}

test "a field that a save would drop is refused" {
  expect decode(file_of(entry.replace(`"rows"`, `"note":1,"rows"`))) fails Damaged { .. }
}

test "a calendar that's cut short is refused" {
  whole = file_of(entry)
  expect decode(whole[..each(0..whole.size)]) fails Damaged { .. }
}

test "each setting is beside the entries, and is left out until it's given" {
  (fields, settings) = each(
    (`"time_zone":"Asia/Tokyo"`, Settings { time_zone: "Asia/Tokyo" }),
    (`"near_cells":0`, Settings { spacing: SpacingOptions { near_cells: 0 } }),
    (`"gap_days":1`, Settings { spacing: SpacingOptions { gap_days: 1 } }),
    (
      `"near_cells":10,"gap_days":3660`,
      Settings { spacing: SpacingOptions { near_cells: 10, gap_days: 3660 } },
    ),
  )
  contents = "\{{fields},\"entries\":[]}"
  expect decode(contents).settings == settings
  expect encode(decode(contents)).filter(c => not c.is_space()) == contents.bytes
}

test "a saved value that its option would refuse is damage" {
  for (name, values) in [
    ("time_zone", `"Mars/Olympus" "localtime" "" 9 null`),
    ("near_cells", `-1 11 2.5 "three" true null`),
    ("gap_days", `0 3661 90.5 "" [] null`),
  ] {
    for value in values.words() {
      expect decode("\{\"entries\":[],\"{name}\":{value}}") fails Damaged { .. }
    }
  }
}

test "a misspelled setting isn't dropped" {
  expect decode(`{"entries":[],"timezone":"Asia/Tokyo"}`) fails Damaged { .. }
}
