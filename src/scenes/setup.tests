// What the tests in this folder share. They run the real main on a simulated machine, where the
// calendar is the file cal, and the pool is the folder pool.
import time
import server/scenarios { CommandResult, move_clock, read_file, run_command, write_file }
import ../calendar { Calendar }
import ../calendar_file
import ../main
import ../model
import ../puzzle { Puzzle }
import ../samples { Case }

// A picture has slashes between its rows.
pub const boat = "..R../..RR./..R../BBBBB/.BBB."
pub const star = "..Y../YYYYY/.Y.Y."
pub const target = "RRRRR/RYYYR/RYBYR/RYYYR/RRRRR"
pub const tree = "..G../.GGG./GGGGG/..B../..B.."

// The turned heart repeats the first, and the mended one is a cell away from it.
pub const heart = ".R.R./RRRRR/.RRR./..R.R"
pub const turned_heart = "##g#/#ggg/ggg#/#ggg/g#g#"
pub const mended_heart = ".R.R./RRRRR/.RRR./..R.."

// These have a row more than those, and are a cell apart too.
pub const tall_heart = ".R.R./RRRRR/RRRRR/.RRR./..R.."
pub const broken_heart = ".R.R./RRRRR/RRRRR/.RRR./..R.R"

pub const house = "..R../.RRR./RRRRR/.YYY./.YBY."
pub const night_house = "..B../.BBB./BBBBB/.GYG./.GKG."

// Every scene starts at noon UTC on Sunday 2027-01-03, the day before `monday`.
pub fn with_tool(scene: fn()) {
  scenarios.run(main.main, autostart: false, () => {
    set_clock(moment("2027-01-03T12:00:00Z"))
    scene()
  })
}

// Starts with an empty calendar and four unlike puzzles.
pub fn with_pool(scene: fn()) {
  with_tool(() => {
    add_puzzle("ant", "easy", "aabb/ccaa/bbcc")
    add_puzzle("bee", "easy", "ab/ba")
    add_puzzle("cat", "medium", "abc/abc")
    add_puzzle("dog", "hard", "abcde")
    expect run_command("init cal") == CommandResult {}
    scene()
  })
}

// Starts with an empty pool, and a calendar that has these dates, names and pictures, in this
// order.
pub fn with_history(history: [(Str, Str, Str)], withdrawn: [(Str, Str, Str)] = [], scene: fn()) {
  with_tool(() => {
    write_file("cal", calendar_json(history, withdrawn))
    write_file("pool/.keep", "")
    scene()
  })
}

// Starts with a generated calendar and pool.
pub fn with_case(case: Case, scene: fn()) {
  with_tool(() => {
    write_file("cal", calendar_file.encode(case.calendar()))
    write_pool("pool", case.pool())
    scene()
  })
}

pub const place_tree = "place cal 2035-12-25 holidays/tree.txt"

// Christmas has a star. The tree is in January, and its file has been corrected.
pub fn with_christmas(scene: fn()) {
  history = [
    ("2020-01-04", "target", target),
    ("2035-01-01", "boat", boat),
    ("2035-01-04", "tree", "..G../.GGG./GGGG./..B../..B.."),
    ("2035-12-25", "star", star),
  ]

  with_history(history, () => {
    write_puzzle("holidays/tree.txt", "medium", tree)
    add_puzzle("boat", "easy", boat)
    add_puzzle("star", "easy", star)
    scene()
  })
}

// Tuesday's heart has a stray cell. Its file has been corrected, and cupid.txt repeats the old one.
pub fn with_broken_heart(scene: fn()) {
  history = [
    ("2020-01-04", "target", target),
    ("2035-01-01", "boat", boat),
    ("2035-01-02", "heart", broken_heart),
  ]

  with_history(history, () => {
    add_puzzle("boat", "easy", boat)
    add_puzzle("heart", "easy", tall_heart)
    add_puzzle("cupid", "easy", "g#g##/#ggg#/ggggg/ggggg/#g#g#")
    add_puzzle("star", "easy", star)
    scene()
  })
}

// The demo's two houses are one cell apart, and the first of them has 2035-01-03.
pub fn with_houses(scene: fn()) {
  with_history([("2035-01-03", "house-at-night", night_house)], () => {
    add_puzzle("house-at-night", "medium", night_house)
    add_puzzle("house", "medium", house)
    scene()
  })
}

pub fn moment(text: Str) -> Moment { time.parse(text) else panic("that's a time") }

pub fn set_clock(to: Moment) { move_clock(to - Clock.now()) }

// Neither the difficulty nor the picture has to be valid.
pub fn write_puzzle(path: Str, difficulty: Str, picture: Str) {
  write_file(path, "difficulty: {difficulty}\n{picture.replace("/", "\n")}\n")
}

pub fn add_puzzle(name: Str, difficulty: Str, picture: Str) {
  write_puzzle("pool/{name}.txt", difficulty, picture)
}

pub fn write_pool(folder: Str, files: [Puzzle]) {
  write_file("{folder}/.keep", "")
  for file in files {
    write_puzzle("{folder}/{file.name}", file.difficulty, file.board.rows().join("/"))
  }
}

pub fn calendar_json(history: [(Str, Str, Str)], withdrawn: [(Str, Str, Str)] = []) -> Text {
  rest = if withdrawn.is_empty() { "" } else { ",\"withdrawn\":{entries_json(withdrawn)}" }
  "\{\"entries\":{entries_json(history)}{rest}}"
}

fn entries_json(history: [(Str, Str, Str)]) -> Text {
  entries = history.map(((date, name, picture)) => {
    rows = picture.split('/').map(row => "\"{row}\"").join(",")
    "\{\"date\":\"{date}\",\"difficulty\":\"easy\",\"puzzle\":\"{name}.txt\",\"rows\":[{rows}]}"
  })

  "[{entries.join(",")}]"
}

pub const all_easy = "--pattern easy,easy,easy,easy,easy,easy,easy"

pub fn options_of(case: Case) -> Text { "{pattern_of(case)} {words_of(spacing_of(case))}" }

pub fn pattern_of(case: Case) -> Text { "--pattern {case.week.map(level => level.name).join(",")}" }

pub fn spacing_of(case: Case) -> model.Options {
  model.Options { near_cells: case.near_cells, gap_days: case.gap_days }
}

pub fn words_of(given: model.Options) -> Text {
  (given.near_cells.map(cells => "--near-cells {cells} ") else "")
    + (given.gap_days.map(days => "--gap-days {days}") else "")
}

pub fn saved_calendar() -> Calendar {
  calendar_file.decode(read_file("cal") else panic("there's a calendar"))
}

// Lists what the calendar's file holds, as in "01-04 ant".
pub fn saved() -> Text {
  saved_calendar().entries
    .map((number, puzzle) => {
      "{"{time.Date.from_day_number(number)}"[5..]} {puzzle.name.trim_suffix(".txt")}"
    })
    .join(", ")
}

pub fn refusal(message: Str) -> CommandResult {
  CommandResult { exit_code: 2, stderr: "puzzles: {message}\n" }
}

// Runs a command that has to be refused with this message, and to leave the calendar as it was.
pub fn expect_refusal(command: Str, message: Str) {
  was = read_file("cal")
  expect run_command(command) == refusal(message)
  expect read_file("cal") == was
}

pub const dry_run_line = "puzzles: this is a dry run, so nothing was saved\n"

pub const rename_it = "rename it to publish it as a new puzzle, or take it out of the pool"
pub const place_it = "place it there only if you changed it to replace that board, or else rename it or take it out of the pool"

pub fn name_clash_line(name: Str, date: Str, advice: Str) -> Text {
  "puzzles: skipped {name}.txt: {date} has another board under that name; {advice}\n"
}
