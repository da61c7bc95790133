// What a run is asked to do, and which dates that lets it fill.
import cli
import time
import ./calendar { Day, GapDays }
import ./likeness { FewCells }
import ./planner { Rules }
import ./puzzle { Difficulty, letters_limit }
import ./settings { SpacingOptions, Settings, ZoneName }

pub type DayCount = Int where it >= 1

pub data Request {
  days: DayCount = 28,  // how many dates to cover
  from: time.Date?,  // the first of them, if that's later than tomorrow
  pattern: Text = "easy,easy,medium,medium,medium,hard,hard",  // the difficulties, from Monday
  spacing: SpacingOptions,
  time_zone: Text? = none,  // the players' zone, such as Asia/Tokyo, which is saved for good
  dry_run: Bool = false,    // print the report, but don't change the calendar
}

pub Request is cli.Cli {
  from as "--from DATE", pattern as "--pattern LIST", time_zone as "--time-zone NAME"
}

// The options of `place` and `swap`. These can't hold a SpacingOptions as a Request does, since
// their help words the spacing differently.
pub data EditOptions {
  // this once, keep boards within this many cells apart; else the calendar's, or 3
  near_cells: FewCells? = none,
  gap_days: GapDays? = none,  // by at least this many days; else the calendar's, or 90
  dry_run: Bool = false,      // print what would happen, but don't change the calendar
}

pub EditOptions is cli.Cli

pub fn EditOptions.spacing(self) -> SpacingOptions {
  SpacingOptions { near_cells: @near_cells, gap_days: @gap_days }
}

pub type BadRequest =
  | unknown_zone(given: Text)
  | other_zone(saved: Text)
  | bad_pattern
  | bad_letters
  | too_far

pub fn BadRequest.message(self) -> Text {
  match self {
    :unknown_zone(given) => "{given} isn't a time zone"
    :other_zone(saved) => "the calendar's time zone is {saved}"
    :bad_pattern => "--pattern has to be seven words with commas between them"
    :bad_letters => "--pattern: {letters_limit}"
    :too_far => "those dates go past the year 9999"
  }
}

// A run keeps the settings that it finds, and saves those that it's given.
pub spec fn Request.leaves(self, was: Settings, now: Settings) -> Bool {
  (was.time_zone is none or now.time_zone == was.time_zone)
    and now.spacing.near_cells == (@spacing.near_cells else was.spacing.near_cells)
    and now.spacing.gap_days == (@spacing.gap_days else was.spacing.gap_days)
    and if @time_zone is some(given) {
      now.time_zone == given
    } else {
      now.time_zone == was.time_zone
    }
}

// Returns the settings that this run goes by, and saves. A zone is never replaced, since one
// further west would open a date that has shipped.
pub fn Request.settings(self, saved: Settings) -> Settings {
  claim if succeeds { @leaves(saved, result) }

  var time_zone = saved.time_zone
  if @time_zone is some(given) {
    name = ZoneName.of(given) else fail BadRequest.unknown_zone(given)
    if time_zone is some(kept) and kept != name { fail BadRequest.other_zone(kept) }
    time_zone = name
  }

  Settings { time_zone, spacing: @spacing.over(saved.spacing) }
}

// The word of --pattern that's for this day. Day 0 was a Thursday.
pub spec fn Request.difficulty_on(self, day: Int) -> [u8] {
  word = @pattern.parts(',').get((day + 3).floor_mod(7)) else return []
  word.trim().lower_ascii()
}

// `settings` are those that this run goes by, so they already have its spacing options.
pub fn Request.rules(self, settings: Settings) -> Rules {
  claim if succeeds {
    result.spacing == settings.spacing.or_defaults()
      and every day: Day { result.difficulty_on(day) == @difficulty_on(day) }
  }

  words = @pattern.split(',').list().map(word => word.trim().lower_ascii())
  if words.size != 7 or words.any(word => word.is_empty()) { fail BadRequest.bad_pattern }

  Rules {
    pattern: words.map(word => Difficulty.of(word) else fail BadRequest.bad_letters),
    spacing: settings.spacing.or_defaults(),
  }
}

pub data Span { first: Day, last: Day }

// The day is one of the --days from tomorrow, or from --from if that's later.
pub spec fn Request.covers(self, day: Int, today: Day) -> Bool {
  first = if @from is some(date) and date.day_number() > today {
    date.day_number()
  } else {
    today + 1
  }

  first <= day < first + @days
}

// Today has shipped, so no option can make a run start before tomorrow.
pub fn Request.span(self, today: Day) -> Span {
  claim if succeeds {
    today < result.first and result.last - result.first + 1 == @days
  }

  claim if succeeds {
    every day: Day { (result.first <= day <= result.last) == @covers(day, today) }
  }

  start = max(today + 1, @from?.day_number() else today)
  first = Day.of(start) else fail BadRequest.too_far
  end = first.checked_add(@days - 1) else fail BadRequest.too_far
  Span { first, last: Day.of(end) else fail BadRequest.too_far }
}
