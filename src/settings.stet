// What `extend` was told about a calendar, which holds for every later command.
import cli
import tzdata
import ./calendar { GapDays, Spacing }
import ./likeness { FewCells }

// The zones are those that are built into the program, so a name means the same on every machine.
pub type ZoneName = Text where tzdata.load(it) is not none, "isn't a time zone"

// A spacing as a command is given it, or as a calendar has saved it. Each part is none until it's
// given. The fields' comments are in the help of `extend`.
pub data SpacingOptions {
  // from now on, keep boards within this many cells apart; 3 until it's given
  near_cells: FewCells? = none,
  gap_days: GapDays? = none,  // by at least this many days; 90 until it's given
}

pub SpacingOptions is cli.Cli

// An option that's given comes before the saved one.
pub fn SpacingOptions.over(self, saved: SpacingOptions) -> SpacingOptions {
  SpacingOptions {
    near_cells: @near_cells else saved.near_cells,
    gap_days: @gap_days else saved.gap_days,
  }
}

const default_near_cells: FewCells = 3
const default_gap_days: GapDays = 90

pub fn SpacingOptions.or_defaults(self) -> Spacing {
  Spacing {
    near_cells: @near_cells else default_near_cells,
    gap_days: @gap_days else default_gap_days,
  }
}

pub data Settings { time_zone: ZoneName? = none, spacing: SpacingOptions = SpacingOptions {} }

// The spacing that a command keeps to, if it's given these options.
pub fn Settings.spacing_for(self, given: SpacingOptions) -> Spacing {
  given.over(@spacing).or_defaults()
}
