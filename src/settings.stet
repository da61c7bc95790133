// What `extend` was told about a calendar, which holds for every later command.
import tzdata
import ./calendar { GapDays, Spacing }
import ./likeness { FewCells }

// The zones are those that are built into the program, so a name means the same on every machine.
pub type ZoneName = Text where tzdata.load(it) is not none, "isn't a time zone"

// Each is none until it's given.
pub data Settings {
  time_zone: ZoneName? = none,
  near_cells: FewCells? = none,
  gap_days: GapDays? = none,
}

// The spacing options of one command.
pub data GivenSpacing { near_cells: FewCells? = none, gap_days: GapDays? = none }

const default_near_cells: FewCells = 3
const default_gap_days: GapDays = 90

// The spacing that a command keeps to.
pub fn Settings.spacing(self, given: GivenSpacing) -> Spacing {
  Spacing {
    near_cells: given.near_cells else @near_cells else default_near_cells,
    gap_days: given.gap_days else @gap_days else default_gap_days,
  }
}
