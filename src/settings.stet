// What `extend` was told about a calendar, which holds for every later command.
import tzdata

// The zones are those that are built into the program, so a name means the same on every machine.
pub type ZoneName = Text where tzdata.load(it) is not none, "isn't a time zone"

// Each is none until it's given.
pub data Settings { time_zone: ZoneName? = none }
