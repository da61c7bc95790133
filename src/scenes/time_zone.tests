// Which date is today, and how the calendar keeps the players' time zone.
import server/scenarios { check_concurrent, move_clock, read_file, run_command, write_file }
import ../calendar_file
import ../samples { monday }
import ./setup {
  add_puzzle, all_easy, boat, expect_refusal, heart, mended_heart, moment, saved, saved_calendar,
  set_clock, star, with_history, with_pool,
}

test "today is the local date" with scenarios {
  with_pool(() => {
    expect run_command("TZ=LINT-14 extend cal pool --days 1").exit_code == 0
    expect saved() == "01-05 ant"
  })
}

test "a date ships at midnight" with scenarios {
  with_pool(() => {
    (since_noon, expected) = each((12h - 1m, "01-04 ant"), (12h, "01-05 ant"))
    move_clock(since_noon)
    expect run_command("extend cal pool --days 1").exit_code == 0
    expect saved() == expected
  })
}

test "extend saves a time zone even if it adds nothing, but not in a dry run" with scenarios {
  with_history([], () => {
    was = read_file("cal")
    expect run_command("extend cal pool --time-zone Asia/Tokyo --dry-run").exit_code == 1
    expect read_file("cal") == was

    for option in ["--time-zone Asia/Tokyo", "", "--time-zone Asia/Tokyo"] {
      expect run_command("extend cal pool {option}").exit_code == 1
      expect read_file("cal") == "\{\n  \"time_zone\": \"Asia/Tokyo\",\n  \"entries\": []\n}\n"
    }
  })
}

test "extend refuses an unknown time zone, or else one that isn't the calendar's" with scenarios {
  with_pool(() => {
    expect_refusal(
      "extend cal pool --time-zone Asia/Tokyo --days 3000000",
      "those dates go past the year 9999",
    )
    for has_zone in [false, true] {
      if has_zone {
        _ = run_command("extend cal pool --days 1 --time-zone Asia/Tokyo")
      }

      for name in ["Mars/Olympus", "asia/tokyo", "Asia", "JST-9", "localtime", ""] {
        expect_refusal("extend cal pool --time-zone={name}", "{name} isn't a time zone")
      }
    }

    for options in ["UTC", "Japan", "UTC --dry-run"] {
      expect_refusal(
        "extend cal pool --time-zone {options}",
        "the calendar's time zone is Asia/Tokyo",
      )
    }
  })
}

test "a puzzle that has shipped to the players can't be withdrawn from further west"
    with scenarios {
  with_pool(() => {
    expect run_command("extend cal pool --days 2 --time-zone Asia/Tokyo").exit_code == 0
    move_clock(4h)  // It's 01:00 on Monday in Tokyo, and still Sunday in UTC.
    for machine in ["JST-9", "UTC"] {
      expect_refusal("TZ={machine} withdraw cal 2027-01-04", "2027-01-04 has shipped")
    }
  })
}

test "of two runs at once with different time zones, one is refused" with scenarios {
  with_pool(() => {
    check_concurrent(
      "extend cal pool --days 1 --time-zone Asia/Tokyo",
      "extend cal pool --days 2 --time-zone UTC",
    )
    expect saved_calendar().entries.size
      == if saved_calendar().settings.time_zone == "UTC" { 2 } else { 1 }
  })
}

// `rule` is the zone as TZ gives it, and `minutes` is how far ahead of UTC it is in January.
table Region | zone_name: Str       | rule: Str  | minutes: Int {
  kiritimati | "Pacific/Kiritimati" | "LINT-14"  | 840
  sydney     | "Australia/Sydney"   | "AEDT-11"  | 660
  tokyo      | "Asia/Tokyo"         | "JST-9"    | 540
  kathmandu  | "Asia/Kathmandu"     | "NPT-5:45" | 345
  greenwich  | "UTC"                | "UTC"      | 0
  new_york   | "America/New_York"   | "EST5"     | -300
  pago_pago  | "Pacific/Pago_Pago"  | "SST11"    | -660
}

type MinuteOfDay = Int where 0 <= it < 1440
type Verb = extend | list | withdraw | place | swap

// A machine that's none has a TZ that isn't known.
test "on any machine, a command goes as it would where the players are" (
  players: Region,
  machine: Region?,
  minute: MinuteOfDay,
  verb: Verb,
  is_zone_new: Bool,
  is_dry_run: Bool,
  is_for_today: Bool,
) with scenarios {
  with_history([("2027-01-04", "heart", heart), ("2027-01-05", "star", star)], () => {
    add_puzzle("heart", "easy", mended_heart)
    add_puzzle("boat", "easy", boat)
    was = read_file("cal") else panic("there's a calendar")
    write_file("control", was)

    // It's Monday 2027-01-04 for the players.
    midnight = moment("2027-01-04T00:00:00Z")
    set_clock(midnight + 1m * (minute - players.minutes))
    date = if is_for_today { "2027-01-04" } else { "2027-01-05" }
    dry_run = if is_dry_run { "--dry-run" } else { "" }
    arguments = match verb {
      :extend => "pool --days 2 {all_easy} {dry_run}"
      :list => ""
      :withdraw => copy date
      :place => "{date} pool/{if is_for_today { "boat" } else { "heart" }}.txt {dry_run}"
      :swap => "{date} 2027-01-06 {dry_run}"
    }

    var option = "--time-zone {players.zone_name}"
    if not (verb is :extend and is_zone_new) {
      write_file("cal", "\{\"time_zone\":\"{players.zone_name}\",{was[1..]}")
      option = ""
    }

    expect run_command(
      "TZ={machine?.rule else "Nowhere/Land"} {verb.name} cal {arguments} {option}"
    ) == run_command("TZ={players.rule} {verb.name} control {arguments}")
    control = calendar_file.decode(read_file("control") else panic("there's a calendar"))
    expect saved_calendar().entries == control.entries
    expect saved_calendar().entries.get(monday) == samples.puzzle("heart.txt", "easy", heart)
  })
}
