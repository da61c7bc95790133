// What `swap` does.
import server/scenarios {
  CommandResult, check_all_or_nothing, check_concurrent, move_clock, read_file, run_command,
  start_command, write_file,
}
import ./setup {
  add_puzzle, boat, dry_run_line, expect_refusal, heart, mended_heart, saved, star, tall_heart,
  target, tree, turned_heart, with_history, with_pool, write_puzzle,
}

const swap_tree = "swap cal 2035-01-04 2035-01-02"

const swap_lines =
  "2035-01-02: moved tree.txt from 2035-01-04\n2035-01-04: moved heart.txt from 2035-01-02\n"

// The first week of 2035 has a boat, a heart and a medium tree, and a star has been withdrawn.
fn with_new_year(scene: fn()) {
  history = [
    ("2020-01-04", "target", target),
    ("2035-01-01", "boat", boat),
    ("2035-01-02", "heart", tall_heart),
  ]

  with_history(history, withdrawn: [("2035-01-08", "star", star)], () => {
    write_puzzle("tree.txt", "medium", tree)
    expect run_command("place cal 2035-01-04 tree.txt").exit_code == 0
    add_puzzle("ant", "easy", "ss#ss/#####/s#s#s")
    add_puzzle("boat", "easy", boat)
    add_puzzle("kite", "easy", ".P./PPP/.P./.t./t../.t.")
    scene()
  })
}

test "swap trades two puzzles or moves one, and extend fills the date that it leaves"
    with scenarios {
  with_new_year(() => {
    expect run_command(each(swap_tree, "swap cal 2035-01-02 2035-01-04"))
      == CommandResult { stdout: swap_lines }
    expect run_command("swap cal 2035-01-01 2035-12-25")
      == CommandResult { stdout: "2035-12-25: moved boat.txt from 2035-01-01\n" }
    expect run_command("swap cal 2035-01-02 2035-12-25 --dry-run") == CommandResult {
      stdout: """
        2035-01-02: moved boat.txt from 2035-12-25
        2035-12-25: moved tree.txt from 2035-01-02

        """,
      stderr: dry_run_line,
    }

    expect run_command("extend cal pool --from 2035-01-01 --days 2") == CommandResult {
      stdout: """
        2035-01-01 Mon  easy  kite.txt
        2035-01-01 to 2035-01-02: 1 added, 0 empty

        ant.txt has a board that was withdrawn

        easy    0 unused  runs out on 2035-01-08
        medium  0 unused  runs out on 2035-01-03
        hard    0 unused  runs out on 2035-01-06

        """,
    }

    expect_refusal("swap cal 2035-01-02 2020-01-04", "2020-01-04 has shipped")
    expect_refusal("swap cal 2035-01-02 2035-01-02", "2035-01-02 can't be swapped with itself")
    expect_refusal("swap cal 2035-01-08 2035-01-03", "2035-01-03 has no puzzle")
    expect run_command("list cal") == CommandResult {
      stdout: """
        2035-01-01 Mon  easy    kite.txt
        2035-01-02 Tue  medium  tree.txt
        2035-01-04 Thu  easy    heart.txt
        2035-12-25 Tue  easy    boat.txt

        """,
    }
  })
}

test "swap refuses a shipped date, then one given twice, then two open ones, and names the earlier"
    with scenarios {
  with_new_year(() => {
    for (arguments, message) in [
      ("cal 2020-01-06 2020-01-04", "2020-01-04 has shipped"),
      ("cal 2020-01-05 2020-01-06", "2020-01-05 has shipped"),
      ("cal 2020-01-04 2020-01-04", "2020-01-04 has shipped"),
      ("cal 2035-01-03 2020-01-06", "2020-01-06 has shipped"),
      ("cal 2035-01-03 2035-01-03", "2035-01-03 can't be swapped with itself"),
      ("cal 2035-01-02 2035-01-02", "2035-01-02 can't be swapped with itself"),
      ("cal 2035-01-03 9999-12-31", "2035-01-03 has no puzzle"),
    ] {
      for option in ["", "--dry-run"] { expect_refusal("swap {arguments} {option}", message) }
    }

    expect run_command("swap cal 2035-01-02 2035-02-30").exit_code == 2
    write_file("damaged", "\{}")
    for name in ["damaged", "typo"] {
      for other in ["2035-01-04", "2020-01-06", "2035-01-02"] {
        expect run_command("swap {name} 2035-01-02 {other}") == run_command("list {name}")
      }
    }

    expect read_file("damaged") == "\{}" and read_file("typo") is none
  })
}

test "a date can be swapped until the local midnight that ships it" with scenarios {
  with_pool(() => {
    expect run_command("extend cal pool --days 2").exit_code == 0
    expect_refusal("TZ=LINT-14 swap cal 2027-01-05 2027-01-04", "2027-01-04 has shipped")
    (since_noon, expected) = each((12h - 1m, "01-04 bee, 01-05 ant"), (12h, "01-04 ant, 01-05 bee"))
    move_clock(since_noon)
    _ = run_command("swap cal 2027-01-05 2027-01-04")
    expect saved() == expected
  })
}

test "swap refuses to move a board within the gap of a near one, shipped or not" with scenarios {
  history = [
    ("2027-01-01", "love", turned_heart),
    ("2035-01-01", "mended", mended_heart),
    ("2035-06-01", "star", star),
    ("2035-07-01", "heart", heart),
    ("2035-12-25", "comet", "Y.Y../YYYYY/.Y.Y."),
    ("2036-01-01", "dented", ".R.R./RRRRR/.RRR./....R"),
  ]

  with_history(history, () => {
    for (dates, message) in [
      ("2035-01-01 2027-03-31", "mended.txt is near love.txt, which has 2027-01-01"),
      ("2035-01-01 2035-06-01", "mended.txt is near heart.txt, which has 2035-07-01"),
      ("2035-07-01 2035-03-31", "heart.txt is near mended.txt, which has 2035-01-01"),
      // The heart would land beside the dented one too, but on the later date.
      ("2035-12-25 2035-07-01", "comet.txt is near star.txt, which has 2035-06-01"),
    ] {
      for option in ["", "--dry-run"] { expect_refusal("swap cal {dates} {option}", message) }
    }
  })
}

test "swap has the spacing options of place, with the same defaults" with scenarios {
  history = [
    ("2035-04-01", "blank", "aaaa/aaaa/aaaa"),
    ("2036-01-01", "three", "bbba/aaaa/aaaa"),
    ("2037-01-01", "four", "bbbb/aaaa/aaaa"),
  ]

  with_history(history, () => {
    (arguments, exit_code) = each(
      ("2036-01-01 2035-01-01", 0),
      ("2036-01-01 2035-01-02", 2),
      ("2036-01-01 2035-04-01", 0),
      ("2036-01-01 2036-01-02", 0),
      ("2037-01-01 2035-04-02", 0),
      ("2037-01-01 2035-04-02 --near-cells 4", 2),
      ("2036-01-01 2035-04-02 --near-cells 2", 0),
      ("2036-01-01 2035-04-03 --gap-days 2", 0),
      ("2036-01-01 2035-04-03 --gap-days 3", 2),
    )
    expect run_command("swap cal {arguments}").exit_code == exit_code
  })
}

test "an imported calendar's repeats and near boards don't stop a swap that leaves them as they are"
    with scenarios {
  history = [
    ("2020-01-06", "heart", heart),
    ("2035-01-01", "heart", heart),
    ("2035-01-02", "mended", mended_heart),
    ("2035-01-03", `a\nb`, star),
  ]

  with_history(history, () => {
    expect run_command("swap cal 2035-01-01 2035-01-02").exit_code == 0
    expect run_command("swap cal 2035-01-03 2035-01-04")
      == CommandResult { stdout: "2035-01-04: moved a\u{fffd}b.txt from 2035-01-03\n" }
    expect saved() == "01-06 heart, 01-01 mended, 01-02 heart, 01-04 a\nb"
  })
}

test "a swap whose output is lost is kept, and named on standard error" with scenarios {
  with_new_year(() => {
    process = start_command(swap_tree)
    process.close_output()
    expect process.wait_for_exit(1m) == 3
    expect process.stderr().ends_with("\n{swap_lines}")
    expect saved() == "01-04 target, 01-01 boat, 01-02 tree, 01-04 heart"
  })
}

test "whatever fails, a swap makes all of its moves or none" with scenarios {
  with_new_year(() => check_all_or_nothing(each(swap_tree, "swap cal 2035-01-01 2035-12-25")))
}

test "a swap takes turns with other runs" with scenarios {
  with_new_year(() => {
    check_concurrent(
      swap_tree,
      each(
        "swap cal 2035-01-01 2035-01-02",
        "withdraw cal 2035-01-04",
        "place cal 2035-01-02 pool/kite.txt",
        "extend cal pool --from 2035-01-01 --days 8",
      ),
    )
  })
}

test "two swaps at once can't bring near boards together" with scenarios {
  with_history([("2035-01-01", "heart", heart), ("2036-01-01", "mended", mended_heart)], () => {
    check_concurrent("swap cal 2035-01-01 2035-07-01", "swap cal 2036-01-01 2035-07-02")
    expect saved() is "07-01 heart, 01-01 mended" | "01-01 heart, 07-02 mended"
  })
}
