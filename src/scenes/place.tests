// What `place` does.
import server/scenarios {
  CommandResult, check_all_or_nothing, check_concurrent, read_file, run_command, start_command,
  write_file,
}
import ./setup {
  add_puzzle, calendar_json, dry_run_line, expect_refusal, heart, mended_heart, place_tree, saved,
  saved_calendar, tree, turned_heart, with_broken_heart, with_christmas, with_history, with_tool,
  write_puzzle,
}

const tree_lines =
  "2035-01-04: removed tree.txt\n2035-12-25: removed star.txt\n2035-12-25: placed tree.txt\n"

test "place moves and corrects a puzzle, and the one that it removes is a candidate"
    with scenarios {
  with_christmas(() => {
    expect run_command(place_tree) == CommandResult { stdout: tree_lines }
    expect run_command("extend cal pool --from 2035-01-01 --days 2") == CommandResult {
      stdout: """
        2035-01-02 Tue  easy  star.txt
        2035-01-01 to 2035-01-02: 1 added, 0 empty

        easy    0 unused  runs out on 2035-01-08
        medium  0 unused  runs out on 2035-01-03
        hard    0 unused  runs out on 2035-01-06

        """,
    }

    expect_refusal("withdraw cal 2020-01-04", "2020-01-04 has shipped")
    expect run_command("list cal") == CommandResult {
      stdout: """
        2035-01-01 Mon  easy    boat.txt
        2035-01-02 Tue  easy    star.txt
        2035-12-25 Tue  medium  tree.txt

        """,
    }

    expect run_command(place_tree).stdout
      == "2035-12-25: removed tree.txt\n2035-12-25: placed tree.txt\n"
  })
}

test "a withdrawn board may be placed, once it's the gap away from a near one" with scenarios {
  with_broken_heart(() => {
    expect run_command("withdraw cal 2035-01-02").exit_code == 0
    expect run_command("extend cal pool --from 2035-01-01 --days 2").exit_code == 0
    expect_refusal(
      "place cal 2035-04-01 pool/cupid.txt",
      "cupid.txt is near heart.txt, which has 2035-01-02",
    )
    expect run_command("place cal 2035-04-02 pool/cupid.txt")
      == CommandResult { stdout: "2035-04-02: placed cupid.txt\n" }
    expect saved() == "01-04 target, 01-01 boat, 01-02 heart, 04-02 cupid"
    expect saved_calendar().withdrawn.is_empty()
  })
}

test "a dry run of place prints what the real one will, and saves nothing" with scenarios {
  with_christmas(() => {
    was = read_file("cal")
    expect run_command("{place_tree} --dry-run")
      == CommandResult { stdout: tree_lines, stderr: dry_run_line }

    expect read_file("cal") == was
  })
}

test "place refuses a bad calendar, then a shipped date, and then a file that it can't use"
    with scenarios {
  with_christmas(() => {
    add_puzzle("bad", "easy", "ab/abc")
    for arguments in ["cal 2020-01-06 pool/star.txt", "cal 2020-01-06 pool/bad.txt"] {
      expect_refusal("place {arguments}", "2020-01-06 has shipped")
    }

    expect_refusal(
      "place cal 2035-12-25 pool/bad.txt",
      "pool/bad.txt: row 2 isn't as long as row 1",
    )
    expect_refusal("place cal 2035-12-25 typo.txt", "typo.txt: no such file or folder")
    write_file("folder.txt/.keep", "")
    expect_refusal("place cal 2035-12-25 folder.txt", "folder.txt: it's a folder")
    expect_refusal("place cal 2020-01-06 pool", "2020-01-06 has shipped")
    for file in ["pool", "typo", "folder.txt/.keep", "pool/star.txt~", "pool/startxt"] {
      for option in ["", "--dry-run"] {
        expect_refusal(
          "place cal 2035-12-25 {file} {option}",
          "{file}: a puzzle's name has to end in .txt",
        )
      }
    }

    write_file("damaged", "\{}")
    for name in ["damaged", "typo"] {
      for arguments in ["2035-12-25 pool/star.txt", "2020-01-06 pool/bad.txt"] {
        expect run_command("place {name} {arguments}") == run_command("list {name}")
      }
    }

    expect read_file("damaged") == "\{}" and read_file("typo") is none
  })
}

// Every piped puzzle would have that name, so each would remove the last. test/run.sh has real
// pipes.
test "place refuses a file called stdin, and keeps an entry of that name" with scenarios {
  with_tool(() => {
    write_file("cal", calendar_json([("2035-02-14", "stdin", heart)]).replace(".txt", ""))
    write_puzzle("stdin", "medium", tree)
    expect_refusal("place cal 2035-12-25 stdin", "stdin: a puzzle's name has to end in .txt")

    // An entry that already has such a name stays valid.
    expect run_command("swap cal 2035-02-14 2035-02-15").exit_code == 0
    expect run_command("list cal") == CommandResult { stdout: "2035-02-15 Thu  easy  stdin\n" }
  })
}

test "place refuses a shipped name, else a repeat, else a near board, and names the latest"
    with scenarios {
  history = [
    ("2020-01-05", "heart", "ab"),
    ("2020-01-06", "heart", "abc"),
    ("2020-01-07", "love", heart),
    ("2035-01-01", "cupid", turned_heart),
    ("2035-01-02", "mended", mended_heart),
    ("2035-01-09", "dented", ".R.R./RRRRR/.RRR./....R"),
  ]

  with_history(if each(true, false) { history.reversed() } else { history }, () => {
    (name, picture, message) = each(
      ("heart", heart, "heart.txt was published on 2020-01-06"),
      ("new", heart, "new.txt repeats cupid.txt, which has 2035-01-01"),
      ("cupid", heart, "cupid.txt repeats love.txt, which has 2020-01-07"),
      ("new", "RR.R./RRRRR/.RRR./..R.R", "new.txt is near dented.txt, which has 2035-01-09"),
    )
    add_puzzle(name, "easy", picture)
    expect_refusal("place cal 2035-01-03 pool/{name}.txt {each("", "--dry-run")}", message)
  })
}

test "place refuses another board under the name of one that has shipped" with scenarios {
  with_history([("2020-01-06", "heart", heart)], () => {
    write_puzzle("heart.txt", "medium", tree)
    expect_refusal("place cal 2035-02-14 heart.txt", "heart.txt was published on 2020-01-06")
  })
}

test "place has the spacing options of extend, with the same defaults" with scenarios {
  with_history([("2035-04-01", "blank", "aaaa/aaaa/aaaa")], () => {
    add_puzzle("three", "easy", "bbba/aaaa/aaaa")
    add_puzzle("four", "easy", "bbbb/aaaa/aaaa")
    (arguments, exit_code) = each(
      ("2035-01-01 pool/three.txt", 0),
      ("2035-01-02 pool/three.txt", 2),
      ("2035-04-01 pool/three.txt", 0),
      ("2035-04-02 pool/four.txt", 0),
      ("2035-04-02 pool/four.txt --near-cells 4", 2),
      ("2035-04-02 pool/three.txt --near-cells 2", 0),
      ("2035-04-03 pool/three.txt --gap-days 2", 0),
      ("2035-04-03 pool/three.txt --gap-days 3", 2),
    )
    expect run_command("place cal {arguments}").exit_code == exit_code
  })
}

test "a placement whose output is lost is kept, and named on standard error" with scenarios {
  with_christmas(() => {
    process = start_command(place_tree)
    process.close_output()
    expect process.wait_for_exit(1m) == 3
    expect process.stderr().ends_with("\n{tree_lines}")
    expect saved() == "01-04 target, 01-01 boat, 12-25 tree"
  })
}

test "whatever fails, a placement is made whole or not at all" with scenarios {
  with_christmas(() => check_all_or_nothing(place_tree))
}

test "a placement takes turns with other runs" with scenarios {
  with_christmas(() => {
    add_puzzle("fir", "easy", tree)
    check_concurrent(
      place_tree,
      each(
        "withdraw cal 2035-12-25",
        "place cal 2036-12-25 pool/fir.txt",
        "extend cal pool --from 2036-01-01 --days 1",
      ),
    )
  })
}
