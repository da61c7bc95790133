// What `list` does.
import server/scenarios { CommandResult, day, move_clock, run_command, start_command, write_file }
import ./setup { heart, star, with_history, with_pool }

test "list prints the entries after today, with their own difficulties" with scenarios {
  with_pool(() => {
    expect run_command("list cal") == CommandResult {}
    expect run_command("extend cal pool --days 3 --pattern easy,hard,medium,a,a,a,a").exit_code == 0
    move_clock(day)
    expect run_command("list cal") == CommandResult {
      stdout: "2027-01-05 Tue  hard    dog.txt\n2027-01-06 Wed  medium  cat.txt\n",
    }

    move_clock(day * 2)
    expect run_command("list cal") == CommandResult {}
  })
}

test "list goes by date, whatever the file's order" with scenarios {
  with_history([("2035-12-25", "star", star), ("2035-01-01", `a\nb`, heart)], () => {
    expect run_command("list cal").stdout
      == "2035-01-01 Mon  easy  a\u{fffd}b.txt\n2035-12-25 Tue  easy  star.txt\n"
  })
}

test "list fails as extend does" with scenarios {
  with_history([("2035-01-01", "heart", heart)], () => {
    process = start_command("list cal")
    process.close_output()
    expect process.wait_for_exit(1m) == 3

    write_file("damaged", "\{}")
    for name in ["damaged", "typo"] {
      expect run_command("list {name}") == run_command("extend {name} pool")
    }
  })
}
