// How the commands read the designers' files, and what they say of one that they can't use.
import server/scenarios { CommandResult, run_command, write_file }
import ./setup { add_puzzle, expect_refusal, saved, star, with_history, with_pool }

test "space around a board doesn't change it" with scenarios {
  with_history([], () => {
    write_file(
      "pool/star.txt",
      "\r\ndifficulty: easy\r\n \r\n  ..Y.. \r\n  YYYYY\r\n  .Y.Y.\t\r\n\r\n",
    )
    add_puzzle("twinkle", "easy", star)
    expect run_command("extend cal pool --from 2035-01-01 --days 1") == CommandResult {
      stdout: """
        2035-01-01 Mon  easy  star.txt
        2035-01-01 to 2035-01-01: 1 added, 0 empty

        twinkle.txt repeats star.txt, which has 2035-01-01

        easy    0 unused  runs out on 2035-01-02
        medium  0 unused  runs out on 2035-01-03
        hard    0 unused  runs out on 2035-01-06

        """,
    }
  })
}

test "a bad puzzle file is reported, and the rest are used" with scenarios {
  with_pool(() => {
    (contents, reason) = each(
      ("difficulty: easy\nab\nabc", "row 2 isn't as long as row 1"),
      (
        "difficulty: easy\nabc\na c",
        "row 2 has a cell that isn't an ASCII letter, digit or symbol",
      ),
      ("difficulty: easy\n", "the board has no cells"),
      ("ab\nba", "it has to begin with a line such as \"difficulty: easy\""),
    )
    write_file("pool/ant.txt", contents)
    write_file("pool/ape.txt", [0xff])
    result = run_command("extend cal pool --days 1")
    expect result.exit_code == 1
    expect result.stderr
      == "puzzles: skipped ant.txt: {reason}\npuzzles: skipped ape.txt: it isn't UTF-8 text\n"
    expect saved() == "01-04 bee"
  })
}

test "two boards in one file aren't published as one" with scenarios {
  with_history([], () => {
    add_puzzle("two", "easy", "RR./.R.//G.G/GGG")
    expect run_command("extend cal pool --from 2035-01-01 --days 1") == CommandResult {
      exit_code: 1,
      stderr: "puzzles: skipped two.txt: row 3 follows a blank line\n",
      stdout: """
        2035-01-01 Mon  easy  EMPTY
        2035-01-01 to 2035-01-01: 0 added, 1 empty

        easy    0 unused  runs out on 2035-01-01
        medium  0 unused  runs out on 2035-01-03
        hard    0 unused  runs out on 2035-01-06

        """,
    }
  })
}

test "a staircase that's drawn with spaces isn't published as a block" with scenarios {
  with_history([], () => {
    add_puzzle("stairs", "easy", "RR/ RR/  RR")
    add_puzzle("star", "easy", star)
    expect run_command("extend cal pool --from 2035-01-01 --days 1") == CommandResult {
      exit_code: 1,
      stderr: "puzzles: skipped stairs.txt: row 2 isn't indented like row 1\n",
      stdout: """
        2035-01-01 Mon  easy  star.txt
        2035-01-01 to 2035-01-01: 1 added, 0 empty

        easy    0 unused  runs out on 2035-01-02
        medium  0 unused  runs out on 2035-01-03
        hard    0 unused  runs out on 2035-01-06

        """,
    }
  })
}

test "a skipped file's name can't add a line, or hide the report on a terminal" with scenarios {
  with_pool(() => {
    write_file("pool/a\u{1b}[8m\nb.txt", [0xff])
    expect run_command("extend cal pool --days 1").stderr
      == "puzzles: skipped a\u{fffd}[8m\u{fffd}b.txt: it isn't UTF-8 text\n"
  })
}

const letters_limit = "a difficulty can have only the letters a to z, digits, - and _"

test "fácil is refused for its letters" with scenarios {
  with_history([], () => {
    expect_refusal(
      "extend cal pool --from 2035-01-01 --days 1 --pattern fácil,fácil,medio,medio,medio,difícil,difícil",
      "--pattern: {letters_limit}",
    )
    add_puzzle("sol", "fácil", "ab")
    expect run_command("extend cal pool").stderr == "puzzles: skipped sol.txt: {letters_limit}\n"
  })
}

table Letter | chars: Str | is_allowed: Bool {
  lower      | "z"        | true
  upper      | "A"        | true
  digit      | "7"        | true
  hyphen     | "-"        | true
  underscore | "_"        | true
  accented   | "á"        | false
  capital    | "Ñ"        | false
  kanji      | "難"       | false
  symbol     | "+"        | false
  colon      | ":"        | false
  space      | "a b"      | false
}

type Weekday = Int where 0 <= it <= 6

test "wherever a difficulty is given, it's taken, or else a mistake that's there is named" (
  letters: [Letter; 2],
  weekday: Weekday,
  has_other_mistake: Bool,
) with scenarios {
  with_history([], () => {
    word = letters.map(letter => letter.chars).join("")
    is_allowed = letters.all(letter => letter.is_allowed)
    add_puzzle("sol", word, if has_other_mistake { "ab/a" } else { "ab" })
    reason = if has_other_mistake { "row 2 isn't as long as row 1" } else { letters_limit }
    var words = List.filled_by(7, at => if at == weekday { copy word } else { "easy" })
    if has_other_mistake { words.push("easy") }
    pattern_message = if has_other_mistake {
      "--pattern has to be seven words with commas between them"
    } else {
      "--pattern: {letters_limit}"
    }

    write_file("nothing/.keep", "")
    for (command, message) in [
      ("extend cal pool --days 1", "skipped sol.txt: {reason}"),
      ("place cal 2035-01-01 pool/sol.txt", "pool/sol.txt: {reason}"),
      ("extend cal nothing --days 1 '--pattern={words.join(",")}'", pattern_message),
    ] {
      expect run_command(command).stderr
        == if is_allowed and not has_other_mistake { "" } else { "puzzles: {message}\n" }
    }
  })
}
