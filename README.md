# Daily Puzzle Publisher

`puzzles` extends a daily puzzle calendar from a folder of colored grid puzzles. It follows a weekly
pattern of difficulties, refuses boards that players have seen rotated, mirrored or recolored, keeps
boards that are nearly alike months apart, and says when each difficulty will run out. An editor can
see, withdraw, place and swap the puzzles that haven't shipped.

## Running it
Build it with `stet release -o out/puzzles`. Then:

    out/puzzles init calendar.json
    out/puzzles extend calendar.json demo --from 2035-01-01 --days 7

```
2035-01-01 Mon  easy    boat.txt
2035-01-02 Tue  easy    heart.txt
2035-01-03 Wed  medium  house-at-night.txt
2035-01-04 Thu  medium  tree.txt
2035-01-05 Fri  medium  EMPTY
2035-01-06 Sat  hard    spiral.txt
2035-01-07 Sun  hard    target.txt
2035-01-01 to 2035-01-07: 6 added, 1 empty

yacht.txt repeats boat.txt, which has 2035-01-01

easy    0 unused  runs out on 2035-01-08
medium  2 unused  runs out on 2035-01-05, with 2 held back for spacing
hard    0 unused  runs out on 2035-01-13
```

Friday stays empty because the house is one cell from the house at night, and the umbrella is two
cells from the boat upside down. It's safe to run `extend` again at any time, such as every night.

| Option | Default | Meaning |
|-|-|-|
| `--days N` | 28 | How many dates to cover. Those that have a puzzle keep it |
| `--from DATE` | tomorrow | The first of them. If it's earlier than tomorrow, all `--days` count from tomorrow |
| `--pattern LIST` | `easy,easy,medium,medium,medium,hard,hard` | The difficulties from Monday on. Each can have only the letters a to z, digits, `-` and `_` |
| `--near-cells N` | the calendar's, or else 3 | Boards that differ in at most this many cells (0 to 10) are near |
| `--gap-days N` | the calendar's, or else 90 | Near boards are at least this many days apart (1 to 3660) |
| `--time-zone NAME` | the calendar's, or else the machine's | The players' time zone, such as `Asia/Tokyo`, which says what day it is |
| `--dry-run` | | Print the report, and save nothing |

It exits with 0 if all the dates have a puzzle, and with 1 if one is empty or a puzzle file was
skipped. 2 means that the run failed, and 3 that it finished but couldn't print its report.

## Limits that an editor should know
- A board that's near a withdrawn one can take its date.
- A date that's empty for spacing shows nothing held back, if the run gave that board a later date.
- A name in another case is a new name, so `Heart.txt` can be published as well as `heart.txt`.
- Any line that's as wide as the board is read as a row, even a designer's signature.
- If the disk fails, a command may exit with 2 after its change is made. Use `list` before trying a swap
  again, since a second swap undoes the first.
- A save parts a calendar from its hard links, which keep the old contents. Symbolic links are safe.
- A time zone that was saved by mistake can be corrected only by editing the calendar.

## What the calendar remembers
`extend --time-zone Asia/Tokyo` saves the players' zone in the calendar. That run, and every later
command, takes today from that zone, whatever the machine's. A calendar without one goes by the
machine's. An unknown name is refused, and so is one that differs from the saved name. The zones' rules
are built into the program, so build it with a newer Stet if the players' country changes its clocks.

`extend` also saves each of `--near-cells` and `--gap-days` that it's given, in place of any saved before,
and a command that isn't given one uses the saved value. Given to `place` or `swap`, they count for that
command alone.

These three are saved even if the run adds no entry, but never by a dry run or a refused one. No other
option is saved.

## Editing upcoming dates
`puzzles list CALENDAR` prints each entry after today, by date, with its own difficulty.

`puzzles withdraw CALENDAR DATE` takes the entry off a date that hasn't shipped, which is then open.
The calendar keeps it in a list `withdrawn`. From then on, `extend` gives no date to a file that repeats
its board, and leaves such a file out of every count and forecast. Its line in the report is `love.txt
has a board that was withdrawn`, and it doesn't change the exit code. A withdrawn board holds no near
board back, and its name is free again, so a corrected file is an ordinary candidate.

`puzzles place CALENDAR DATE FILE` puts a file's puzzle on a date that hasn't shipped, whatever that
weekday's difficulty. The file needn't be in the pool, but its name has to end in `.txt`, in any case.
The command takes `--near-cells`, `--gap-days` and `--dry-run`. It removes the entry on that date, and
every entry after today that has the file's name, so it can move a puzzle or correct one. Their files are
ordinary candidates again.

    2035-01-04: removed tree.txt
    2035-12-25: removed star.txt
    2035-12-25: placed tree.txt

The puzzle is judged against the entries that would remain. It's refused if a shipped entry has its
name, else if it repeats an entry, else if a near board is within the gap, and standard error names the
latest such entry. A withdrawn board may be placed, and then leaves the list `withdrawn`.

`puzzles swap CALENDAR DATE1 DATE2` exchanges the entries of two dates that haven't shipped, in either
order, and needs no puzzle files. Each entry keeps its name, board and difficulty. If one date is open,
the other's entry moves there, and leaves its own date open. It prints a line for each entry that moved:

    2035-01-02: moved tree.txt from 2035-01-04
    2035-01-04: moved heart.txt from 2035-01-02

It's refused if a date has shipped, else if a date is given twice, else if both are open, else if an entry
would land within the gap of a near board on any other date. It takes the same options as `place`.

These four commands exit with 0, with 2 if they're refused or fail, and with 3 if their output is lost.
`withdraw`, `place` and `swap` print their lines after the save, so if one is killed or its disk fails,
use `list` to see whether the change was made.

## The files
A puzzle is a `.txt` file directly in the pool's folder. Each ASCII letter, digit or symbol is a
color, and the board can be any rectangle. Its difficulty can have only the letters a to z, digits, `-`
and `_`. There and in `--pattern`, A to Z are read as lower case.

```
difficulty: easy
.R.R.
RRRRR
.RRR.
```

A file is skipped as malformed if a blank line lies between two rows, or if the rows don't all have
the same spaces and tabs before them. Blank lines above or below the board, an indent that all rows
share, spaces after a row and Windows line endings are fine.

A file that's cut short after a whole row can't be told from a smaller board, and may be published as
one. So write each file elsewhere on the same disk, and then move it into the pool.

The calendar is JSON, with a `date`, `difficulty`, `puzzle` (the file's name) and `rows` for each of
its `entries`, and for any that are `withdrawn`. Beside them are `time_zone`, `near_cells` and `gap_days`,
each left out until it's given. A value that its option would refuse makes the calendar damaged.
The calendar is the only record of what has been published, so keep its old entries.
A pool of 10,000 boards of 10 by 10 takes a few seconds, or about two minutes
at the widest spacing.

Editing a file doesn't correct its entry. If `entries` has any with a file's name, shipped or
not, and its board repeats none of them, the file has a name clash. It's skipped, and left out of every count, forecast and line
about repeats. Standard error gives the latest date with that name:

    puzzles: skipped tree.txt: 2035-12-25 has another board under that name; place it there only if you changed it to replace that board, or else rename it or take it out of the pool

If any entry with that name has shipped, the advice is to `rename it to publish it as a new puzzle, or
take it out of the pool`. A file that was only rotated, mirrored, recolored or given another difficulty
has no name clash.

## What's proved
These hold for every calendar, pool and choice of options, in a run that finishes. The rules on saving
say what a command writes if it saves. That it finishes, and that it has saved when it says so, is only
tested.

A board *repeats* another if rotating, mirroring and swapping colors can make them the same. It's *near*
another if that can bring them within `--near-cells` cells, and the *gap* is `--gap-days`, whether those
are given, saved or the defaults. Boards are compared whole, so a picture with an extra row of background
is neither a repeat nor near.

**Shipped dates:** no command changes a date up to today, even an empty one. If the calendar has a time
zone, or the run saves one, that's every date that has begun there by the machine's clock. The clock is
read last thing before the file is written, so a date that begins during the write itself can still change.

**The zone and the spacing:**
- `extend` saves each of the three options that it's given, and keeps the others as they were. It never
  replaces a saved zone. `withdraw`, `place` and `swap` change none of them.
- A command that's given no spacing keeps to the calendar's, or else to 3 cells and 90 days. That an option
  that's given comes before the saved value is only tested.

**What `extend` saves:**
- No entry changes or goes, withdrawn or not.
- No new entry repeats another entry or a withdrawn board.
- No new entry has a name that's already on a date. A withdrawn or removed entry's name is free again.
- No new entry is within the gap of a near board, before or after it.
- Each new entry is on a date that `--from` and `--days` cover. It's the pool's first puzzle that keeps
  these rules and has the difficulty that `--pattern` gives that weekday.
- Such a date stays empty only if every puzzle of its difficulty would break one of these rules.

**What `withdraw`, `place` and `swap` save:**
- `withdraw` moves the date's entry, as it was, to the end of `withdrawn`, and changes nothing else.
- `place` puts the puzzle on the date, in place of any that was there. It removes the entries after today
  that have its name, takes the boards that it repeats off `withdrawn`, and changes nothing else.
- A placed puzzle has no remaining entry's name, repeats none, and is within the gap of no near one.
- A placed puzzle's name ends in `.txt`. That any other file is left unread is only tested.
- `swap` gives each of its two dates just what the other had, a puzzle or none, and changes nothing
  else. So no puzzle is lost, copied or altered.
- A swapped puzzle never lands within the gap of a near board on any third date.
- They save nothing if a date has shipped, if there's no puzzle to withdraw or swap, or if a date is to
  be swapped with itself. That they accept every edit that keeps these rules is proved of the check
  against the calendar, and only tested of the whole command.

**Over many runs,** with any mix of commands:
- A saved calendar reads back as the same entries, withdrawn ones, zone and spacing.
- `init` saves an empty calendar. One that starts empty never has a board or a name on two dates.
- Its near boards stay the gap apart, as long as every `extend`, `place` and `swap` goes by that spacing
  or a stricter one. Saving a stricter one doesn't part the boards that are already there.
- Those two rules hold for an imported calendar too, unless it already breaks them.
- A board stays withdrawn, however it's rotated, mirrored or recolored, until one that repeats it is placed.

**The numbers in `extend`'s report,** though printing them is only tested:
- The forecast and the counts leave out the files that have a name clash or repeat a withdrawn board, and no
  other puzzle.
- Each difficulty in the pattern runs out as forecast: that date stays empty, and its earlier dates have
  puzzles, back to the run's first date. This supposes that the pool and the options stay the same,
  nothing is withdrawn, placed or swapped, and later runs leave no date out.
- Each difficulty's count of unused boards is exact, with its repeats counted once. A board that's in
  the pool under two difficulties counts in both, though only one will get it.
- The count of held-back boards is exact too. They're the unused ones that will be left on the date
  that's forecast, and each is near a board within that date's gap. A board that the run has given a
  later date isn't counted.

**The rest:**
- Of the exit codes 0 and 1, `extend` gives 0 just when every date that it covers has a puzzle and no
  file was skipped. Finding the files that are malformed or can't be read is only tested.
- No skipped file is left off the list that `extend` prints from, unless it exits with 2. Likewise,
  `place` and `swap` list just the entries that go or move. Printing those lists is only tested.
- Only `init`, `extend`, `withdraw`, `place` and `swap` write a file. `list` and a dry run write none.

## Where the proofs stop
They start from the options as parsed, the puzzles as read, the clock's time and, for a calendar without a
zone, the machine's zone. They end at the bytes that are handed over to be saved, and at the numbers that
the report is made from. They rely on Stet's libraries for JSON, dates, time zones and files. The proofs
over many runs go a run at a time, and suppose that nothing else edits the calendar in between, and that
no two of a folder's files have the same name.

## What's only tested
- Reading the command line, including the defaults and the options' ranges, and that the files used
  are the ones that it names.
- Today's date in the machine's zone, and that `list` and dry runs of `place` and `swap` go by the
  calendar's.
- Which files make up the pool and their order, and reading a puzzle's file and name.
- That valid options are accepted, which damaged calendars are refused, and the order of the refusals.
- The report's text: its line for each empty date, its totals, the repeats that it names, and the
  printing of the forecast. Also that it describes the calendar that was saved, and that a dry run
  prints what the real one would.
- All that `list`, `withdraw`, `place` and `swap` print, their exit codes, and the line about a
  withdrawn board.
- The exit codes 2 and 3, and the text of the error messages and of the lines about skipped files,
  including which advice a name clash gets.
- That a crash, a power cut or a failing disk leaves the old calendar or the new one, that two runs at
  once take turns, and that `init` never replaces a file.

Repeats, nearness, name clashes, the counts and mixes of commands over several days are also compared
with a slow model that has turns of its own, and a script publishes ten years from 10,000 puzzles with
the built program, and then edits them.

## What's checked at run time
- A calendar is checked as it's read, and refused if it's damaged. So are the options' ranges.
- A few indexes, one overflow and the depth of the search for near boards have guards, which stop the
  program if they fail. `stet check -v` lists them.
