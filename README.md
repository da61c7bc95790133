# Daily Puzzle Publisher

`puzzles` is a command for the editor of a daily puzzle. Designers add colored grid puzzles to a folder,
called the *pool*, and `puzzles` gives them dates in a calendar, following a weekly pattern of
difficulties. It never gives players a board that they have seen before, it keeps similar boards months
apart, and it says when each difficulty will run out.

This page uses three words in a particular way:
- A board *repeats* another if rotating, mirroring and swapping colors can make them the same. Boards are
  compared whole, so a picture with an extra row of background is a new board.
- A board is *near* another if those moves can bring them within 3 cells of each other. Near boards are
  kept at least 90 days apart. These two numbers are the *spacing*, and you can change them.
- A date has *shipped* if it's today or earlier. No command changes such a date, even if it's empty.

## Filling a calendar
From the top of this project, build the program, start a calendar, and fill a week from the pool in `demo`:

    stet release -o out/puzzles
    out/puzzles init calendar.json
    out/puzzles extend calendar.json demo --from 2035-01-01 --days 7

The last command prints this report:

```
2035-01-01 Mon  easy    boat.txt
2035-01-02 Tue  easy    heart.txt
2035-01-03 Wed  medium  house-at-night.txt
2035-01-04 Thu  medium  tree.txt
2035-01-05 Fri  medium  EMPTY
2035-01-06 Sat  hard    spiral.txt
2035-01-07 Sun  hard    target.txt
2035-01-01 to 2035-01-07: 6 added, 1 empty

yacht.txt repeats boat.txt, which has 2035-01-01

easy    0 unused  runs out on 2035-01-08
medium  2 unused  runs out on 2035-01-05, with 2 held back for spacing
hard    0 unused  runs out on 2035-01-13
```

Friday stays empty because both of the medium puzzles that are left are near boards in that week. The
house is one cell from the house at night, and the umbrella is two cells from the boat upside down.
A difficulty runs out on its first date that can't be filled, even if it has such puzzles left.

Only `init` makes a calendar, and it never replaces a file. It's safe to run `extend` again at any time,
such as every night. A pool of 10,000 boards of 10 by 10 takes a few seconds, or about two minutes at the
widest spacing.

| Option | Default | Meaning |
|-|-|-|
| `--days N` | 28 | How many dates to cover. Those that have a puzzle keep it |
| `--from DATE` | tomorrow | The first of them. If it's earlier than tomorrow, all `--days` count from tomorrow |
| `--pattern LIST` | `easy,easy,medium,medium,medium,hard,hard` | The difficulties from Monday on |
| `--near-cells N` | the calendar's, or else 3 | Boards that differ in at most this many cells (0 to 10) are near |
| `--gap-days N` | the calendar's, or else 90 | Near boards are at least this many days apart (1 to 3660) |
| `--time-zone NAME` | the calendar's, or else the machine's | The players' time zone, such as `Asia/Tokyo`, which says what day it is |
| `--dry-run` | | Print the report, and save nothing |

The calendar remembers `--near-cells`, `--gap-days` and `--time-zone`, and later commands go by them, on
any machine. `extend` saves them even if it adds no puzzle, but not in a dry run or one that's refused.
A new spacing replaces the saved one. A time zone counts from the run that saves it, and after that any
other is refused, as an unknown one always is. The zones' rules are built into the program, so build it
with a newer Stet if the players' country changes its clocks.

Every command exits with 0 if all went well, with 2 if it was refused or failed, and with 3 if it finished
but couldn't print its report. `extend` exits with 1 if a date stays empty, as it does above, or if it
skipped a file.

## Editing upcoming dates
These commands carry on from the example above. Each is shown with what it prints.

    $ out/puzzles swap calendar.json 2035-01-02 2035-01-04
    2035-01-02: moved tree.txt from 2035-01-04
    2035-01-04: moved heart.txt from 2035-01-02
    $ out/puzzles place calendar.json 2035-12-25 demo/tree.txt
    2035-01-02: removed tree.txt
    2035-12-25: placed tree.txt
    $ out/puzzles withdraw calendar.json 2035-01-06
    2035-01-06: withdrew spiral.txt
    $ out/puzzles list calendar.json
    2035-01-01 Mon  easy    boat.txt
    2035-01-03 Wed  medium  house-at-night.txt
    2035-01-04 Thu  easy    heart.txt
    2035-01-07 Sun  hard    target.txt
    2035-12-25 Tue  medium  tree.txt

**`swap`** exchanges the puzzles of two dates, in either order, and needs no puzzle files. If one date is
empty, the other's puzzle moves there. It's refused if a date has shipped, else if a date is given twice,
else if both are empty, else if a puzzle would land too close to a near board.

**`place`** puts a file's puzzle on a date, whatever that weekday's difficulty. The file needn't be in the
pool, but its name has to end in `.txt`, in upper or lower case. The command removes the puzzle that had
the date, and any upcoming one with the file's name, so it can move a puzzle or correct one. `extend` may
use the removed puzzles again. Against the puzzles that would remain, `place` is refused if one that has
shipped has the same name, else if the board repeats one, else if a near one is too close. The message
names the latest of them.

**`withdraw`** takes a puzzle off its date, and `extend` then never uses or counts that board, in any
rotation or colors. The report says that such a file `has a board that was withdrawn`, which doesn't
change the exit code. The name is free again, so a corrected file can get a date. To bring the board
itself back, use `place`.

**`list`** prints the puzzles after today, in order of date.

`place` and `swap` take `--dry-run`, and also `--near-cells` and `--gap-days`, which count for that command
alone. `swap`, `place` and `withdraw` print their lines after they save, so if one is killed, use `list` to
see whether it made its change.

## Limits that an editor should know
- A board that's near a withdrawn one can take its date.
- A date that's empty for spacing shows nothing held back, if the run gave that board a later date.
- A name in another case is a new name, so `Heart.txt` can be published as well as `heart.txt`.
- Any line that's as wide as the board is read as a row, even a designer's signature.
- If the disk fails, a command may exit with 2 after its change is made. Use `list` before trying a swap
  again, since a second swap undoes the first.
- A save parts a calendar from its hard links, which keep the old contents. Symbolic links are safe.
- A time zone that was saved by mistake can be corrected only by editing the calendar.
- A file that's cut short after a whole row may be published as a smaller board. So write each file
  elsewhere on the same disk, and then move it into the pool.
- A command checks the date just before it saves. If midnight passes during the save itself, the date
  that has just begun can still change.

## The files
A puzzle is a `.txt` file directly in the pool's folder. It has a difficulty and then a board, which can be
any rectangle. Each ASCII letter, digit or symbol is a color.

```
difficulty: easy
.R.R.
RRRRR
.RRR.
```

A difficulty can have only the letters a to z, digits, `-` and `_`, here and in `--pattern`. Capitals are
read as lower case. `extend` reports and skips a malformed file, such as one with a blank line between two
rows, or with rows that aren't indented alike. Blank lines above or below the board, an indent that all
rows share, spaces after a row and Windows line endings are fine.

Editing a file doesn't correct the calendar. If a date has the file's name but another board, and no date
has both, `extend` skips the file, and leaves it out of the report's counts and repeats. It names the
latest such date, and says what you can do:

    puzzles: skipped tree.txt: 2035-12-25 has another board under that name; place it there only if you changed it to replace that board, or else rename it or take it out of the pool

Once a date with that name has shipped, you can only rename the file or take it out. A file that was only
rotated, mirrored, recolored or given another difficulty isn't skipped.

The calendar is a JSON file. Each of its `entries`, and each that was `withdrawn`, has a `date`, a
`difficulty`, the file's name as `puzzle`, and the board's `rows`. It also has `time_zone`, `near_cells` and
`gap_days` once they're given, and it's refused as damaged if one has a value that its option wouldn't
take. The calendar is the only record of what has been published, so keep its old entries.

## What's proved and what's only tested
Stet's compiler proves these rules for every calendar, pool and choice of options:
- No command changes a date that has shipped, apart from the limit on midnight above.
- No command puts a board, or a file's name, on a second date. `extend` never uses a withdrawn board.
- No command puts a board closer to a near one than the spacing allows, though two boards that trade
  dates stay as close as they were. A command that's given no spacing keeps to the calendar's.
- `extend` changes no puzzle that has a date. It gives each empty date that it covers the pool's first
  puzzle that has the right difficulty and keeps these rules, and leaves it empty only if there's none.
- `withdraw`, `place` and `swap` make just the changes described above. Only `extend` changes the saved
  spacing or time zone, and it never replaces a zone. `list` and dry runs write nothing.
- The counts of unused and held-back boards are exact. Each difficulty runs out on the date given, if
  the pool and the options stay the same, nobody edits the calendar, and later runs leave no date out.
- `extend` exits with 0 only if every date that it covers has a puzzle, and no file was skipped.
- A saved calendar reads back the same.

The proofs say what a command saves, given the options and puzzles that it has read. They rely on Stet's
libraries and on the machine's clock, and suppose that nothing else edits the calendar. An imported
calendar keeps any repeats or near boards that it already has. These things are only tested:
- A command finishes, accepts valid input, and has saved when it says so.
- The command line, the pool's folder and the puzzle files are read correctly, and damaged calendars
  are refused.
- Today's date is right for a calendar that has no time zone, and in `list` and dry runs.
- Reports and messages say the right things, including the numbers above, and refusals come in the
  right order, with the right exit codes.
- A crash, a power cut or a failing disk leaves the old calendar or the new one, two commands at once
  take turns, and `init` never replaces a file.

A few safety checks, such as those on indexes, aren't proved. They run with the program, and stop it if
they fail.

## Working on it
`stet prove --thorough` checks the proofs, and `stet test --thorough --scripts` runs the tests. NOTES.md
has the rules that must always hold, and the finer ones that this page leaves out.

| To find | Read |
|-|-|
| The command line, and each command's steps | src/main.stet |
| What `extend` does to a calendar | src/extension.stet |
| What `withdraw`, `place` and `swap` do to it | src/amendment.stet |
| How a change is saved | src/store.stet |
| The wording of reports and advice | src/report.stet |
| The main proved rules | src/promises.stet |
| The tests of each command | src/scenes/ |
| The slow model that generated tests compare the program with | src/model.tests |
| The tests of the built program, one of them on 10,000 puzzles | test/ |
