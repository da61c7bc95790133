# Daily Puzzle Publisher

`puzzles` extends a daily puzzle calendar from a folder of colored grid puzzles. It follows a weekly
pattern of difficulties, refuses boards that players have seen rotated, mirrored or recolored, keeps
boards that are nearly alike months apart, and says when each difficulty will run out.

## Running it
Build it with `stet release -o out/puzzles`. Then:

    out/puzzles init calendar.json
    out/puzzles extend calendar.json demo --from 2035-01-01 --days 7

```
2035-01-01 Mon  easy    boat.txt
2035-01-02 Tue  easy    heart.txt
2035-01-03 Wed  medium  house-at-night.txt
2035-01-04 Thu  medium  tree.txt
2035-01-05 Fri  medium  EMPTY
2035-01-06 Sat  hard    spiral.txt
2035-01-07 Sun  hard    target.txt
2035-01-01 to 2035-01-07: 6 added, 1 empty

yacht.txt repeats boat.txt, which has 2035-01-01

easy    0 unused  runs out on 2035-01-08
medium  2 unused  runs out on 2035-01-05, with 2 held back for spacing
hard    0 unused  runs out on 2035-01-13
```

Friday stays empty because the house is one cell from the house at night, and the umbrella is two
cells from the boat upside down. It's safe to run `extend` again at any time, such as every night.

| Option | Default | Meaning |
|-|-|-|
| `--days N` | 28 | How many dates to cover. Those that have a puzzle keep it |
| `--from DATE` | tomorrow | The first of them. It's never earlier than tomorrow, in local time |
| `--pattern LIST` | `easy,easy,medium,medium,medium,hard,hard` | The difficulties from Monday on. Any words will do |
| `--near-cells N` | 3 | Boards that differ in at most this many cells (0 to 10) are near |
| `--gap-days N` | 90 | Near boards are at least this many days apart (1 to 3660) |
| `--dry-run` | | Print the report, and save nothing |

It exits with 0 if all the dates have a puzzle, and with 1 if one is empty or a puzzle file was
skipped. 2 means that the run failed, and 3 that it finished but couldn't print its report.

## The files
A puzzle is a `.txt` file directly in the pool's folder. Each ASCII letter, digit or symbol is a
color, and the board can be any rectangle.

```
difficulty: easy
.R.R.
RRRRR
.RRR.
```

The calendar is JSON, with a `date`, `difficulty`, `puzzle` (the file's name) and `rows` for each of
its `entries`. It's the only record of what has been published, so keep its old entries. A pool of
10,000 boards of 10 by 10 takes a second or two.

## What's proved
For every calendar, pool and choice of options, the calendar that a run works out keeps these rules:
- No new entry repeats any other under a rotation, a reflection or a swap of colors.
- No entry changes or goes, and no date up to today is filled.
- No new entry is within the gap of a near board, before or after it. The difference is counted under
  whichever rotation, reflection and swap of colors makes it least.
- Each new entry is from the pool, and has its weekday's difficulty.
- A date stays empty only if every puzzle of its difficulty would repeat a board or break the spacing.

It's also proved that a dry run writes no file.

## What's only tested
- That the eight turns which the proofs speak of are the rotations and reflections. Repeats,
  nearness and whole calendars are also compared with a slow model that has turns of its own.
- Reading the options, today's date and the pool, and reading and writing the calendar's JSON.
- The report and the exit codes, including the dates on which difficulties run out.
- That a crash, a power cut or a failing disk leaves the old calendar or the new one, and that two
  runs at once take turns.
