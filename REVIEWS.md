# Reviews

## 2027-01-07, after `swap` was added
**No bug found.** All of this was tried on the built program:
- 15,000 random commands of every kind but `init`, on pools and imported calendars full of repeats, near
  boards and shared names. The saved file, exit codes, forecasts, counts, and the lines and refusals of
  the editing commands matched a separate model in Python.
- 100 swaps at once, by the calendar's own path and through two links; 300 swaps killed at random; a
  save cut off by a file size limit; midnight during a swap; full and closed output; several time zones.
- Calendars that are empty, cut short, doubled, piped in, or kept in the pool. Dates up to 9999-12-31.
- File names with control characters, invalid UTF-8 or 255 bytes, through `extend` and then `place`.
  Pools with pipes, sockets, bad links, UTF-16, and two puzzles in one file.
- Pools of 10,000 boards of 10 by 10, random, sparse or all alike: 2 to 5 s, and under two minutes at the
  widest spacing. A year of boards of 100 by 100 took 2 s.

Not tried: files that the user may not read or write, and a disk that really fails.

### Gaps for the owner to decide
None breaks a written rule, but each could hurt a player or an editor. Each was seen, the worst first.
1. **The spacing isn't saved, so an edit can undo it.** `extend --gap-days 180` gave the demo's two houses
   2035-01-03 and 2035-07-04. A plain `swap` of 2035-07-04 and 2035-04-05 then put them 92 days apart,
   with no warning. `place` has the same defaults. Should the calendar keep its spacing?
2. **What has shipped depends on who runs the command.** At the same moment, withdrawing January 8 was
   refused with `TZ=Asia/Tokyo` and made with `TZ=UTC`. So an editor to the west of the nightly run can
   change a puzzle that players already have. Should the calendar keep its time zone?
3. **A withdrawn picture can come back unasked.** After `house-at-night.txt` was withdrawn, the next run
   gave its date to `house.txt`, which is one cell away. And a withdrawn board that was placed, and then
   replaced by another `place`, got a date from the next run. That matters if it was withdrawn as unfit.
4. **All piped puzzles have one name.** Placing a second puzzle from `/dev/stdin` removed the first from
   its date, as both are called `stdin`. The removal is printed, but the calendar may have had the only
   copy. The shell's `<(…)` does the same, under a name such as `63`.
5. **`swap` has a refusal that its ticket doesn't list,** for a board that would land near another. It's
   the open question in NOTES.md. Without it, a swap could break rule 3.
6. **A date that's empty for spacing can look like a lack of puzzles.** With the two houses, `extend --from
   2035-01-03 --days 3 --gap-days 2` leaves January 4 empty and gives `house.txt` January 5. It then says
   `0 unused  runs out on 2035-01-04`, with nothing held back.
7. **A changed file under a name in another case is new.** `Heart.txt`, with rows taken out, got the day
   after `heart.txt`.

The owner has already accepted these, and they're as described: a file cut after a whole row is published
as a smaller board; a picture with a wider margin can come the next day; a repeat that's already in an
imported calendar ships with no warning; dates before `--from` stay open in silence; and the first file
by name can block a later date's only candidate.

## 2027-01-07, a second look, where the review above didn't go
**One small bug found.** All of this was tried on the built program:
- A failing disk, as 2,800 runs of the six commands with an error injected at one file call after another.
  The calendar was always the old one or the new one, and no command claimed a save that it hadn't made.
- Calendars, puzzles and folders that may not be read or written, a crash's leftover file, hard links,
  links within the pool, and too few file descriptors.
- A calendar that's replaced, rewritten in place, removed or relinked during a save, or whose folder is.
- Calendars with doubled keys, nulls, bad dates or deep nesting. Odd dates, paths and options.
- Tomorrow's date in 618 settings of `TZ`. Each agreed with `date`, or was refused as unknown.
- Puzzle files with other text among their rows, old Mac line endings, or padding after the board.
- Pools of 10,000 that mix alike and varied boards, sudokus, or boards of 30 by 30: 2 to 10 s. With
  `--near-cells 10`, boards of 5 by 5 took 70 s, and those of 10 by 10 up to 153 s at the widest gap.
  100,000 boards took 26 s. Up to four of these ran at once.

Not tried: a real power cut, a network disk, and a calendar that several users share.

### Bugs
1. **A difficulty with a letter outside ASCII is refused, and the message doesn't say why.**
   - Input: `extend calendar.json pool --pattern fácil,fácil,medio,medio,medio,difícil,difícil`, where
     `pool/sol.txt` has the lines `difficulty: fácil` and `ab`.
   - Right answer: `sol.txt` gets the first Monday or Tuesday. README.md says of the difficulties that
     "Any words will do", and neither it nor NOTES.md limits their letters.
   - What it did: it exited with 2, saying `--pattern has to be seven words with commas between them`,
     which it is. It also skipped `sol.txt`, saying `it has to begin with a line such as "difficulty:
     easy"`, which it does. Nothing was lost.

### More gaps for the owner to decide
None breaks a written rule. Each was seen, the worst first.

8. **Other text in a puzzle file is published as cells, if it's as wide as the board.** A heart of five
   columns with `by:jo` above it got a date with that line as its top row, and the plain heart got the
   next day, with no warning. Two boards of three columns with `---` between them were published as one.
   So was a file cut within its first row, as a board of one row.
9. **The advice for a changed file can undo a `place`.** After `holidays/tree.txt` was placed on Christmas,
   `extend` skipped the pool's own `tree.txt`, which nobody had edited, as changed: `place it on that date
   to correct it`. Doing that replaced the Christmas tree. A correction that's placed from outside the
   pool gets the same advice, which would bring the broken board back.
10. **Trying a failed swap again can undo it.** When the disk failed at the last sync, `swap` had made
    its moves, but exited with 2 and said only `the system reported an error`. The same command then
    swapped them back, and exited with 0. README.md says to use `list` after a disk fails, but the message
    doesn't, and the ticket says that a failure changes nothing.
11. **A save parts a calendar from its hard links.** With two names for one calendar, `extend` by one
    gave `boat.txt` January 1, and by the other gave it January 2. Symbolic links are safe.
