# Notes

## Open questions about the spec
None.

## Rules that must always hold
1. Players never get the same board twice, however it's rotated, mirrored or recolored.
2. A date that has begun in the calendar's time zone never changes, whatever the command and whoever
   runs it. A calendar without a zone goes by the machine's. `extend` never changes any entry.
3. Boards that differ in only a few cells, after any rotating, mirroring and recoloring, are months
   apart. Unless the options or the calendar say otherwise, that's at most 3 cells and at least
   90 days.
4. `extend` gives a date a puzzle from the pool with its weekday's difficulty, or none.
5. `extend` leaves a date empty only if no candidate qualifies, and it's then reported.
6. A crash, or two runs at once, never damages the calendar. A command makes all of its change or
   none, and one that finishes loses no entry that it doesn't report. After one that's killed or
   whose disk fails, `list` is enough.
7. If the pool and the options stay as they are, each difficulty runs out on the date that was given.
   That supposes that nothing is withdrawn, placed or swapped afterward, and that later runs leave no
   date out: one that ships before any run has covered it uses no puzzle, which shifts the rest.
8. No command gives a name a second date, even when runs overlap. A name is free again once its
   entry has been withdrawn or removed.
9. A file that's skipped is always reported, and every date gets what it would get if that file
   weren't there.
10. `extend` never gives a date to a withdrawn board, however it's rotated, mirrored or recolored.
11. A swap makes all of its moves or none, and never loses, copies or alters a puzzle.
12. A swap changes no date but its two, and never one that has shipped.
13. Only `extend` changes what's saved of the zone and the spacing.
14. A command that's given no spacing keeps to the calendar's.

## Other rules
- The count of cells that makes boards near doesn't grow with the board, so tiny boards are nearly
  all alike.
- A date has shipped if it's today or earlier, even if it was empty.
- A time zone's name is compared exactly, so `asia/tokyo` is unknown, and `Japan` differs from
  `Asia/Tokyo`. A rule such as `JST-9` isn't a name.
- The run that first saves a zone goes by it alone, even if the machine's date is later.
- `extend` refuses a time zone after a missing or damaged calendar, and before a bad pattern.
- A setting that's `null` makes the calendar damaged.
- The background is a color, so a board and its negative are the same board.
- A difficulty runs out on its first date that can't be filled, even if it has puzzles left that the
  spacing rule holds back.
- A picture with a wider margin is a new board, so it can come the day after the original.
- A run gives no warning of repeats or near boards that are already in the calendar, even on dates
  still to come.
- A run doesn't look at open dates before `--from`: they aren't filled, reported or forecast.
- A `--from` in the past doesn't shorten the span. On January 7, `--from` January 1 with `--days 31`
  fills up to February 7.
- Each date, in order, gets the first puzzle by file name that qualifies, even if that blocks a later
  date's only candidate.
- If midnight passes while a command waits or plans, it goes by the new date. If it passes while the
  file itself is being written, the date that has just begun may still be filled or changed.
- Upper and lower case are different colors.
- Files that repeat each other are reported, and whichever gets a date first is used, even if their
  difficulties differ. Repeats, and difficulties that aren't in the pattern, don't change the exit code.
- A file isn't reported as a repeat of an entry that has its own name, even if it was turned or recolored.
- Names are compared exactly, so `Heart.txt` is a new name beside `heart.txt`.
- Changed files are reported after the other skipped ones, once the calendar is saved. A run that
  fails or is killed before then leaves them for the next run to report.
- In the pool, hidden files, subfolders and names that don't end in `.txt` are ignored in silence.
- A `.txt` that's malformed, can't be opened or links out of the pool is reported and skipped. A disk
  error stops the run, since a date can't be given out again.
- In a puzzle file, the case of the first line doesn't count. A line that has only form feeds or stray
  carriage returns, with any spaces and tabs, is blank too.
- A space inside a difficulty breaks the limit on its letters. If a file or a pattern has another
  mistake as well as such a letter, the other is the one that's reported.
- Only `init` makes a calendar, and it never replaces a file.
- A calendar that's damaged, or has a field that this program doesn't know, is refused and left alone.
- A new spacing or pattern affects only the entries that are added or moved afterward.
- A spacing option is saved even if it equals the default. It can be replaced, but not removed.
- The list `withdrawn` is in the order of withdrawal, and can have a date or a name more than once.
  It's left out of the file while it's empty.
- If an imported calendar has a board on two dates, withdrawing one leaves the other in place.
- `withdraw`, `place` and `swap` report a missing or damaged calendar before any other refusal. A
  shipped DATE comes next, and FILE isn't read for either.
- `place` takes any FILE whose name ends in `.txt`, even a hidden one. If it's a pipe, it waits for it.
- Placing a puzzle on the date that it already has reports it as removed, and then as placed.
- `place` prints no line for an entry that leaves `withdrawn`. If the placed entry is later removed,
  its board is an ordinary candidate, and isn't withdrawn again.
- If the output of `withdraw`, `place` or `swap` is lost, its lines go to standard error.
- A swap's two entries aren't judged against each other, since they stay as far apart as they were.
  Against any other near board, an entry has to land outside the gap, even if it was within it before.
- If both of a swap's moves break the spacing, the refusal is about the one to the earlier date.
- If an imported calendar has a board or a name on two dates, either entry can still be swapped. The
  two copies of a board count as near.
