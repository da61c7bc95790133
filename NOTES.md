# Notes

## Open questions about the spec
None.

## Rules that must always hold
1. Players never get the same board twice, however it's rotated, mirrored or recolored.
2. A date that has shipped never changes, and nor does any entry that's in the calendar.
3. Boards that differ in only a few cells, after any rotating, mirroring and recoloring, are months
   apart. Unless the options say otherwise, that's at most 3 cells and at least 90 days.
4. A date gets a puzzle from the pool with its weekday's difficulty, or none.
5. A date is left empty only if no candidate qualifies, and it's then reported.
6. A crash, or two runs at once, never damages the calendar or loses an entry.
7. If the pool and the options stay as they are, each difficulty runs out on the date that was given.
   That supposes that later runs leave no date out: one that ships before any run has covered it
   uses no puzzle, which shifts the rest.
8. A run never gives a date to a file whose name is already in the calendar, even when runs overlap.
9. A file that's skipped is always reported, and every date gets what it would get if that file
   weren't there.

## Other rules
- The count of cells that makes boards near doesn't grow with the board, so tiny boards are nearly
  all alike.
- A date has shipped if it's today or earlier in the machine's time zone, even if it was empty.
- The background is a color, so a board and its negative are the same board.
- A difficulty runs out on its first date that can't be filled, even if it has puzzles left that the
  spacing rule holds back.
- A picture with a wider margin is a new board, so it can come the day after the original.
- A run gives no warning of repeats or near boards that are already in the calendar, even on dates
  still to come.
- A run doesn't look at open dates before `--from`: they aren't filled, reported or forecast.
- A `--from` in the past doesn't shorten the span. On January 7, `--from` January 1 with `--days 31`
  fills up to February 7.
- Each date, in order, gets the first puzzle by file name that qualifies, even if that blocks a later
  date's only candidate.
- If midnight passes while a run waits or plans, it goes by the new date. If it passes while the file
  itself is being written, the date that has just begun may still be filled.
- Upper and lower case are different colors.
- Files that repeat each other are reported, and whichever gets a date first is used, even if their
  difficulties differ. Repeats, and difficulties that aren't in the pattern, don't change the exit code.
- A file isn't reported as a repeat of an entry that has its own name, even if it was turned or recolored.
- Names are compared exactly, so `Heart.txt` is a new name beside `heart.txt`.
- Changed files are reported after the other skipped ones, once the calendar is saved. A run that
  fails or is killed before then leaves them for the next run to report.
- In the pool, hidden files, subfolders and names that don't end in `.txt` are ignored in silence.
- A `.txt` that's malformed, can't be opened or links out of the pool is reported and skipped. A disk
  error stops the run, since a date can't be given out again.
- In a puzzle file, the case of the first line doesn't count. A line that has only form feeds or stray
  carriage returns, with any spaces and tabs, is blank too.
- `extend` never makes a calendar, and `init` never replaces a file.
- A calendar that's damaged, or has a field that this program doesn't know, is refused and left alone.
- The options aren't saved. Changing them affects only the entries that are added afterward.
