# Notes

## Open questions about the spec
- **How few are "a few cells", and how many "months"?** Taken as at most 3 cells and at least 90
  days. Both are options. The count doesn't grow with the board, so tiny boards are nearly all alike.
- **When has a date shipped?** Taken as today or earlier, in the machine's time zone, even if the
  date was empty. Players may fetch ahead, so a later date never changes either once it's filled.
- **Is the background a color?** Taken as yes, so a board and its negative are the same board. That
  may refuse a puzzle that players would find new, but never lets a repeat through.
- **When does a difficulty "run out"?** Taken as the first date of that difficulty that can't be
  filled, even if it has puzzles left that the spacing rule holds back.
- **Should an edited file be published again?** Taken as yes: the entry keeps the old board, and the
  edited one is a new candidate. So mending one cell of a puzzle that has a date publishes both
  versions, the gap apart, with no warning. The alternative is to report the file and hold it back.
- **Is a picture with a wider margin a new board?** Taken as yes, since boards of different shapes are
  never near. So it can come the day after the original. The alternative is to crop before comparing.
- **How strict is a puzzle's file?** Any rows of equal length make a board, and blank lines and spaces
  around a line don't count. So a file that's cut short after a row, two boards in one file, or a
  diagonal drawn with spaces is published as some other board. The alternative is to state the size.
- **Should a run warn of repeats or near boards that are already in the calendar?** Taken as no, since
  an imported history may have them and entries never change. That goes for dates still to come too.
- **Should a run look at dates outside its span?** Taken as no, so that a calendar can start on a launch
  date. With a later `--from`, the open dates before it aren't reported or counted in the forecast.
- **Should a `--from` in the past shorten the span?** Taken as no. On January 7, `--from` January 1
  with `--days 31` fills up to February 7, for good.
- **Should a run search for the order that fills most dates?** Taken as no: each date, in order, gets
  the first puzzle by file name that qualifies, even if that blocks a later date's only candidate.

## Rules that must always hold
1. Players never get the same board twice, however it's rotated, mirrored or recolored.
2. A date that has shipped never changes, and nor does any entry that's in the calendar.
3. Boards that differ in only a few cells, after any rotating, mirroring and recoloring, are months
   apart.
4. A date gets a puzzle from the pool with its weekday's difficulty, or none.
5. A date is left empty only if no candidate qualifies, and it's then reported.
6. A crash, or two runs at once, never damages the calendar or loses an entry.
7. If the pool and the options stay as they are, each difficulty runs out on the date that was given.
   That supposes that later runs leave no date out: one that ships before any run has covered it
   uses no puzzle, which shifts the rest.

## Other rules
- If midnight passes while a run waits or plans, it goes by the new date. If it passes while the file
  itself is being written, the date that has just begun may still be filled.
- Upper and lower case are different colors.
- Files that repeat each other are reported, and whichever gets a date first is used, even if their
  difficulties differ. Repeats, and difficulties that aren't in the pattern, don't change the exit code.
- A file isn't reported as a repeat of an entry that has its own name, even if it was turned or recolored.
- In the pool, hidden files, subfolders and names that don't end in `.txt` are ignored in silence.
- A `.txt` that's malformed, can't be opened or links out of the pool is reported and skipped. A disk
  error stops the run, since a date can't be given out again.
- In a puzzle file, the case of the first line doesn't count.
- `extend` never makes a calendar, and `init` never replaces a file.
- A calendar that's damaged, or has a field that this program doesn't know, is refused and left alone.
- The options aren't saved. Changing them affects only the entries that are added afterward.
