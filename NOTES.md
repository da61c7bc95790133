# Notes

## Open questions about the spec
- **How few are "a few cells", and how many "months"?** Taken as at most 3 cells and at least 90
  days. Both are options. The count doesn't grow with the board, so tiny boards are nearly all alike.
- **When has a date shipped?** Taken as today or earlier, in the machine's time zone, even if the
  date was empty. Players may fetch ahead, so a later date never changes either once it's filled.
- **Is the background a color?** Taken as yes, so a board and its negative are the same board. That
  may refuse a puzzle that players would find new, but never lets a repeat through.
- **When does a difficulty "run out"?** Taken as the first date of that difficulty that can't be
  filled, even if it has puzzles left that the spacing rule holds back.

## Rules that must always hold
1. Players never get the same board twice, however it's rotated, mirrored or recolored.
2. A date that has shipped never changes, and nor does any entry that's in the calendar.
3. Boards that differ in only a few cells, after any rotating, mirroring and recoloring, are months
   apart.
4. A date gets a puzzle from the pool with its weekday's difficulty, or none.
5. A date is left empty only if no candidate qualifies, and it's then reported.
6. A crash, or two runs at once, never damages the calendar or loses an entry.
7. If the pool and the options stay as they are, each difficulty runs out on the date that was given.
