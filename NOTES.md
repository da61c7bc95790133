# Notes

## Open questions about the spec
None.

## Rules that must always hold
1. Players never get the same board twice, however it's rotated, mirrored or recolored.
2. A date that has begun in the calendar's time zone never changes, whatever the command and whoever
   runs it. A calendar without a zone goes by the machine's.
3. Boards that differ in only a few cells, after any rotating, mirroring and recoloring, are months
   apart. A command keeps to the spacing that it's given, or else to the calendar's, or else to 3 cells
   and 90 days.
4. No command gives a name a second date, even when runs overlap. A name is free again once its
   entry has been withdrawn or removed.
5. A command makes all of its change or none. A crash, or two runs at once, never damages the calendar,
   and a command that finishes loses no entry that it doesn't report. After one that's killed or whose
   disk fails, `list` shows whether the change was made.
6. `extend` never changes an entry. It gives an open date a puzzle from the pool with its weekday's
   difficulty, and never a withdrawn board, however that's rotated, mirrored or recolored. It leaves a
   date empty only if no candidate qualifies, and then reports it.
7. A file that's skipped is always reported, and every date gets what it would get if that file
   weren't there.
8. If the pool and the options stay as they are, each difficulty runs out on the date that was given.
   That supposes that nothing is withdrawn, placed or swapped afterward, and that later runs leave no
   date out: one that ships before any run has covered it uses no puzzle, which shifts the rest.
9. A swap changes no date but its two, and never loses, copies or alters a puzzle.
10. Only `extend` changes what's saved of the zone and the spacing.

## Other rules
### Boards and puzzle files
- The background is a color, so a board and its negative are the same board. Upper and lower case are
  different colors.
- The count of cells that makes boards near doesn't grow with the board, so tiny boards are nearly
  all alike.
- The case of a file's first line doesn't count. A line that has only form feeds or stray carriage
  returns, with any spaces and tabs, is blank.
- A space inside a difficulty breaks the limit on its letters. If a file or a pattern has another
  mistake as well as such a letter, the other is the one that's reported.
- In the pool, hidden files, subfolders and names that don't end in `.txt` are ignored in silence.
  `place` takes a hidden file too, and waits for a pipe.
- A pool's `.txt` that can't be opened, or that links out of the pool, is skipped like a malformed one.
  A disk error stops the run, since a date can't be given out again.

### The calendar
- A calendar that's damaged is refused and left alone. A field that this program doesn't know, or a
  setting that's `null`, makes it damaged.
- A missing or damaged calendar is reported before any refusal of a date, a FILE, a zone or a pattern.
  `extend` then checks the zone before the pattern. The editing commands check for a shipped date next,
  and `place` reads FILE only after that.
- If midnight passes while a command waits or plans, it goes by the new date.
- A time zone's name is compared exactly, so `asia/tokyo` is unknown, and `Japan` differs from
  `Asia/Tokyo`. A rule such as `JST-9` isn't a name.
- A spacing option is saved even if it equals the default. It can be replaced, but not removed.
- The list `withdrawn` is in the order of withdrawal, and can have a date or a name more than once.
  It's left out of the file while it's empty.
- If an imported calendar has a board or a name on two dates, either entry can be withdrawn or swapped,
  and the other stays. The two copies of a board count as near.

### `extend`
- Each date, in order, gets the first puzzle by file name that qualifies, even if that blocks a later
  date's only candidate.
- Open dates before `--from` aren't filled, reported or forecast.
- Entries that are already in the calendar aren't judged again. A new spacing or pattern doesn't affect
  them, and there's no warning of repeats or near boards among them, even on dates still to come.
- A board that's in the pool under two difficulties counts as unused in both, though only one will get it.
- Files that repeat each other are reported, and whichever gets a date first is used, even if their
  difficulties differ. A file isn't reported as a repeat of an entry that has its own name. Repeats, and
  difficulties that aren't in the pattern, don't change the exit code.
- A file whose name the calendar has for another board is reported after the other skipped files, once
  the calendar is saved. A run that fails or is killed before then leaves it for the next run to report.

### `withdraw`, `place` and `swap`
- If a command's output is lost, its lines go to standard error.
- Placing a puzzle on the date that it already has reports it as removed, and then as placed.
- `place` prints no line for an entry that leaves `withdrawn`. If the placed entry is later removed,
  its board is an ordinary candidate, and isn't withdrawn again.
- A swap's two entries aren't judged against each other, since they stay as far apart as they were.
  Against any other near board, an entry has to land outside the gap, even if it was within it before.
  If both moves break the spacing, the refusal is about the one to the earlier date.
