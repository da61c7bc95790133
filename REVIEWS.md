# Reviews

## 2027-01-07, after `swap` was added
**No bug found.** All of this was tried on the built program:
- 15,000 random commands of every kind but `init`, on pools and imported calendars full of repeats, near
  boards and shared names. The saved file, exit codes, forecasts, counts, and the lines and refusals of
  the editing commands matched a separate model in Python.
- 100 swaps at once, by the calendar's own path and through two links; 300 swaps killed at random; a
  save cut off by a file size limit; midnight during a swap; full and closed output; several time zones.
- Calendars that are empty, cut short, doubled, piped in, or kept in the pool. Dates up to 9999-12-31.
- File names with control characters, invalid UTF-8 or 255 bytes, through `extend` and then `place`.
  Pools with pipes, sockets, bad links, UTF-16, and two puzzles in one file.
- Pools of 10,000 boards of 10 by 10, random, sparse or all alike: 2 to 5 s, and under two minutes at the
  widest spacing. A year of boards of 100 by 100 took 2 s.

Not tried: files that the user may not read or write, and a disk that really fails.

### Gaps for the owner to decide
None breaks a written rule, but each could hurt a player or an editor. Each was seen, the worst first.
1. **The spacing isn't saved, so an edit can undo it.** `extend --gap-days 180` gave the demo's two houses
   2035-01-03 and 2035-07-04. A plain `swap` of 2035-07-04 and 2035-04-05 then put them 92 days apart,
   with no warning. `place` has the same defaults. Should the calendar keep its spacing?
2. **What has shipped depends on who runs the command.** At the same moment, withdrawing January 8 was
   refused with `TZ=Asia/Tokyo` and made with `TZ=UTC`. So an editor to the west of the nightly run can
   change a puzzle that players already have. Should the calendar keep its time zone?
3. **A withdrawn picture can come back unasked.** After `house-at-night.txt` was withdrawn, the next run
   gave its date to `house.txt`, which is one cell away. And a withdrawn board that was placed, and then
   replaced by another `place`, got a date from the next run. That matters if it was withdrawn as unfit.
4. **All piped puzzles have one name.** Placing a second puzzle from `/dev/stdin` removed the first from
   its date, as both are called `stdin`. The removal is printed, but the calendar may have had the only
   copy. The shell's `<(…)` does the same, under a name such as `63`.
5. **`swap` has a refusal that its ticket doesn't list,** for a board that would land near another. It's
   the open question in NOTES.md. Without it, a swap could break rule 3.
6. **A date that's empty for spacing can look like a lack of puzzles.** With the two houses, `extend --from
   2035-01-03 --days 3 --gap-days 2` leaves January 4 empty and gives `house.txt` January 5. It then says
   `0 unused  runs out on 2035-01-04`, with nothing held back.
7. **A changed file under a name in another case is new.** `Heart.txt`, with rows taken out, got the day
   after `heart.txt`.

The owner has already accepted these, and they're as described: a file cut after a whole row is published
as a smaller board; a picture with a wider margin can come the next day; a repeat that's already in an
imported calendar ships with no warning; dates before `--from` stay open in silence; and the first file
by name can block a later date's only candidate.
