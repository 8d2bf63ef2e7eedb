# Notes

## Open questions
SPEC.md is silent on these. Each has the answer that the package gives today.

- **Should a block count when the readings didn't cover it?** Any block counts once a later block has a reading. So if readings pause partway up a peak, or one is dated in the future, that peak is judged as a floor. A taller peak can then turn level into climbing, or get `:reached` with the true floor far under the limit, which rule 2 can't prevent. The alternative is to skip a block that's next to an empty one, but a caller who reads only after each cleanup could then wait much longer for a verdict.
- **Should readings from the future be left out?** The package has no clock, so it believes them. Two that were a year ahead, in different blocks, moved a projection from tomorrow to next year, and 64 made a leak level. The alternative is for `trend` and `projection` to take the time now, which changes every caller.
- **Should `likely` follow a change of pace?** It's on the line with the median of all the slopes, which the spec names, so for a late leak it's far too late, and only the range widens. The alternative is the slope of the newest floors, which jumps about more.
- **May a restart be dated before the last one?** It may, so that a caller can recover from a clock that was ahead. But if notices of restarts arrive out of order, readings from before the later restart count again, against rule 3. The alternative is to refuse it.
- **What is level, as against undecided?** Failing to find a climb doesn't show that there is none. So the caller names a tolerance, and level means that the floors rule out a faster climb. A significant climb is called climbing however slow it is.
- **Does one step up count as a climb?** The spec asks for a steady one, so a tied pair counts against it, and a single step between two flat stretches isn't climbing. A step between two noisy stretches can be, since counting pairs can't tell it from a climb.
- **When does a floor "keep rising" (rule 5), if the record as a whole doesn't climb?** When the newest finished floor is a new high, or the floors from some point onward pass the test at 1 in 1,000, whatever the caller's significance. Eight rising floors always do, and so do six rises after a flat stretch. The verdict is then undecided, since only the whole record can make it climbing. A shorter run under an older high can still be level, because noise makes those too. So can a staircase, between its first three steps. The alternative is to stay undecided for some blocks after each new high, and healthy floors would then be undecided more often.
- **How long is a block?** The caller says, and it has to span at least one cleanup. The package doesn't look for the cleanups itself. A block that misses every trough has a peak for its floor, and rule 2 can't help then: with blocks of a minute, the first ten minutes of one long peak are climbing. The alternative is to wait for a drop in each block, which fails a caller who reads only the troughs.

## Rules that must always hold
1. Each stored floor is exactly the lowest reading in its block, however often blocks have been joined, and no block with a reading lacks a floor.
2. Taller peaks alone never get me a climbing verdict.
3. After I declare a restart, nothing from before it counts.
4. I'm given a time to the limit only when the climb passes the significance test.
5. A floor that keeps rising is called climbing once there are enough blocks, and is never called level, whatever came before it.
6. I'm never told that there's time left when the newest finished floor is already at the limit, and a range never runs backward.
7. The detector doesn't leak: it keeps a fixed number of floors however long it runs.
8. Blocks are joined no further than needed, and joining never leaves too few for a verdict.
9. If the last eight finished floors are in a straight line, a projected range holds the time when that line meets the limit, whatever came before.

## Other rules
- Blocks are counted from the record's start, and a reading on a boundary belongs to the later block.
- Of two equal lows in a block, the earlier is the floor. Slopes use the floors' own times.
- A block with no readings has no floor, and doesn't count toward `max_blocks` or the test.
- A block is finished once a later block has a reading. A reading from far in the future takes up one block, like any other.
- A restart forgets even the readings that are timed after it, and blocks go back to their first width.
- The projected range covers the lines at the slope's two bounds, drawn both through the middle of the floors and from the newest finished one.
- If the bounds of the last 8, 16, 32, … finished floors, at 1 in 1,000, rule out the record's median slope, the range also covers the lines from the newest of them at those bounds.
- A projected time may already have passed, which means any moment now. One that's beyond the calendar, or never, is given as `end_of_calendar`.
