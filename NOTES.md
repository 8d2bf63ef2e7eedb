# Notes

## Open questions
None.

## Rules that must always hold
1. Each stored floor, of the whole record or of a view, is exactly the lowest reading in its block, in any order of arrival and however often blocks have been joined. No block with a reading lacks a floor in the whole record.
2. Taller peaks alone never get me a climbing verdict or a current leak. Nor does one step between two flat periods get me a current leak.
3. After I declare a restart, nothing from before it counts.
4. I'm given a time to the limit only when the climb passes the significance test. For the current leak, that's the climb of its stretch.
5. A floor that keeps rising is called climbing once there are enough blocks, and is never called level, whatever came before it.
6. No projection leaves more time than the current floor has. There's none left when that floor is at the limit or over it, nor in the whole record's projection when its own newest finished floor is. Otherwise a range never runs backward, and its earliest time is no later than when the current floor would reach the limit at the high bound of that projection's slope, but for rounding.
7. The detector doesn't leak: it keeps a fixed number of floors however long it runs.
8. The whole record's blocks are joined no further than needed, and joining never leaves too few for a verdict.
9. If the last eight finished floors are in a straight line, a projected range holds the time when that line meets the limit, whatever came before. For the current leak, those are the last eight of its stretch, and a time before the current floor's counts as that time.
10. If the narrowest view's last 16 finished floors each rise from the one before faster than the tolerance, I'm told of a leak, whatever came before, however old the record is and whatever I've dismissed.
11. A dismissal changes no floor, nor the whole record's slope, its projection or whether it's climbing. One that's dated in a later block of the first width than every reading doesn't change the verdict at all.
12. A dismissal never gets me a current leak where there would be none without it. If the current leak's stretch begins at or after the time that I give, that leak and its projection stay as they were, unless I'm moving a dismissal back to an earlier time.

## Other rules
### Readings and blocks
- Blocks are counted from the record's start, and a reading on a boundary belongs to the later block. Of two equal lows in a block, the earlier is the floor. Slopes use the floors' own times.
- A block with no readings has no floor, and doesn't count toward `max_blocks`, a view's floors or the test. A reading from the future takes up one block, like any other.
- A view holds the floors of its newest 33 blocks that have a reading, whatever `max_blocks` is. A width that's longer than the whole calendar has no view.
- A restart may be dated before the last one. Readings from its date onward are then accepted.
- Adding a reading in order takes under a microsecond.

### The verdict
- The test is one-sided, and a tied pair counts against a climb. So one step between two flat periods isn't climbing, though a step between two noisy ones can be.
- Floors rule out a faster climb than the tolerance when their slope's high bound is within it, so a falling floor is level too. Until there are enough floors for the significance, there's no slope.
- A climb may have just begun, and the floor "keeps rising" (rule 5), when the newest finished floor is a new high, or a last run of the floors passes the test at 1 in 1,000, whatever the caller's significance. A shorter run under an older high can be level, and so can a staircase between its first three steps.

### The current leak
- A stretch shows a leak when its slope's low bound at 1 in 1,000 and the median slope of each of its halves are above the tolerance, and the current floor is above the median of its values. Slopes are compared just as they're reported, so a pace that's within rounding of the tolerance can go either way.
- The current leak is the stretch with the highest low bound, of those that show one and aren't passed over. A bound within a trillionth of the highest is tied with it. A tie goes to the stretch whose first floor is earliest, and then to the narrower.
- A dismissal may have any time. A stretch whose first floor is exactly at that time isn't passed over, and moving a dismissal back may bring back a stronger stretch.

### Projections
- A projection is `:reached` only in the cases that rule 6 gives. Otherwise its lines are drawn from the whole record's finished floors, or from the leak's stretch.
- `likely` is on the line with the median of all their slopes. The range covers the lines at the slope's two bounds, drawn both through the middle of those floors and from the newest of them.
- If the bounds of the last 8, 16, 32, … of those floors, at 1 in 1,000, rule out the median slope, the range also covers the lines from the newest at those bounds.
- If the last eight finished floors each rise from the one before, `earliest` is no later than when a line from the newest of them meets the limit, at their median slope. Those are the whole record's eight for its projection, and the narrowest view's for the leak's, even if they're dismissed.
- No time is before the whole record's newest finished floor for its projection, or the current floor for the leak's. A time may still have passed, which means any moment now. One that's beyond the calendar is `end_of_calendar`.
