# Notes

## Open questions
None.

## Rules that must always hold
1. Each stored floor, of the whole record or of a view, is exactly the lowest reading in its block, in any order of arrival and however often blocks have been joined. No block with a reading lacks a floor in the whole record.
2. Taller peaks alone never get me a climbing verdict or a current leak. Nor does one step between two flat periods get me a current leak.
3. After I declare a restart, nothing from before it counts.
4. I'm given a time to the limit only when the climb passes the significance test. For the current leak, that's the climb of its stretch.
5. A floor that keeps rising is called climbing once there are enough blocks, and is never called level, whatever came before it.
6. No projection leaves more time than the current floor has. There's none left when that floor is at the limit or over it, nor in the whole record's projection when its own newest finished floor is. Otherwise a range never runs backward, and its earliest time is no later than when the current floor would reach the limit at the high bound of that projection's slope, but for rounding.
7. The detector doesn't leak: it keeps a fixed number of floors however long it runs.
8. The whole record's blocks are joined no further than needed, and joining never leaves too few for a verdict.
9. If the last eight finished floors are in a straight line, a projected range holds the time when that line meets the limit, whatever came before. For the current leak, those are the last eight of its stretch, and a time before the current floor's counts as that time.
10. If the narrowest view's last 16 finished floors each rise from the one before faster than the tolerance, I'm told of a leak, whatever came before, however old the record is and whatever I've dismissed.
11. A dismissal changes no floor, nor the whole record's slope, its projection or whether it's climbing. One that's dated in a later block of the first width than every reading doesn't change the verdict at all.
12. A dismissal never gets me a current leak where there would be none without it. If the current leak's stretch begins at or after the time that I give, that leak and its projection stay as they were, unless I'm moving a dismissal back to an earlier time.

## Other rules
### Readings and blocks
- Blocks are counted from the record's start, and a reading on a boundary belongs to the later block.
- The caller says how long a block is, and it has to span at least one cleanup. The package doesn't look for the cleanups. A block that misses every trough has a peak for its floor, and rule 2 doesn't cover that.
- Of two equal lows in a block, the earlier is the floor. Slopes use the floors' own times.
- A block with no readings has no floor, and doesn't count toward `max_blocks`, a view's 33 or the test.
- A block is finished once a later block has a reading, even if the readings didn't cover it. So if they pause partway up a peak, that peak is judged as a floor.
- The package has no clock, so it believes readings from the future. One takes up one block, like any other.
- A restart forgets even the readings that are timed after it, and blocks go back to their first width.
- A restart may be dated before the last one, so that a caller can recover from a clock that was ahead. Readings from its date onward are then accepted.

### The verdict
- Level means that the floors rule out a climb that's faster than the tolerance. A significant climb is called climbing however slow it is.
- A tied pair counts against a climb, so one step between two flat stretches isn't climbing. A step between two noisy stretches can be.
- A floor "keeps rising" (rule 5) when the newest finished floor is a new high, or the floors from some point onward pass the test at 1 in 1,000, whatever the caller's significance. The verdict is then undecided, unless the whole record climbs. A shorter run under an older high can be level, and so can a staircase between its first three steps.
- While there's a current leak, a verdict that would be level is undecided.

### Projections
- `likely` is on the line with the median of all the slopes. After a change of pace, only the range widens.
- The projected range covers the lines at the slope's two bounds, drawn both through the middle of the floors and from the newest finished one.
- If the bounds of the last 8, 16, 32, … finished floors, at 1 in 1,000, rule out the median slope, the range also covers the lines from the newest of them at those bounds.
- If the last eight finished floors each rise from the one before, the earliest time is no later than when a line from the newest of them meets the limit, at their median slope. Those are the whole record's eight for its projection, and the narrowest view's for the leak's, even if they're dismissed. Fewer than eight don't count.
- A floor that only a view holds can change the whole record's earliest time, or make its projection `:reached`. It changes nothing else of that projection.
- A projected time may already have passed, which means any moment now. One that's beyond the calendar, or never, is given as `end_of_calendar`.

### The current leak
- Beside the whole record there are twelve views, with blocks of 1, 2, 4, … 2,048 times the first width. A width that's longer than the whole calendar has no view.
- A view holds the floors of its newest 33 blocks that have a reading, whatever `max_blocks` is, and never judges the newest. The current floor is the narrowest view's newest finished floor.
- A stretch is the last 16, 24 or 32 finished floors of one view. Its slope is always bounded at 1 in 1,000.
- A stretch shows a leak when its slope's low bound and the median slope of each of its halves are above the tolerance, and the current floor is above the median of its values. Slopes are compared with the tolerance just as they're reported, so a pace that's within rounding of it can go either way.
- The current leak is the stretch with the highest low bound, of those that show one and aren't passed over. A bound within a trillionth of the highest is tied with it. A tie goes to the stretch whose first floor is earliest, and then to the narrower.
- Its projection is given exactly when there's a current leak, and is `:reached` exactly when the current floor is at the limit or over it. Otherwise the times come from the stretch's floors, though the narrowest view's can bring the earliest forward, and any before the current floor's becomes that time.
- Adding a reading in order takes under a microsecond.

### Dismissing
- A stretch whose first floor is earlier than the dismissal's time is passed over, and one whose first floor is exactly at that time still counts. The leak's projection follows, and so does the choice between level and undecided, once there's a reading in the dismissal's block of the first width or a later one. That reading's block needn't be finished.
- For rule 10, the narrowest view's last 16 finished floors aren't passed over while each rises from the one before faster than the tolerance.
- Moving a dismissal back may bring back a stronger stretch, in place of the one that was being reported.
- Any time is accepted, and replaces the one before, even if it's earlier. Giving the record's start undoes a dismissal, though that time is then the one in force. A restart forgets it.
