# risingfloor
A Stet package that detects a leak beneath sawtooth readings. Memory use rises and falls with every cleanup, so a leak shows only in the troughs. The detector keeps the lowest reading in each block of time, tests those floors for a steady climb, and projects when they'll reach a limit. It can also say whether a service that has long been healthy is leaking now. It uses no clock, files or network, and however long it runs, it keeps at most 64 floors by default for the whole record, and 396 for its views of the recent past.

Add it to your project with `stet add PATH/TO/THIS/FOLDER local/risingfloor`.

```stet
import local/risingfloor { Detector, Settings }

fn main() {
  start = Moment.from_seconds(1_798_761_600)

  // A block has to be longer than the time between two cleanups. These readings are in kilobytes.
  var detector = Detector.new(start, Settings { block: 15m, tolerance_per_hour: 100.0 })

  // A real program would call `detector.add(Clock.now(), used)` from time to time. This one is
  // healthy for 30 days, and then leaks for six hours.
  for minute in 0..30 * 24 * 60 + 360 {
    leaked = 50 * max(minute - 30 * 24 * 60, 0)
    detector.add(start + minute * 1m, 200_000 + leaked + 30_000 * (minute % 7))
  }

  leak = detector.current_leak() else return
  Console.print("leaking {leak.slope.median.round()} KB an hour")
  match (detector.leak_projection(500_000) else return) {
    :reached => Console.print("the floor is already at the limit")
    :expected(range) => Console.print("at the limit from {range.earliest} to {range.latest}")
  }
}
```

That prints `leaking 3000 KB an hour`, and a range on February 4, 2027, whose ends are equal because this floor has no scatter. demo/main.stet watches four noisier servers, and one of them has a late leak.

To watch a long-running service, keep one detector and ask for `current_leak`, as above. Once you've dealt with a leak, dismiss it. `trend` and `projection` judge the whole record, which suits a soak test or a very slow leak.

## Calls
| Call | What it does |
|-|-|
| `Detector.new(start, settings)` | Begins a record. |
| `add(at, value)` | Takes an Int in any unit. Readings may be late or uneven. It fails with `BeforeStart` for one that's older than the record. |
| `restart(at)` | Forgets everything, including any dismissal, and begins a new record at `at`. |
| `dismiss_before(at)` | Dismisses the climb before `at` from the current leak, and keeps the record. It takes any time, and replaces the last dismissal. |
| `dismissed_before()` | Returns the time of the dismissal that's in force, or none. |
| `current_leak()` | Returns none unless a stretch of recent floors shows a leak. Otherwise it has that stretch's `width` of block, its count of floors as `blocks`, its `first_floor_at` and its `slope`. |
| `leak_projection(limit)` | Returns none unless there's a current leak. Otherwise it's like `projection`, but from that stretch. |
| `trend()` | Returns the whole record's `verdict`, how many `blocks` were judged, their rising, falling and tied `pairs`, and the `slope` per hour, as `low`, `median` and `high`. |
| `projection(limit)` | Returns none unless the verdict is climbing. Otherwise it's `:reached`, or `:expected` with the `earliest`, `likely` and `latest` times. |
| `floors()`, `finished_floors()`, `block_width()`, `start()` | Show what's stored of the whole record. |
| `views()` | Lists the views, narrowest first. Each has its `width`, `floors` and `finished_floors()`. |

| Setting | Default | What it means |
|-|-|-|
| `block` | | The width of a block at first, above zero. |
| `tolerance_per_hour` | | The fastest climb that you could ignore, zero or more. A current leak has to be faster, and it separates level from undecided. |
| `significance` | `:one_in_1000` | How often one test may find a climb by chance. That needs 8 finished blocks, `:one_in_100` needs 6, and `:one_in_40` needs 5. It doesn't apply to the current leak. |
| `max_blocks` | 64 | From 16 to 1,024. When more are needed, neighbors are joined and the width doubles. It doesn't apply to the views. |

A setting that's out of range is a panic where you build it. Check one from outside with `Width.of`, `Tolerance.of` or `MaxBlocks.of`.

Adding a reading in order takes 0.1 to 0.3 µs. A trend or a projection takes about 0.1 ms with 64 blocks, and 20 ms with 1,024. The current leak or its projection takes about 0.02 ms for a healthy service, and 0.4 ms if every view shows a leak. A trend that would be level takes that much more.

## The current leak
Beside the whole record, a detector keeps twelve *views*, whose blocks are 1, 2, 4, … 2,048 times as wide as `block`. A width that's longer than the calendar has no view. Each holds the floors of its newest 33 blocks that have a reading, and the newest of those is never judged. The *current floor* is the narrowest view's newest finished floor.

A *stretch* is the last 16, 24 or 32 finished floors of one view. It shows a leak when all of these hold:
- Its slope's low bound, at `:one_in_1000`, is above the tolerance.
- Its older half and its newer half each have a median slope above the tolerance.
- The current floor is above the median of its values.

Of those that aren't dismissed, the current leak is the one with the highest low bound. Bounds that differ only by rounding are tied, and a tie goes to the stretch that begins earliest, and then to the narrower. Its projection is `:reached` when the current floor is at the limit. Otherwise the times come from the stretch's floors, though the narrowest view's can bring `earliest` forward, and none is before the current floor's.

A clean leak after a flat past is found in 12 blocks. If it stops and the memory isn't given back, the wider views go on reporting it for about as long again as it ran, unless you dismiss it.

**Set a tolerance above zero.** Up to 36 stretches are tried at each look, and each is a chance of a false alarm, as MEASUREMENTS.md shows. So a twentieth of the floors' scatter per block is a sensible tolerance. Floors that wander, and don't just scatter, will raise more alarms than these. So will one step between two noisy stretches, which can pass for a leak until the tolerance is about a tenth of the scatter per block.

**A daily cycle looks like a leak unless `block` spans it.** If the floor rises with each day's load, a narrow view sees a real climb every morning. A `block` of 24 hours stops that, but then a leak takes about 12 days to find.

## When to dismiss and when to restart
**Dismiss when the program kept running and the climb is over,** because you mended the leak or a cache finished filling. Give `dismiss_before` the time when the climb ended. A stretch whose first floor is earlier than that is then passed over, and the current leak, its projection and the choice between level and undecided go by the stretches that remain. A new leak is still found, once it shows in a stretch that begins at or after that time.

**Restart when the old readings no longer describe the program,** because it was restarted or your clock was ahead. That throws away the whole record. It's also the only way to take a climb out of the whole record, whose slope, projection and climbing verdict take no notice of a dismissal.

Each dismissal replaces the one before, so `detector.dismiss_before(detector.start())` undoes a mistake.

**A dismissal doesn't hide an unbroken rise.** While the narrowest view's last 16 finished floors each rise from the one before faster than the tolerance, that stretch counts, whatever time you gave. So a steady leak that you mend and dismiss at once is reported for a block or two more. A dismissal that's dated ahead hides every other leak, until there are 16 finished floors from its date onward.

**A dismissal that's dated ahead doesn't change the verdict.** While its time is in a later block of the first width than every reading, the verdict is what it would be with no dismissal. So it can be undecided for a leak that `current_leak` doesn't report. Once a reading reaches that block, the verdict heeds the dismissal too.

## Verdicts
The newest block is never judged, since its trough may be yet to come. The other floors get the one-sided Mann-Kendall test, with a tied pair counted against a climb, and the slope is the median of all their pairs' slopes (Theil-Sen).

- **Climbing:** the floors pass the test.
- **Level:** they don't, the slope's high bound is within the tolerance, the newest of them isn't a new high, no run of floors that ends with it passes the test by itself, at `:one_in_1000`, and there's no current leak, nor one that's hidden by a dismissal that's dated ahead. A falling floor is level too.
- **Undecided:** anything else, including too few blocks.

## Getting a true answer
- **Let the readings see the troughs.** Take one just after each cleanup if you can. A block that misses the trough has garbage in its floor, and then more garbage looks like a leak. That includes a block that a pause in the readings cut short, and cleanups that get rarer as the peaks grow. While such a floor is the current floor, it can bring either projection's `earliest` forward, or make it `:reached`.
- **Leave out a reading that failed,** and don't give a 0 or any other stand-in for it. The detector can't know that a reading is false, so a low one becomes the floor of every block that it's in. A few can hide a leak: with hourly readings, a 0 twice a day gets a real climb called level, with no current leak. A gap does no such harm, so long as each block that has readings still sees a trough.
- **Don't add readings from the future.** Each one counts until a restart. One is enough to get a peak judged as a floor, and two can put the projection after their date and hide every current leak. Call `restart` if your clock turns out to have been ahead.
- **Start after warm-up,** since a cache that's filling is a real climb. Make `block` span any daily cycle in the floor for the same reason.
- **Each look is another chance of a false alarm.** Asked after every block of a record that grew to 4,096 first widths, about 1 healthy detector in 20 said climbing at some point with the default significance. It was 1 in 3 with `:one_in_100`.
- **Undecided isn't an alarm.** With 64 blocks, about 3 looks in 100 at a healthy, noisy floor see what may be the start of a climb, and are undecided at any tolerance.
- **The whole record votes.** A leak that begins late in a long record takes a good part of that record's age to be called climbing. It isn't seen at all for up to two blocks, which is weeks in a record that's a year old. And a climb that has ended goes on being called climbing. To know what's happening now, ask for `current_leak`.
- **Plan by `earliest`.** `likely` follows all the floors of the whole record, or of the leak's stretch, so it's too late for a leak that began or sped up partway through them. The range widens toward a new pace once eight or more floors show it through their scatter, which with wide blocks can take weeks or months. So it can miss too, as the next section measures. If the floors show that the climb has slowed and may have stopped, `latest` is `end_of_calendar`.
- **The projection is of the floor,** and assumes a straight line. The peaks reach the limit sooner, so leave room for them.

## How late `earliest` can be
`earliest` is no later than when either of these lines meets the limit:
- One from the current floor, at the high bound of that projection's slope.
- If the last eight finished floors each rise from the one before, one from the newest of them at their median slope. Those are the whole record's eight for `projection`, and the narrowest view's for `leak_projection`.

**It's still often late just after a modest speed-up.** MEASUREMENTS.md has the figures. Eight blocks after the change, floors that scatter by less than they rise gave a late time in up to about 1 trial in 3, typically by 3 or 4 hours of the 92 that were left. With more scatter it was about 7 in 10, and by up to 84 hours. Leave a margin, and ask again as blocks finish.

## What's proved
The values of the slopes and of the projected times are only tested, so a rule here that uses a slope takes it as it was worked out. And these rules are about the readings that you gave. They don't protect you from a block that missed its trough, from false low readings, or from readings dated in the future.

**What's stored**
- Each floor of the whole record is exactly the lowest accepted reading in its block, through any number of joins. Each block with a reading has one floor, and there are never more than `max_blocks`.
- The whole record's width is `block`, doubled just often enough for the readings to fit in `max_blocks` blocks. Joining always leaves more than half that many floors, which is enough for a verdict.
- The views have the widths given above. Each holds exactly the lowest accepted readings of its newest 33 blocks that have any, and no more.
- A reading is refused exactly when it's from before the record began, and then nothing changes. After a restart, the detector is the same as a new one.
- The order in which a record's readings arrive changes no answer. Nor does giving one twice.

**Peaks**
- Raising readings that aren't floors, in the whole record or in a view, changes no answer.
- Raising readings that are floors only in a view doesn't change the whole record's slope, or whether it's climbing. By changing the current floor, it can change that record's `earliest` time or make its projection `:reached`, but it changes nothing else of that projection. It can also change the current leak, and so move the verdict between level and undecided.
- If the readings never go under a flat baseline, and come back to it in each finished block of the whole record, no peaks can make the verdict climbing.
- If they never go under a baseline that's flat or takes one step, and come back to it in each finished block of the first width, no peaks can make a current leak.

**The verdict.** The floors here are the whole record's finished floors. In an old record, each may stand for days or weeks.
- The verdict is climbing exactly when the floors pass the test, and level exactly as Verdicts says.
- A trend's `blocks` and `pairs` are exactly those of the floors. It has a `slope` exactly when there are the 5, 6 or 8 floors that the significance needs, and until then it's undecided.
- Floors that never rise are never climbing. Once there are enough of them they're level, unless there's a current leak, or one that's hidden by a dismissal that's dated ahead.
- If there are eight or more floors and each is above the one before, the verdict is climbing.
- Floors that end on a new high, or with eight that keep rising, are never called level, whatever came before.

**The current leak**
- There's a current leak exactly when a stretch meets the three conditions above, and isn't passed over for a dismissal. The one that's reported has the highest low bound, with ties settled as above.
- That stretch always passes the significance test.
- If the narrowest view's last 16 finished floors each rise from the one before faster than the tolerance, there's a current leak, whatever came before and whatever is dismissed. To allow for rounding, each has to beat the tolerance by more than a trillionth of it.

**Projections**
- `projection` gives an answer exactly when the verdict is climbing, and `leak_projection` exactly when there's a current leak. Otherwise they give none, **even if the floor is over the limit,** so check your readings against the limit yourself.
- Neither says that there's time left when the current floor is at the limit or over it. An answer from `leak_projection` is `:reached` exactly when that floor is there. One from `projection` is `:reached` exactly when either that floor or the whole record's newest finished floor is, which can be weeks old.
- Any other answer has its three times in order. No time is before the whole record's newest finished floor for `projection`, or the current floor for `leak_projection`.
- `earliest` is never later than when a line from the current floor meets the limit, at the high bound of that projection's slope. Nor is it later than the line from the last eight finished floors, if they each rise. Working out where a line meets the limit is only tested.

**Dismissing**
- Dismissing changes no floor. Nor does it change the whole record's slope, its projection, or whether it's climbing.
- A dismissal in a later block of the first width than every reading never changes the verdict.
- A dismissal never gives you a current leak where there would be none without it.
- If the current leak's stretch begins at or after the time that you give, that leak and its projection stay as they were. The exception is moving a dismissal back, which can bring back a stronger stretch.
- A dismissal replaces the one before, and stays in force as readings are added. One at the record's start gives the same leak, projection and trend as none.

**Panics**
- Once you've built valid `Settings`, nothing in the package panics. That no call asks anything more of its arguments is only tested.

## What's only tested
- The slope and its bounds, and the projected times themselves, which are worked out in floats. tests/model.tests compares them with a model in exact fractions, on drawn records of up to 32 floors at uneven times. Slopes have to agree to 14 digits of their bounds, and times to a microsecond plus a trillionth of the time since the first floor. It does the same for the current leak and its projection, with and without a dismissal.
- That the range holds the true time when the last eight finished floors are in a straight line, after any past. For the current leak, those are its stretch's last eight. See tests/true_time.tests. With scatter it can miss, as measured above.
- The rates of false alarms, and how soon a leak is found or let go.
- That a leak which begins late in a record is called climbing in the end. For its first ten blocks or so, it can be called level whenever the newest finished floor isn't a new high: under an older high, after a dip, or between the steps of a staircase. Heavy scatter or long steps make that last longer.
- That the test's threshold gives the chance that it names. It's compared with the exact chance for up to 64 blocks, which assumes floors that scatter independently.
