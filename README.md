# risingfloor
A Stet package that detects a leak beneath sawtooth readings. Memory use rises and falls with every cleanup, so a leak shows only in the troughs. The detector keeps the lowest reading in each block of time, tests those floors for a steady climb, and projects when they'll reach a limit. It uses no clock, files or network, and keeps at most 64 floors by default, however long it runs.

Add it to your project with `stet add PATH/TO/THIS/FOLDER local/risingfloor`.

```stet
import local/risingfloor { Detector, Settings }

fn main() {
  start = Moment.from_seconds(1_798_761_600)

  // A block has to be longer than the time between two cleanups. These readings are in kilobytes.
  var detector = Detector.new(start, Settings { block: 15m, tolerance_per_hour: 100.0 })

  // A real program would call `detector.add(Clock.now(), used)` from time to time.
  for minute in 0..600 {
    detector.add(start + minute * 1m, 200_000 + 50 * minute + 30_000 * (minute % 7))
  }

  Console.print("{detector.trend().verdict}")
  match (detector.projection(500_000) else return) {
    :reached => Console.print("the floor is already at the limit")
    :expected(range) => Console.print("at the limit from {range.earliest} to {range.latest}")
  }
}
```

That prints `climbing`, and a range on January 5, 2027, whose ends are equal because this floor has no scatter. demo/main.stet watches three noisier servers.

## Calls
| Call | What it does |
|-|-|
| `Detector.new(start, settings)` | Begins a record. |
| `add(at, value)` | Takes an Int in any unit. Readings may be late or uneven. It fails with `BeforeStart` for one that's older than the record. |
| `restart(at)` | Forgets everything, and begins a new record at `at`. |
| `trend()` | Returns the `verdict`, how many `blocks` were judged, their rising, falling and tied `pairs`, and the `slope` per hour, as `low`, `median` and `high`. |
| `projection(limit)` | Returns none unless the verdict is climbing. Otherwise it's `:reached`, or `:expected` with the `earliest`, `likely` and `latest` times. |
| `floors()`, `finished_floors()`, `block_width()`, `start()` | Show what's stored. |

| Setting | Default | What it means |
|-|-|-|
| `block` | | The width of a block at first, above zero. |
| `tolerance_per_hour` | | The fastest climb that you could ignore, zero or more. It only separates level from undecided. |
| `significance` | `:one_in_1000` | How often one test may find a climb by chance. That needs 8 finished blocks, `:one_in_100` needs 6, and `:one_in_40` needs 5. |
| `max_blocks` | 64 | From 16 to 1,024. When more are needed, neighbors are joined and the width doubles. |

A setting that's out of range is a panic where you build it. Check one from outside with `Width.of`, `Tolerance.of` or `MaxBlocks.of`.

Adding a reading in order takes about 10 ns. A trend or a projection takes about 0.1 ms with 64 blocks, and 20 ms with 1,024.

## Verdicts
The newest block is never judged, since its trough may be yet to come. The other floors get the one-sided Mann-Kendall test, with a tied pair counted against a climb, and the slope is the median of all their pairs' slopes (Theil-Sen).

- **Climbing:** the floors pass the test.
- **Level:** they don't, the slope's high bound is within the tolerance, the newest of them isn't a new high, and no stretch that ends with it passes the test by itself, at `:one_in_1000`. A falling floor is level too.
- **Undecided:** anything else, including too few blocks.

## Getting a true answer
- **Let the readings see the troughs.** Take one just after each cleanup if you can. A block that misses the trough has garbage in its floor, and then more garbage looks like a leak. That includes a block that a pause in the readings cut short, and cleanups that get rarer as the peaks grow.
- **Don't add readings from the future.** Each one counts until a restart. One is enough to get a peak judged as a floor, two can put the projection after their date, and many can hide a leak. Call `restart` if your clock turns out to have been ahead.
- **Start after warm-up,** since a cache that's filling is a real climb. Make `block` span any daily cycle in the floor for the same reason.
- **Each look is another chance of a false alarm.** Asked after every block of a record that grew to 4,096 first widths, about 1 healthy detector in 20 said climbing at some point with the default significance. It was 1 in 3 with `:one_in_100`.
- **Undecided isn't an alarm.** With 64 blocks, about 3 looks in 100 at a healthy, noisy floor see what may be the start of a climb, and are undecided at any tolerance.
- **The whole record votes.** A leak that begins late in a long record takes a good part of that record's age to be called climbing. It isn't seen at all for up to two blocks, which is weeks in a record that's a year old. To see recent changes sooner, run a second detector and restart it from time to time.
- **Plan by `earliest`.** `likely` follows the whole record, so it's far too late for a leak that began or sped up partway. The range widens to cover a new pace once eight or more finished floors show it through their scatter, and until then it can miss too. If they show that the climb has slowed and may have stopped, `latest` is `end_of_calendar`.
- **The projection is of the floor,** and assumes a straight line. The peaks reach the limit sooner, so leave room for them.

## What's proved
- Each stored floor is exactly the lowest accepted reading in its block, through any number of joins. Each block with a reading has one floor, and there are never more than `max_blocks`.
- The width is `block`, doubled just often enough for the readings to fit in `max_blocks` blocks. Joining always leaves more than half that many floors, which is enough for a verdict.
- A reading is refused exactly when it's from before the record began, and then nothing changes. After a restart, the detector is the same as a new one.
- Raising any readings other than the floors changes nothing: not the floors, the trend or a projection. Nor does the order in which readings arrive, or giving one twice.
- If the readings never go under some baseline and come back to it in each finished block, no peaks can make the verdict climbing. Nor can floors that never rise. Nothing is promised about peaks in a finished block whose readings missed the trough.
- The verdict is climbing, and a projection is given, exactly when the finished floors pass the test.
- A trend's `blocks` and `pairs` are exactly those of the finished floors. It has a `slope` exactly when there are the 5, 6 or 8 blocks that the significance needs, and until then it's undecided.
- The verdict is level exactly as Verdicts says, given the slope's high bound. That bound's value is only tested, but enough finished floors that never rise are always called level.
- If there are eight or more finished floors and each is above the one before, the verdict is climbing. Finished floors that end on a new high, or with eight that keep rising, are never called level, whatever came before.
- A projection is `:reached` exactly when the newest finished floor is at the limit or over it. Otherwise its three times are in order, and none is before that floor.
- Nothing in the package panics. That no call has a precondition for you to meet is only tested.

## What's only tested
- The slope and its bounds, and the projected times themselves, which are worked out in floats. tests/model.tests compares them with a model in exact fractions, on drawn records of up to 32 floors at uneven times. Slopes have to agree to 14 digits of their bounds, and times to a microsecond plus a trillionth of the time since the first floor.
- That the range holds the true time when the last eight finished floors are in a straight line, after any past, and nearly always when they scatter by less than they rise. See tests/true_time.tests.
- That a leak which begins late in a record is called climbing in the end. For its first ten blocks or so, it can be called level whenever the newest finished floor isn't a new high: under an older high, after a dip, or between the steps of a staircase. Heavy scatter or long steps make that last longer.
- That the test's threshold gives the chance that it names. It's compared with the exact chance for up to 64 blocks, which assumes floors that scatter independently.
