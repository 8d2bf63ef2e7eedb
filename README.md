# risingfloor
This Stet package tells you whether a program is leaking, and when it will reach a limit. Memory use rises and falls with every cleanup, so a leak shows only in the troughs. A detector divides time into *blocks*, keeps the lowest reading of each as its *floor*, and tests the floors for a steady climb. It uses no clock, files or network, and its own memory is bounded.

## Watch for a leak
Add the package with `stet add PATH/TO/THIS/FOLDER local/risingfloor`. Save this as src/main.stet, and run `stet run src/main.stet`.

```stet
import local/risingfloor { Detector, Settings }

fn main() {
  start = Moment.from_seconds(1_798_761_600)

  // These readings are in kilobytes, and there's a cleanup every seven minutes.
  var detector = Detector.new(start, Settings { block: 15m, tolerance_per_hour: 100.0 })

  // A real program would call `detector.add(Clock.now(), used)` from time to time. This one is
  // healthy for 30 days, and then leaks for six hours.
  for minute in 0..30 * 24 * 60 + 360 {
    leaked = 50 * max(minute - 30 * 24 * 60, 0)
    detector.add(start + minute * 1m, 200_000 + leaked + 30_000 * (minute % 7))
  }

  leak = detector.current_leak() else return
  Console.print("leaking {leak.slope.median.round()} KB an hour")
  match (detector.leak_projection(500_000) else return) {
    :reached => Console.print("the floor is already at the limit")
    :expected(range) => Console.print("at the limit from {range.earliest} to {range.latest}")
  }
}
```

It prints this, with equal times because these floors have no scatter. demo/main.stet watches noisier servers.

```text
leaking 3000 KB an hour
at the limit from 2027-02-04T04:00:00.000Z to 2027-02-04T04:00:00.000Z
```

| Setting | What it means |
|-|-|
| `block` | This is a block's width at first. It has to be above zero, and longer than the time between two cleanups. |
| `tolerance_per_hour` | This is the fastest climb that you could ignore, which is zero or more. |
| `significance` | This is how often `trend` may find a climb by chance: `:one_in_1000` (the default), `:one_in_100` or `:one_in_40`. They need 8, 6 and 5 floors. |
| `max_blocks` | When `trend` would need more blocks than this, neighbors are joined. It's from 16 to 1,024, and 64 by default. |

A setting that's out of range panics, so check one from outside with `Width.of`, `Tolerance.of` or `MaxBlocks.of`.

## What it tells you
A block is *finished* once a later one has a reading, and only finished floors are judged. The *current floor* is the newest finished one at the first width. A *slope* is a climb per hour, given as a `median` between `low` and `high` bounds.

**`current_leak()` says whether a service is leaking now.** The detector keeps twelve *views* of the recent past, each with blocks twice as wide as the one before. A *stretch* is the last 16, 24 or 32 finished floors of a view. The current leak is the stretch that most surely climbs faster than the tolerance, or none. It has its `slope`, the time `first_floor_at`, its number of `blocks` and their `width`.

**`trend()` judges the *whole record*,** which is everything since the start, and so suits a soak test or a very slow leak. It has a `slope`, counts of the `blocks` and of their rising, falling and tied `pairs`, and a `verdict`:
- It's *climbing* if so many pairs of floors rise that they pass the significance test (Mann-Kendall), however slow the climb is.
- It's *level* if the floors rule out a climb that's faster than the tolerance, none may have just begun, and there's no current leak.
- Otherwise it's *undecided*, which isn't an alarm.

**`leak_projection(limit)` and `projection(limit)` say when the floor will reach a limit,** for the current leak and for a climbing record. The answer is `:reached`, or `:expected` with `earliest`, `likely` and `latest` times. A time that may never come is `end_of_calendar`.

`floors()`, `finished_floors()`, `block_width()`, `start()` and `views()` show what's stored.

## After a leak
**Call `restart(at)` when the program restarts.** It forgets everything, and begins a new record. `add` accepts late and uneven readings, but fails with `BeforeStart` for one that's older than the record.

**Call `dismiss_before(at)` when a climb ended while the program kept running.** Otherwise it can be reported for about as long again as it ran. This *dismissal* passes over the stretches that begin before `at`, and replaces any earlier call, so giving `start()` undoes it. `dismissed_before()` returns its time. It has two exceptions:
- It can't hide a *steep run*, which is when the narrowest view's last 16 finished floors each rise faster than the tolerance. So a mended leak can be reported for a few blocks more. A leak that's only partly mended keeps its old pace for some blocks after a dismissal.
- If it's dated in a later block than every reading, the verdict ignores it. It still hides every leak but a steep run from `current_leak`, until there are 16 finished floors from its date onward.

## Warnings
- **Let the readings see the troughs,** by taking one just after each cleanup. A block that misses its trough, as when readings pause or cleanups get rarer, can look like a leak, bring `earliest` forward or make a projection `:reached`.
- **Leave out a reading that failed.** A stand-in such as 0 becomes a floor, and a few of those can hide a leak.
- **Don't add readings from the future.** One can get a peak judged as a floor, and two can delay a projection and hide every current leak. Restart if your clock was ahead.
- **Declare every restart.** A program that keeps crashing can be called level if its restarts aren't declared.
- **Start after warm-up, and make `block` span any daily cycle,** since both are real climbs. A clean leak takes about 12 blocks to find.
- **Set the tolerance to about a twentieth of the floors' scatter per block.** At zero, most healthy months have a false leak (see MEASUREMENTS.md). Floors that wander, or take a step amid noise, need more.
- **Each look is another chance of a false alarm.** Asked after every block, about 1 healthy record in 20 is called climbing at some point, and more at a looser significance.
- **The whole record is slow to change.** A late leak can be called level at first, and takes a good part of the record's age to be called climbing. A climb that has ended goes on being called climbing.
- **Plan by `earliest`, and leave a margin.** `likely` is too late for a leak that sped up, and just after a modest speed-up `earliest` often is too (see MEASUREMENTS.md). Projections assume a straight line, so a leak that keeps speeding up gets there before `earliest`. The peaks also get there before the floor does.
- **Check your readings against the limit yourself.** Without a climb there's no projection, even if the floor is over the limit.
- **An importer that says `must not panic` can't be released,** but one that says `must only panic explicitly` can.

## What's proved
These hold for the readings that you gave, whether or not those were true. proved.stet says where the claims are.
- Each floor is exactly the lowest reading in its block, the number of floors is bounded, and blocks are joined no further than needed. The order of arrival changes no answer, and a restarted detector is the same as a new one.
- Raising readings that aren't floors, of the whole record or of a view, changes no answer. If the readings come down to the same lowest value in every finished block and never go under it, no peaks can make a climbing verdict or a current leak.
- The verdict and the current leak follow their rules exactly, given the slopes. NOTES.md has those rules in full.
- A record of eight or more finished floors, each above the one before, is climbing. One that only ends with eight such floors is never level. A steep run is always a current leak, unless its pace is within a trillionth of the tolerance.
- A time is projected only for a climb that passes the significance test, and never once the current floor is at the limit. The three times are in order. `earliest` is no later than the time worked out for a line from the current floor at the slope's high bound.
- A dismissal never makes a current leak where there would be none without it. It changes no floor, nor the whole record's slope, its projection or whether it's climbing.
- Once you've built valid `Settings`, nothing in the package panics.

## What's only tested
- The slopes and the projected times themselves are worked out in floats, and compared with a model in exact fractions.
- A projection holds the true time when the last eight floors that it's drawn from are in a straight line.
- The significance test gives the chance that it names, if the floors scatter independently.
- The rates of false alarms are measured, as is how soon a leak is found or let go.
- No call asks more of its arguments than their types do.
