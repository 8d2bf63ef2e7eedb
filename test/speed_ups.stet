// Measures how late the earliest time is after a modest speed-up. MEASUREMENTS.md has the rows.

import random
import risingfloor { Detector, Projection, Settings }

const published: [u8] = embed "../MEASUREMENTS.md"
const start = Moment.epoch()

// From hour 40 the floor climbs by 1,000 an hour, so it meets the limit at hour 140.
const limit = 100_000
const due = start + 140h

fn main() {
  for scatter in [400, 1000] {
    for at_first in [500, 700, 900] {
      for last_hour in [48, 56] {
        row = measure(scatter, at_first, last_hour)
        Console.print(row)
        if not published.contains(row) { panic("MEASUREMENTS.md has other figures") }
      }
    }
  }
}

fn measure(scatter: Int, at_first: Int, last_hour: Int) -> Text {
  var rng = random.new(1), whole = List<Duration>(), leak = List<Duration>()
  for _ in 0..1000 {
    var detector = Detector.new(start, Settings { block: 1h, tolerance_per_hour: 10.0 })
    for hour in 0..=last_hour {
      floor = (hour - 40) * (if hour < 40 { at_first } else { 1000 })
      detector.add(start + hour * 1h, floor + rng.between(-scatter, scatter))
    }

    whole.push(lateness(detector.projection(limit)))
    leak.push(lateness(detector.leak_projection(limit)))
  }

  "| ±{scatter.with_commas()} | {at_first} | {last_hour} | {describe(whole)} | {describe(leak)} |"
}

fn lateness(found: Projection?) -> Duration {
  some(:expected(range)) = found else panic("the climb is plain, and the limit is still ahead")
  range.earliest - due
}

// How many were over an hour late, and the median and the worst of those, to the nearest hour.
fn describe(trials: [Duration]) -> Text {
  misses = trials.filter(late => late > 1h).map(late => (late + 30m) / 1h).sorted()
  worst = misses.last() else return "0"
  "{misses.size}, by {misses[misses.size / 2]} h, at worst {worst} h"
}
