// Measures how often a healthy service is said to have a leak. MEASUREMENTS.md has the rows.

import random
import risingfloor { Detector, Settings, Tolerance }

const published: [u8] = embed "../MEASUREMENTS.md"
const start = Moment.epoch()

// Each floor is anywhere in a band this tall, whatever the one before was.
const scatter = 10_000

fn main() {
  for tolerance_per_hour in [0.0, 100.0, 500.0] {
    row = measure(tolerance_per_hour)
    Console.print(row)
    if not published.contains(row) { panic("MEASUREMENTS.md has other figures") }
  }
}

// Asks after each hourly block of 500 months, which is 360,000 looks.
fn measure(tolerance_per_hour: Tolerance) -> Text {
  var rng = random.new(1), months = 0, looks = 0
  for _ in 0..500 {
    var detector = Detector.new(start, Settings { block: 1h, tolerance_per_hour })
    before = looks
    for hour in 0..30 * 24 {
      detector.add(start + hour * 1h, rng.below(scatter))
      if detector.current_leak() is not none { looks += 1 }
    }

    if looks > before { months += 1 }
  }

  "| {tolerance_per_hour} | {months} | {looks.with_commas()} |"
}
