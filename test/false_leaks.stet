// Measures how often a healthy service is said to have a current leak. README.md quotes the counts.

import random
import risingfloor { Detector, Settings, Tolerance }

const start = Moment.epoch()

// Each floor is anywhere in a band this tall, whatever the one before was.
const scatter = 10_000

fn main() {
  measure(0.0, Alarms { months: 338, looks: 1982 })
  measure(100.0, Alarms { months: 14, looks: 18 })
  measure(500.0, Alarms { months: 0, looks: 0 })
}

data Alarms { months: Int = 0, looks: Int = 0 }

// Asks after each hourly block of 500 months, which is 360,000 looks.
fn measure(tolerance_per_hour: Tolerance, quoted: Alarms) {
  var rng = random.new(1), alarms = Alarms {}
  for _ in 0..500 {
    var detector = Detector.new(start, Settings { block: 1h, tolerance_per_hour })
    before = alarms.looks
    for hour in 0..30 * 24 {
      detector.add(start + hour * 1h, rng.below(scatter))
      if detector.current_leak() is not none { alarms.looks += 1 }
    }

    if alarms.looks > before { alarms.months += 1 }
  }

  Console.print("at a tolerance of {tolerance_per_hour}: {alarms}")
  if alarms != quoted { panic("README.md quotes other counts") }
}
