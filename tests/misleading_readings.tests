// Tests the readings that README.md warns of, which get an answer that isn't true of the program.

import random
import risingfloor { Detector, Settings }
import ../helpers { at_hour, dawn, hourly_settings, stretch_of }

test "failed readings that are given as 0 are believed, and hide a leak unless they're left out" {
  var believed = Detector.new(at_hour(0), hourly_settings)
  var left_out = Detector.new(at_hour(0), hourly_settings)
  for hour in 0..=1500 {
    has_failed = hour % 12 == 11
    value = 100_000 + 100 * hour + 7919 * hour % 10_000
    believed.add(at_hour(hour), if has_failed { 0 } else { value })
    if not has_failed { left_out.add(at_hour(hour), value) }
  }

  expect believed.trend().verdict == :level and believed.current_leak() is none
  expect left_out.trend().verdict == :climbing and stretch_of(left_out) == (32h, 32, at_hour(451))
}

test "a daily cycle looks like a leak, unless the first width spans it" {
  block = each(15m, 1h, 24h)
  var detector = Detector.new(dawn, Settings { block, tolerance_per_hour: 10.0 }), alarms = 0
  for quarter in 0..20 * 96 {
    detector.add(dawn + quarter * 15m, -250 * (quarter % 96 - 48).abs())
    if quarter % 4 == 0 and detector.current_leak() is not none { alarms += 1 }
  }

  expect if block == 24h { alarms == 0 } else { alarms >= 20 }
}

test "a step between two noisy stretches can be a leak, unless the tolerance covers the noise" {
  tolerance_per_hour = each(0.0, 1000.0)
  var detector = Detector.new(dawn, Settings { block: 1h, tolerance_per_hour })
  var rng = random.new(1), alarmed = false
  for hour in 0..200 {
    detector.add(dawn + hour * 1h, rng.below(10_000) + hour / 100 * 100_000)
    alarmed = alarmed or detector.current_leak() is not none
  }

  expect alarmed == (tolerance_per_hour == 0.0)
}
