// Tests the readings that README.md warns of, which get an answer that isn't true of the program.

import random
import risingfloor { Detector, Projection, Settings }
import ../helpers { at_hour, dawn, due_at, hourly_settings, stretch_of, watch }

test "failed readings that are given as 0 are believed, and hide a leak unless they're left out" {
  var believed = Detector.new(at_hour(0), hourly_settings)
  var left_out = Detector.new(at_hour(0), hourly_settings)
  for hour in 0..=1500 {
    has_failed = hour % 12 == 11
    value = 100_000 + 100 * hour + 7919 * hour % 10_000
    believed.add(at_hour(hour), if has_failed { 0 } else { value })
    if not has_failed { left_out.add(at_hour(hour), value) }
  }

  expect believed.trend().verdict == :level and believed.current_leak() is none
  expect left_out.trend().verdict == :climbing and stretch_of(left_out) == (32h, 32, at_hour(451))
}

test "a daily cycle looks like a leak, unless the first width spans it" {
  block = each(15m, 1h, 24h)
  var detector = Detector.new(dawn, Settings { block, tolerance_per_hour: 10.0 }), alarms = 0
  for quarter in 0..20 * 96 {
    detector.add(dawn + quarter * 15m, -250 * (quarter % 96 - 48).abs())
    if quarter % 4 == 0 and detector.current_leak() is not none { alarms += 1 }
  }

  expect if block == 24h { alarms == 0 } else { alarms >= 20 }
}

test "a step between two noisy periods can be a leak, unless the tolerance covers the noise" {
  tolerance_per_hour = each(0.0, 1000.0)
  var detector = Detector.new(dawn, Settings { block: 1h, tolerance_per_hour })
  var rng = random.new(1), alarmed = false
  for hour in 0..200 {
    detector.add(dawn + hour * 1h, rng.below(10_000) + hour / 100 * 100_000)
    alarmed = alarmed or detector.current_leak() is not none
  }

  expect alarmed == (tolerance_per_hour == 0.0)
}

fn crash_loop(hour: Int) -> Int { 1000 + 1000 * (hour % 12) }

test "a program that keeps crashing is called level, unless its restart is declared" {
  var detector = watch(1000, crash_loop)
  expect detector.trend().verdict == :level and detector.current_leak() is none

  detector.restart(at_hour(996))
  for hour in 996..=1004 { detector.add(at_hour(hour), crash_loop(hour)) }
  expect detector.trend().verdict == :climbing and detector.current_leak() is none
  expect detector.projection(12_000) == due_at(1007)
}

fn leak_from_hour_1000(hour: Int) -> Int { 1000 + 100 * max(hour - 1000, 0) }

test "two readings from the future hide a leak until a restart" {
  var detector = Detector.new(at_hour(0), hourly_settings)
  for hour in [9000, 9001] { detector.add(at_hour(hour), 1000) }
  for hour in 0..=1300 { detector.add(at_hour(hour), leak_from_hour_1000(hour)) }
  expect detector.trend().verdict == :undecided and detector.current_leak() is none

  detector.restart(at_hour(1301))
  for hour in 1301..=1317 { detector.add(at_hour(hour), leak_from_hour_1000(hour)) }
  expect stretch_of(detector) == (1h, 16, at_hour(1301))
  expect detector.projection(41_000) == due_at(1400)
  expect detector.leak_projection(41_000) == due_at(1400)
}

test "a block that misses its trough makes both projections reached, until the next one finishes" {
  (last_hour, expected) =
    each((1000, due_at(2000)), (1001, Projection.reached), (1002, due_at(2000)))
  detector = watch(last_hour, hour => if hour == 1000 { 500_000 } else { 100 * hour })
  expect detector.projection(200_000) == expected
  expect detector.leak_projection(200_000) == expected
}
