// Tests when there's a current leak, which stretch is reported, and what it does to the verdict.

import random
import risingfloor { Detector, Settings, Significance, Trend, end_of_calendar }
import ../helpers {
  at_hour, dawn, draw_size, due_at, hourly_settings, late_leak, straight_leak, watch,
}

test "a leak after 10,000 healthy hours is found in twelve" {
  expect watch(10_011, late_leak).current_leak() is none
  expect watch(10_012, late_leak).current_leak() is some(leak)
    and leak.width == 1h
    and leak.blocks == 16
    and leak.first_floor_at == at_hour(9996)
    and leak.slope.median == 100.0
  expect watch(10_016, late_leak).current_leak() == straight_leak(1h, 16, 10_000, 100.0)
}

test "a late low reading lowers every view, and ends the leak" {
  var detector = watch(10_016, late_leak)
  at = at_hour(10_015) + 30m
  detector.add(at, 900)
  expect detector.views().count(view => view.floors.any(f => f.at == at and f.value == 900)) == 12
  expect detector.current_leak() is none
}

test "a restart ends the leak" {
  var detector = watch(10_016, late_leak)
  detector.restart(at_hour(10_017))
  expect detector.views().count(view => view.floors.is_empty()) == 12
  expect detector.current_leak() is none
}

test "a restart may be dated before the last one, and the readings from then on are judged" {
  var detector = watch(100, hour => 100 * hour)
  detector.restart(at_hour(500))
  detector.add(at_hour(500), 7)

  detector.restart(at_hour(200))
  for hour in 200..=216 { detector.add(at_hour(hour), 100 * hour) }
  expect detector.trend().verdict == :climbing
  expect detector.current_leak() == straight_leak(1h, 16, 200, 100.0)
  expect detector.projection(30_000) == due_at(300)
  expect detector.leak_projection(30_000) == due_at(300)
}

test "a leak needs 16 finished floors, though a verdict doesn't" {
  young = watch(15, hour => 100 * hour)
  expect young.trend().verdict == :climbing and young.current_leak() is none
  expect watch(16, hour => 100 * hour).current_leak() == straight_leak(1h, 16, 0, 100.0)
  expect Detector.new(at_hour(0), hourly_settings).current_leak() is none
}

test "a tie goes to the stretch that begins earliest, and then to the narrower" {
  expect watch(100, hour => 100 * hour).current_leak() == straight_leak(4h, 24, 4, 100.0)

  // Sixteen floors of two hours begin at hour 0 too.
  expect watch(32, hour => 100 * hour).current_leak() == straight_leak(1h, 32, 0, 100.0)
}

test "bounds that differ only by rounding are tied" {
  for seconds in 1..=100 {
    var detector = Detector.new(at_hour(0), Settings { ..hourly_settings, block: seconds * 1s })
    for block in 0..=100 { detector.add(at_hour(0) + block * seconds * 1s, 7 * block) }
    expect detector.current_leak() is some(leak)
      and leak.width == seconds * 4s
      and leak.blocks == 24
  }
}

test "a bound that's higher by a billionth isn't tied" {
  detector = watch(100, hour => 1_000_000_000 * hour + max(hour - 84, 0))
  expect detector.current_leak() == straight_leak(1h, 16, 84, 1_000_000_001.0)
}

test "a pace has to be above the tolerance" {
  tolerable = watch(100, hour => 10 * hour)
  expect tolerable.trend().verdict == :climbing and tolerable.current_leak() is none
  expect watch(100, hour => 11 * hour).current_leak()?.slope.median == 11.0
}

test "one step is never a leak" {
  var detector = Detector.new(at_hour(0), hourly_settings)
  for hour in 0..=199 {
    detector.add(at_hour(hour), if hour < 50 { 1000 } else { 5000 })
    expect detector.current_leak() is none
  }
}

test "a climb that has stopped is no longer a leak, though the verdict is still climbing" {
  for last_hour in 40..=80 {
    detector = watch(last_hour, hour => 100 * min(hour, 40))
    expect (detector.current_leak() is not none) == (last_hour <= 57)
    expect detector.trend().verdict == :climbing
  }
}

test "a staircase is found by a view that's as wide as its steps" {
  expect watch(540, hour => hour / 32 * 640).current_leak() == straight_leak(32h, 16, 0, 20.0)
}

test "the current floor has to be above the median, however large the values" {
  base = each(0, Int.min_value(), Int.max_value() - 10_240)

  // The stretch of 16 steps has a median of 4,800. The dip is in a block that it doesn't judge yet.
  dip = each(4799, 4800, 4801)
  detector = watch(540, hour => base + (if hour == 539 { dip } else { hour / 32 * 640 }))
  expect (detector.current_leak() is not none) == (dip > 4800)
}

test "the significance and the most blocks make no difference to a leak" {
  settings = Settings {
    ..hourly_settings,
    significance: each(Significance.all),
    max_blocks: each(16, 1024),
  }

  for last_hour in 100..130 {
    expect watch(last_hour, scattered_leak, settings).current_leak()
      == watch(last_hour, scattered_leak).current_leak()
  }
}

fn scattered_leak(hour: Int) -> Int { 100 * max(hour - 100, 0) + hour * 137 % 401 }

test "a verdict that would be level is undecided while there's a current leak" {
  before = watch(10_011, late_leak).trend()
  expect before.verdict == :level

  // No block of the whole record finishes in these hours, so the rest of the trend is the same.
  expect watch(each(10_012, 10_016), late_leak).trend() == Trend { ..before, verdict: :undecided }

  var detector = watch(10_016, late_leak)
  detector.add(at_hour(10_015) + 30m, 900)
  expect detector.trend() == before
}

test "a late leak that has stopped is reported for about as long again as it ran" {
  hours = each(20, 100, 1000)
  stopped = 1000 + hours
  expect watch(stopped + hours / 2, hour => 100 * (hour - 1000).clamp(0, hours)).current_leak()
    is not none
  expect watch(stopped + hours, hour => 100 * (hour - 1000).clamp(0, hours)).current_leak() is none
}

// The floor scatters by 20 MB, and then leaks 10 MB an hour, which gives it 70 hours.
test "a leak after 30 healthy days is found within 15 hours, and its range holds the true time" {
  var rng = random.new(each(0..20))
  var detector = Detector.new(dawn, Settings { block: 1h, tolerance_per_hour: 1000.0 })
  for hour in 0..=790 {
    detector.add(dawn + hour * 1h, 290_000 + 10_000 * max(hour - 720, 0) + rng.below(20_000))
    if hour >= 735 { expect detector.current_leak() is not none }
    if hour == 744 {
      expect detector.leak_projection(1_000_000) is some(:expected(range))
        and range.earliest <= dawn + 790h <= range.latest
    }
  }
}

test "16 floors that each rise faster than the tolerance are a leak, after any past" (seed: Int) {
  var rng = random.new(seed)
  width = 1 + draw_size(edit rng, 36)
  tolerance = draw_size(edit rng, 30)
  var detector =
    Detector.new(dawn, Settings { block: width * 1us, tolerance_per_hour: F64(tolerance) })

  var block = draw_size(edit rng, 59) / width
  for _ in 0..rng.below(200) {
    detector.add(dawn + block * width * 1us, rng.between(-1, 1) * draw_size(edit rng, 62))
    block += 1 + draw_size(edit rng, 12)
  }

  // Each rise is the least that's faster than the tolerance, or now and then far more.
  var micros = block * width, value = rng.between(-1, 1) * draw_size(edit rng, 62)
  for _ in 0..16 {
    detector.add(dawn + micros * 1us, value)
    block += 1 + draw_size(edit rng, 3)
    wait = block * width + rng.below(width) - micros
    micros += wait
    value += Int(i128(tolerance) * wait / 3_600_000_000) + 1
    if rng.below(8) == 0 { value += draw_size(edit rng, 50) }
  }

  detector.add(dawn + micros * 1us, Int.min_value())
  expect detector.current_leak() is some(leak) and leak.slope.low > F64(tolerance)

  detector.dismiss_before(dawn + (micros + rng.between(-1, 1) * draw_size(edit rng, 44)) * 1us)
  expect detector.current_leak() is some(kept) and kept.slope.low > F64(tolerance)
}

test "neither taller peaks nor one step is a leak, even at a tolerance of zero" (seed: Int) {
  var rng = random.new(seed)
  var detector = Detector.new(dawn, Settings { block: 10m, tolerance_per_hour: 0.0 })
  step = rng.between(-1, 2) * draw_size(edit rng, 40)
  step_at = rng.below(1500)
  growth = draw_size(edit rng, 30)
  for minute in 0..1500 {
    garbage = minute % 7 * (minute * growth + rng.below(1000))
    detector.add(dawn + minute * 1m, garbage + (if minute < step_at { 0 } else { step }))
    if minute % 10 == 0 { expect detector.current_leak() is none }
  }
}

test "a leak from the least value to the greatest, across the whole calendar, has finite slopes" {
  var detector =
    Detector.new(dawn, Settings { block: each(1us, (1 << 56) * 1us), tolerance_per_hour: 0.0 })
  for step in 0..16 {
    detector.add(dawn + step * (1 << 56) * 1us, Int(i128(Int.min_value()) + i128(step) * (1 << 60)))
  }

  detector.add(end_of_calendar, Int.max_value())
  expect detector.current_leak() is some(leak) and leak.slope.median.is_near(16.0 * 3600e6, 1.0)
  expect detector.leak_projection(Int.max_value()) is some(:expected(range))
    and end_of_calendar - range.earliest < 1s
}
