// Tries the rules about the current leak that must always hold, on drawn records.

import random
import risingfloor { Detector, Settings, end_of_calendar }
import ../helpers { dawn, draw_size }

test "16 floors that each rise faster than the tolerance are a leak, after any past" (seed: Int) {
  var rng = random.new(seed)
  width = 1 + draw_size(edit rng, 36)
  tolerance = draw_size(edit rng, 30)
  var detector =
    Detector.new(dawn, Settings { block: width * 1us, tolerance_per_hour: F64(tolerance) })

  var block = draw_size(edit rng, 59) / width
  for _ in 0..rng.below(200) {
    detector.add(dawn + block * width * 1us, rng.between(-1, 1) * draw_size(edit rng, 62))
    block += 1 + draw_size(edit rng, 12)
  }

  // Each rise is the least that's faster than the tolerance, or now and then far more.
  var micros = block * width, value = rng.between(-1, 1) * draw_size(edit rng, 62)
  for _ in 0..16 {
    detector.add(dawn + micros * 1us, value)
    block += 1 + draw_size(edit rng, 3)
    wait = block * width + rng.below(width) - micros
    micros += wait
    value += Int(i128(tolerance) * wait / 3_600_000_000) + 1
    if rng.below(8) == 0 { value += draw_size(edit rng, 50) }
  }

  detector.add(dawn + micros * 1us, Int.min_value())
  expect detector.current_leak() is some(leak) and leak.slope.low > F64(tolerance)

  detector.dismiss_before(dawn + (micros + rng.between(-1, 1) * draw_size(edit rng, 44)) * 1us)
  expect detector.current_leak() is some(kept) and kept.slope.low > F64(tolerance)
}

test "neither taller peaks nor one step is a leak, even at a tolerance of zero" (seed: Int) {
  var rng = random.new(seed)
  var detector = Detector.new(dawn, Settings { block: 10m, tolerance_per_hour: 0.0 })
  step = rng.between(-1, 2) * draw_size(edit rng, 40)
  step_at = rng.below(1500)
  growth = draw_size(edit rng, 30)
  for minute in 0..1500 {
    garbage = minute % 7 * (minute * growth + rng.below(1000))
    detector.add(dawn + minute * 1m, garbage + (if minute < step_at { 0 } else { step }))
    if minute % 10 == 0 { expect detector.current_leak() is none }
  }
}

test "a leak from the least value to the greatest, across the whole calendar, has finite slopes" {
  var detector =
    Detector.new(dawn, Settings { block: each(1us, (1 << 56) * 1us), tolerance_per_hour: 0.0 })
  for step in 0..16 {
    detector.add(dawn + step * (1 << 56) * 1us, Int(i128(Int.min_value()) + i128(step) * (1 << 60)))
  }

  detector.add(end_of_calendar, Int.max_value())
  expect detector.current_leak() is some(leak) and leak.slope.median.is_near(16.0 * 3600e6, 1.0)
  expect detector.leak_projection(Int.max_value()) is some(:expected(range))
    and end_of_calendar - range.earliest < 1s
}

// The floor scatters by 20 MB, and then leaks 10 MB an hour, which gives it 70 hours.
test "a leak after 30 healthy days is found within 15 hours, and its range holds the true time" {
  var rng = random.new(each(0..20))
  var detector = Detector.new(dawn, Settings { block: 1h, tolerance_per_hour: 1000.0 })
  for hour in 0..=790 {
    detector.add(dawn + hour * 1h, 290_000 + 10_000 * max(hour - 720, 0) + rng.below(20_000))
    if hour >= 735 { expect detector.current_leak() is not none }
    if hour == 744 {
      expect detector.leak_projection(1_000_000) is some(:expected(range))
        and range.earliest <= dawn + 790h <= range.latest
    }
  }
}

test "a daily cycle looks like a leak, unless the first width spans it" {
  block = each(15m, 1h, 24h)
  var detector = Detector.new(dawn, Settings { block, tolerance_per_hour: 10.0 }), alarms = 0
  for quarter in 0..20 * 96 {
    detector.add(dawn + quarter * 15m, -250 * (quarter % 96 - 48).abs())
    if quarter % 4 == 0 and detector.current_leak() is not none { alarms += 1 }
  }

  expect if block == 24h { alarms == 0 } else { alarms >= 20 }
}

test "a step between two noisy stretches can be a leak, unless the tolerance covers the noise" {
  tolerance_per_hour = each(0.0, 1000.0)
  var detector = Detector.new(dawn, Settings { block: 1h, tolerance_per_hour })
  var rng = random.new(1), alarmed = false
  for hour in 0..200 {
    detector.add(dawn + hour * 1h, rng.below(10_000) + hour / 100 * 100_000)
    alarmed = alarmed or detector.current_leak() is not none
  }

  expect alarmed == (tolerance_per_hour == 0.0)
}
