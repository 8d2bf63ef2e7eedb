import risingfloor { Detector, Projection, Settings, Significance, Trend }
import ../helpers {
  at_hour, due_at, hourly_settings, late_leak, range_of_hours, straight_leak, stretch_of, watch,
}

test "a leak after 10,000 healthy hours is found in twelve" {
  expect watch(10_011, late_leak).current_leak() is none
  expect watch(10_012, late_leak).current_leak() is some(leak)
    and leak.width == 1h
    and leak.blocks == 16
    and leak.first_floor_at == at_hour(9996)
    and leak.slope.median == 100.0
  expect watch(10_016, late_leak).current_leak() == straight_leak(1h, 16, 10_000, 100.0)
}

test "a late low reading lowers every view, and ends the leak" {
  var detector = watch(10_016, late_leak)
  at = at_hour(10_015) + 30m
  detector.add(at, 900)
  expect detector.views().count(view => view.floors.any(f => f.at == at and f.value == 900)) == 12
  expect detector.current_leak() is none
}

test "a restart ends the leak" {
  var detector = watch(10_016, late_leak)
  detector.restart(at_hour(10_017))
  expect detector.views().count(view => view.floors.is_empty()) == 12
  expect detector.current_leak() is none
}

test "a leak needs 16 finished floors, though a verdict doesn't" {
  young = watch(15, hour => 100 * hour)
  expect young.trend().verdict == :climbing and young.current_leak() is none
  expect watch(16, hour => 100 * hour).current_leak() == straight_leak(1h, 16, 0, 100.0)
  expect Detector.new(at_hour(0), hourly_settings).current_leak() is none
}

test "a tie goes to the stretch that begins earliest, and then to the narrower" {
  expect watch(100, hour => 100 * hour).current_leak() == straight_leak(4h, 24, 4, 100.0)

  // Sixteen floors of two hours begin at hour 0 too.
  expect watch(32, hour => 100 * hour).current_leak() == straight_leak(1h, 32, 0, 100.0)
}

test "bounds that differ only by rounding are tied" {
  for seconds in 1..=100 {
    var detector = Detector.new(at_hour(0), Settings { ..hourly_settings, block: seconds * 1s })
    for block in 0..=100 { detector.add(at_hour(0) + block * seconds * 1s, 7 * block) }
    expect detector.current_leak() is some(leak)
      and leak.width == seconds * 4s
      and leak.blocks == 24
  }
}

test "a bound that's higher by a billionth isn't tied" {
  detector = watch(100, hour => 1_000_000_000 * hour + max(hour - 84, 0))
  expect detector.current_leak() == straight_leak(1h, 16, 84, 1_000_000_001.0)
}

test "a pace has to be above the tolerance" {
  tolerable = watch(100, hour => 10 * hour)
  expect tolerable.trend().verdict == :climbing and tolerable.current_leak() is none
  expect watch(100, hour => 11 * hour).current_leak()?.slope.median == 11.0
}

test "one step is never a leak" {
  var detector = Detector.new(at_hour(0), hourly_settings)
  for hour in 0..=199 {
    detector.add(at_hour(hour), if hour < 50 { 1000 } else { 5000 })
    expect detector.current_leak() is none
  }
}

test "a climb that has stopped is no longer a leak, though the verdict is still climbing" {
  for last_hour in 40..=80 {
    detector = watch(last_hour, hour => 100 * min(hour, 40))
    expect (detector.current_leak() is not none) == (last_hour <= 57)
    expect detector.trend().verdict == :climbing
  }
}

test "a staircase is found by a view that's as wide as its steps" {
  expect watch(540, hour => hour / 32 * 640).current_leak() == straight_leak(32h, 16, 0, 20.0)
}

test "the current floor has to be above the median, however large the values" {
  base = each(0, Int.min_value(), Int.max_value() - 10_240)

  // The stretch of 16 steps has a median of 4,800. The dip is in a block that it doesn't judge yet.
  dip = each(4799, 4800, 4801)
  detector = watch(540, hour => base + (if hour == 539 { dip } else { hour / 32 * 640 }))
  expect (detector.current_leak() is not none) == (dip > 4800)
}

test "the significance and the most blocks make no difference to a leak" {
  settings = Settings {
    ..hourly_settings,
    significance: each(Significance.all),
    max_blocks: each(16, 1024),
  }

  for last_hour in 100..130 {
    expect watch(last_hour, scattered_leak, settings).current_leak()
      == watch(last_hour, scattered_leak).current_leak()
  }
}

fn scattered_leak(hour: Int) -> Int { 100 * max(hour - 100, 0) + hour * 137 % 401 }

test "a late leak is projected from its own stretch" {
  detector = watch(10_016, late_leak)
  expect detector.leak_projection(5000) == due_at(10_040)
  expect detector.leak_projection(2501) is some(:expected(_))
  expect detector.leak_projection(2500) == :reached
  expect detector.projection(each(2500, 5000)) is none
}

test "a leak in a wide view is projected from that view's floors" {
  expect watch(100, hour => 100 * hour).leak_projection(20_000) == due_at(200)
  expect watch(540, hour => hour / 32 * 640).leak_projection(20_000) == due_at(1000)
}

test "nothing is projected without a current leak, even at the limit" {
  limit = each(0, 20_000)
  expect watch(100, hour => 10 * hour).leak_projection(limit) is none
  expect watch(80, hour => 100 * min(hour, 40)).leak_projection(limit) is none
}

// The stretch's newest floor is 9,600, at hour 480.
test "the current floor decides whether the limit is reached, and not the stretch's newest" {
  expect watch(540, hour => hour / 32 * 640).leak_projection(10_240) == :reached

  dipped = watch(540, hour => if hour == 539 { 6000 } else { hour / 32 * 640 })
  expect dipped.leak_projection(9000) == due_at(539)
}

test "a time before the current floor's becomes that time" {
  detector = watch(540, hour => hour / 32 * 640)
  expect detector.leak_projection(10_300) == due_at(539)
  expect detector.leak_projection(10_800) == due_at(540)
}

test "a verdict that would be level is undecided while there's a current leak" {
  before = watch(10_011, late_leak).trend()
  expect before.verdict == :level

  // No block of the whole record finishes in these hours, so the rest of the trend is the same.
  expect watch(each(10_012, 10_016), late_leak).trend() == Trend { ..before, verdict: :undecided }

  var detector = watch(10_016, late_leak)
  detector.add(at_hour(10_015) + 30m, 900)
  expect detector.trend() == before
}

test "a late leak that has stopped is reported for about as long again as it ran" {
  hours = each(20, 100, 1000)
  stopped = 1000 + hours
  expect watch(stopped + hours / 2, hour => 100 * (hour - 1000).clamp(0, hours)).current_leak()
    is not none
  expect watch(stopped + hours, hour => 100 * (hour - 1000).clamp(0, hours)).current_leak() is none
}

fn slow_climb_then_jump(hour: Int) -> Int {
  if hour < 10_000 { hour } else { 50_000 }
}

test "the whole record's projection is reached once the current floor is at the limit" {
  detector = watch(10_100, slow_climb_then_jump)
  expect detector.trend().verdict == :climbing and detector.current_leak() is none
  expect detector.projection(each(20_000, 50_000)) == :reached
}

test "a jump over the limit isn't judged until its block is finished" {
  expect watch(10_000, slow_climb_then_jump).projection(20_000) == due_at(20_000)
  expect watch(10_001, slow_climb_then_jump).projection(20_000) == :reached
}

test "one step over the limit gets no projection, since there's no significant climb" {
  detector = watch(199, hour => if hour < 50 { 1000 } else { 5000 })
  expect detector.projection(2000) is none and detector.leak_projection(2000) is none
}

test "a limit that's just over the current floor may be reached at once" {
  expect watch(10_100, slow_climb_then_jump).projection(50_001)
    == range_of_hours(10_100.0, 50_001, 50_001)
}

test "a jump that only the narrow views show brings both earliest times forward" {
  (last_hour, expected) = each(
    (8250, due_at(19_000)),
    (8251, range_of_hours(9000.0, 19_000, 19_000)),
    (8500, range_of_hours(9000.0, 19_000, 19_000)),
    (8999, range_of_hours(9000.0, 19_000, 19_000)),
    (9001, Projection.reached),
  )

  detector = watch(last_hour, hour => 100 * hour + (if hour >= 8250 { 1_000_000 } else { 0 }))
  expect detector.projection(1_900_000) == expected
  expect detector.leak_projection(1_900_000) == expected
}

fn speed_up(hour: Int) -> Int {
  if hour <= 40 { 500 * hour } else { 20_000 + 1000 * (hour - 40) + hour % 2 * 500 }
}

test "eight floors that each rise bring the earliest time forward, at their own pace" {
  detector = watch(48, speed_up)
  expect detector.projection(120_000) == range_of_hours(139.5, 240, 240)
  expect detector.leak_projection(120_000) == range_of_hours(139.5, 240, 240)
}

test "a tie among the last eight floors leaves their pace out" {
  detector = watch(48, hour => speed_up(if hour == 44 { 43 } else { hour }))
  expect detector.projection(120_000) == range_of_hours(232.0, 240, 240)
  expect detector.leak_projection(120_000) == range_of_hours(232.0, 240, 240)
}

test "failed readings that are given as 0 are believed, and hide a leak unless they're left out" {
  var believed = Detector.new(at_hour(0), hourly_settings)
  var left_out = Detector.new(at_hour(0), hourly_settings)
  for hour in 0..=1500 {
    has_failed = hour % 12 == 11
    value = 100_000 + 100 * hour + 7919 * hour % 10_000
    believed.add(at_hour(hour), if has_failed { 0 } else { value })
    if not has_failed { left_out.add(at_hour(hour), value) }
  }

  expect believed.trend().verdict == :level and believed.current_leak() is none
  expect left_out.trend().verdict == :climbing and stretch_of(left_out) == (32h, 32, at_hour(451))
}
