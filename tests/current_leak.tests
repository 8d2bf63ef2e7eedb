import risingfloor {
  Detector, Leak, Projection, Range, Settings, Significance, Slope, Trend, end_of_calendar,
}
import ../helpers { at_hour, range_of_hours }

const hourly_settings = Settings { block: 1h, tolerance_per_hour: 10.0 }

// Takes a reading at each whole hour, up to and including the last.
fn watch(last_hour: Int, value: fn(Int) -> Int, settings: Settings = hourly_settings) -> Detector {
  var detector = Detector.new(at_hour(0), settings)
  for hour in 0..=last_hour { detector.add(at_hour(hour), value(hour)) }
  detector
}

fn late_leak(hour: Int) -> Int { 1000 + 100 * max(hour - 10_000, 0) }

fn straight_leak(width: Duration, blocks: Size, first_hour: Int, per_hour: F64) -> Leak {
  slope = Slope { low: per_hour, median: per_hour, high: per_hour }
  Leak { width, blocks, first_floor_at: at_hour(first_hour), slope }
}

test "a leak after 10,000 healthy hours is found in twelve" {
  expect watch(10_011, late_leak).current_leak() is none
  expect watch(10_012, late_leak).current_leak() is some(leak)
    and leak.width == 1h
    and leak.blocks == 16
    and leak.first_floor_at == at_hour(9996)
    and leak.slope.median == 100.0
  expect watch(10_016, late_leak).current_leak() == straight_leak(1h, 16, 10_000, 100.0)
}

test "a late low reading lowers every view, and ends the leak" {
  var detector = watch(10_016, late_leak)
  at = at_hour(10_015) + 30m
  detector.add(at, 900)
  expect detector.views().count(view => view.floors.any(f => f.at == at and f.value == 900)) == 12
  expect detector.current_leak() is none
}

test "a restart ends the leak" {
  var detector = watch(10_016, late_leak)
  detector.restart(at_hour(10_017))
  expect detector.views().count(view => view.floors.is_empty()) == 12
  expect detector.current_leak() is none
}

test "a leak needs 16 finished floors, though a verdict doesn't" {
  young = watch(15, hour => 100 * hour)
  expect young.trend().verdict == :climbing and young.current_leak() is none
  expect watch(16, hour => 100 * hour).current_leak() == straight_leak(1h, 16, 0, 100.0)
  expect Detector.new(at_hour(0), hourly_settings).current_leak() is none
}

test "a tie goes to the stretch that begins earliest, and then to the narrower" {
  expect watch(100, hour => 100 * hour).current_leak() == straight_leak(4h, 24, 4, 100.0)

  // Sixteen floors of two hours begin at hour 0 too.
  expect watch(32, hour => 100 * hour).current_leak() == straight_leak(1h, 32, 0, 100.0)
}

test "bounds that differ only by rounding are tied" {
  for seconds in 1..=100 {
    var detector = Detector.new(at_hour(0), Settings { ..hourly_settings, block: seconds * 1s })
    for block in 0..=100 { detector.add(at_hour(0) + block * seconds * 1s, 7 * block) }
    expect detector.current_leak() is some(leak)
      and leak.width == seconds * 4s
      and leak.blocks == 24
  }
}

test "a bound that's higher by a billionth isn't tied" {
  detector = watch(100, hour => 1_000_000_000 * hour + max(hour - 84, 0))
  expect detector.current_leak() == straight_leak(1h, 16, 84, 1_000_000_001.0)
}

test "a pace has to be above the tolerance" {
  tolerable = watch(100, hour => 10 * hour)
  expect tolerable.trend().verdict == :climbing and tolerable.current_leak() is none
  expect watch(100, hour => 11 * hour).current_leak()?.slope.median == 11.0
}

test "one step is never a leak" {
  var detector = Detector.new(at_hour(0), hourly_settings)
  for hour in 0..=199 {
    detector.add(at_hour(hour), if hour < 50 { 1000 } else { 5000 })
    expect detector.current_leak() is none
  }
}

test "a climb that has stopped is no longer a leak, though the verdict is still climbing" {
  for last_hour in 40..=80 {
    detector = watch(last_hour, hour => 100 * min(hour, 40))
    expect (detector.current_leak() is not none) == (last_hour <= 57)
    expect detector.trend().verdict == :climbing
  }
}

test "a staircase is found by a view that's as wide as its steps" {
  expect watch(540, hour => hour / 32 * 640).current_leak() == straight_leak(32h, 16, 0, 20.0)
}

test "the current floor has to be above the median, however large the values" {
  base = each(0, Int.min_value(), Int.max_value() - 10_240)

  // The stretch of 16 steps has a median of 4,800. The dip is in a block that it doesn't judge yet.
  dip = each(4799, 4800, 4801)
  detector = watch(540, hour => base + (if hour == 539 { dip } else { hour / 32 * 640 }))
  expect (detector.current_leak() is not none) == (dip > 4800)
}

test "the significance and the most blocks make no difference to a leak" {
  settings = Settings {
    ..hourly_settings,
    significance: each(Significance.all),
    max_blocks: each(16, 1024),
  }

  for last_hour in 100..130 {
    expect watch(last_hour, scattered_leak, settings).current_leak()
      == watch(last_hour, scattered_leak).current_leak()
  }
}

fn scattered_leak(hour: Int) -> Int { 100 * max(hour - 100, 0) + hour * 137 % 401 }

fn due_at(hour: Int) -> Projection {
  :expected(Range { earliest: at_hour(hour), likely: at_hour(hour), latest: at_hour(hour) })
}

test "a late leak is projected from its own stretch" {
  detector = watch(10_016, late_leak)
  expect detector.leak_projection(5000) == due_at(10_040)
  expect detector.leak_projection(2501) is some(:expected(_))
  expect detector.leak_projection(2500) == :reached
  expect detector.projection(each(2500, 5000)) is none
}

test "a leak in a wide view is projected from that view's floors" {
  expect watch(100, hour => 100 * hour).leak_projection(20_000) == due_at(200)
  expect watch(540, hour => hour / 32 * 640).leak_projection(20_000) == due_at(1000)
}

test "nothing is projected without a current leak, even at the limit" {
  limit = each(0, 20_000)
  expect watch(100, hour => 10 * hour).leak_projection(limit) is none
  expect watch(80, hour => 100 * min(hour, 40)).leak_projection(limit) is none
}

// The stretch's newest floor is 9,600, at hour 480.
test "the current floor decides whether the limit is reached, and not the stretch's newest" {
  expect watch(540, hour => hour / 32 * 640).leak_projection(10_240) == :reached

  dipped = watch(540, hour => if hour == 539 { 6000 } else { hour / 32 * 640 })
  expect dipped.leak_projection(9000) == due_at(539)
}

test "a time before the current floor's becomes that time" {
  detector = watch(540, hour => hour / 32 * 640)
  expect detector.leak_projection(10_300) == due_at(539)
  expect detector.leak_projection(10_800) == due_at(540)
}

test "a verdict that would be level is undecided while there's a current leak" {
  before = watch(10_011, late_leak).trend()
  expect before.verdict == :level

  // No block of the whole record finishes in these hours, so the rest of the trend is the same.
  expect watch(each(10_012, 10_016), late_leak).trend() == Trend { ..before, verdict: :undecided }

  var detector = watch(10_016, late_leak)
  detector.add(at_hour(10_015) + 30m, 900)
  expect detector.trend() == before
}

test "a late leak that has stopped is reported for about as long again as it ran" {
  hours = each(20, 100, 1000)
  stopped = 1000 + hours
  expect watch(stopped + hours / 2, hour => 100 * (hour - 1000).clamp(0, hours)).current_leak()
    is not none
  expect watch(stopped + hours, hour => 100 * (hour - 1000).clamp(0, hours)).current_leak() is none
}

fn mended_leak(hour: Int) -> Int { min(late_leak(hour), 5000) }

// The leak ran from hour 10,000 to hour 10,040, and it's now ten hours later.
fn dismissed_after_mending() -> Detector {
  var detector = watch(10_050, mended_leak)
  detector.dismiss_before(at_hour(10_040))
  detector
}

fn stretch_of(detector: Detector) -> (Duration, Size, Moment)? {
  leak = try detector.current_leak()
  (leak.width, leak.blocks, leak.first_floor_at)
}

test "dismissing a mended leak ends it, and leaves every floor" {
  before = watch(10_050, mended_leak)
  expect before.dismissed_before() is none and before.trend().verdict == :undecided
  expect stretch_of(before) == (2h, 24, at_hour(10_002))

  after = dismissed_after_mending()
  expect after.dismissed_before() == at_hour(10_040)
  expect after.current_leak() is none and after.leak_projection(each(0, 10_000)) is none
  expect after.trend() == Trend { ..before.trend(), verdict: :level }
  expect after.floors() == before.floors() and after.views() == before.views()
}

test "dismissing at the record's start, or before it, undoes a dismissal" {
  var detector = dismissed_after_mending()
  at = at_hour(each(0, -1_000_000))
  detector.dismiss_before(at)
  expect detector.dismissed_before() == at and detector.trend().verdict == :undecided
  expect stretch_of(detector) == (2h, 24, at_hour(10_002))
}

test "a stretch that begins exactly at the dismissal still counts" {
  var detector = dismissed_after_mending()
  detector.dismiss_before(at_hour(10_002))
  expect stretch_of(detector) == (2h, 24, at_hour(10_002))

  detector.dismiss_before(at_hour(10_002) + each(1us, 1m))
  expect stretch_of(detector) == (1h, 32, at_hour(10_018))
  expect detector.current_leak()?.slope.median == 100.0
}

test "a new leak after a dismissal is found in twelve hours" {
  var detector = dismissed_after_mending()
  for hour in 10_051..=10_116 {
    detector.add(at_hour(hour), 5000 + 50 * max(hour - 10_100, 0))
    expect (detector.current_leak() is not none) == (hour >= 10_112)
  }

  expect detector.current_leak() == straight_leak(1h, 16, 10_100, 50.0)
  expect detector.leak_projection(10_000) == due_at(10_200)
}

test "a leak that goes on past a dismissal is reported from the stretches that remain" {
  var detector = watch(100, hour => 100 * hour)
  detector.dismiss_before(at_hour(50))
  expect detector.current_leak() == straight_leak(2h, 24, 52, 100.0)
  expect detector.trend().verdict == :climbing
  expect detector.leak_projection(20_000) == due_at(200)
  expect detector.projection(20_000) == due_at(200)
}

test "a restart forgets a dismissal" {
  var detector = watch(100, hour => 100 * hour)
  detector.dismiss_before(at_hour(50))
  detector.restart(at_hour(0))
  expect detector.dismissed_before() is none

  for hour in 0..=100 { detector.add(at_hour(hour), 100 * hour) }
  expect stretch_of(detector) == (4h, 24, at_hour(4))
}

test "a dismissal that's dated ahead hides a staircase, but not the whole record's climb" {
  var detector = Detector.new(at_hour(0), hourly_settings)
  detector.dismiss_before(at_hour(600))
  for hour in 0..=540 { detector.add(at_hour(hour), hour / 32 * 640) }
  expect detector.current_leak() is none and detector.trend().verdict == :climbing
  expect detector.projection(20_000) == due_at(1000)
}

test "no dismissal hides 16 floors that each rise faster than the tolerance" {
  var detector = watch(100, hour => 100 * hour)
  detector.dismiss_before(each(at_hour(84) + 1us, at_hour(100), at_hour(600), end_of_calendar))
  expect detector.current_leak() == straight_leak(1h, 16, 84, 100.0)
  expect detector.leak_projection(20_000) == due_at(200)
}

test "a steady leak that's dismissed as it's mended ends with the first floor that doesn't rise" {
  var detector = watch(10_040, mended_leak)
  detector.dismiss_before(at_hour(10_040))
  detector.add(at_hour(10_041), 5000)
  expect detector.dismissed_before() == at_hour(10_040)
  expect stretch_of(detector) == (1h, 16, at_hour(10_025))
  expect detector.trend().verdict == :undecided

  detector.add(at_hour(10_042), 5000)
  expect detector.current_leak() is none and detector.trend().verdict == :level
}

test "one rise among the last 16 floors that's within the tolerance lets them be dismissed" {
  slow_hour = each(84..=100)
  rise = each(10, 11)
  var detector = watch(100, hour => 100 * hour - (if hour >= slow_hour { 100 - rise } else { 0 }))
  expect detector.current_leak() is not none

  // The last 16 finished floors are those of hours 84 to 99.
  detector.dismiss_before(at_hour(100))
  expect (detector.current_leak() is none) == (rise == 10 and 85 <= slow_hour <= 99)
}

test "moving a dismissal back restores a stronger stretch, in place of the one that remained" {
  var detector = dismissed_after_mending()
  detector.dismiss_before(at_hour(10_018))
  expect stretch_of(detector) == (1h, 32, at_hour(10_018))

  detector.dismiss_before(at_hour(0))
  expect stretch_of(detector) == (2h, 24, at_hour(10_002))
}

fn slow_climb_then_jump(hour: Int) -> Int {
  if hour < 10_000 { hour } else { 50_000 }
}

test "the whole record's projection is reached once the current floor is at the limit" {
  detector = watch(10_100, slow_climb_then_jump)
  expect detector.trend().verdict == :climbing and detector.current_leak() is none
  expect detector.projection(each(20_000, 50_000)) == :reached
}

test "a jump over the limit isn't judged until its block is finished" {
  expect watch(10_000, slow_climb_then_jump).projection(20_000) == due_at(20_000)
  expect watch(10_001, slow_climb_then_jump).projection(20_000) == :reached
}

test "one step over the limit gets no projection, since there's no significant climb" {
  detector = watch(199, hour => if hour < 50 { 1000 } else { 5000 })
  expect detector.projection(2000) is none and detector.leak_projection(2000) is none
}

test "a limit that's just over the current floor may be reached at once" {
  expect watch(10_100, slow_climb_then_jump).projection(50_001)
    == range_of_hours(10_100.0, 50_001, 50_001)
}

test "a jump that only the narrow views show brings both earliest times forward" {
  (last_hour, expected) = each(
    (8250, due_at(19_000)),
    (8251, range_of_hours(9000.0, 19_000, 19_000)),
    (8500, range_of_hours(9000.0, 19_000, 19_000)),
    (8999, range_of_hours(9000.0, 19_000, 19_000)),
    (9001, Projection.reached),
  )

  detector = watch(last_hour, hour => 100 * hour + (if hour >= 8250 { 1_000_000 } else { 0 }))
  expect detector.projection(1_900_000) == expected
  expect detector.leak_projection(1_900_000) == expected
}

fn speed_up(hour: Int) -> Int {
  if hour <= 40 { 500 * hour } else { 20_000 + 1000 * (hour - 40) + hour % 2 * 500 }
}

test "eight floors that each rise bring the earliest time forward, at their own pace" {
  detector = watch(48, speed_up)
  expect detector.projection(120_000) == range_of_hours(139.5, 240, 240)
  expect detector.leak_projection(120_000) == range_of_hours(139.5, 240, 240)
}

test "a tie among the last eight floors leaves their pace out" {
  detector = watch(48, hour => speed_up(if hour == 44 { 43 } else { hour }))
  expect detector.projection(120_000) == range_of_hours(232.0, 240, 240)
  expect detector.leak_projection(120_000) == range_of_hours(232.0, 240, 240)
}

fn uneven_late_leak(hour: Int) -> Int {
  if hour <= 8760 { 1000 } else { 1000 + 100 * (hour - 8760) + hour % 2 * 500 }
}

test "a dismissal that's dated ahead hides a leak, but doesn't get it called level" {
  var detector = watch(8800, uneven_late_leak)
  detector.dismiss_before(at_hour(9760))
  expect detector.current_leak() is none and detector.leak_projection(20_000) is none
  expect detector.trend().verdict == :undecided

  detector.dismiss_before(at_hour(8801))
  expect detector.current_leak() is none and detector.trend().verdict == :undecided

  // That's in the newest reading's own block.
  detector.dismiss_before(at_hour(8801) - 1m)
  expect detector.current_leak() is none and detector.trend().verdict == :level
}

test "a flat floor is level under a dismissal that's dated ahead" {
  var detector = watch(8800, _ => 1000)
  detector.dismiss_before(at_hour(9760))
  expect detector.trend().verdict == :level
}

test "failed readings that are given as 0 are believed, and hide a leak unless they're left out" {
  var believed = Detector.new(at_hour(0), hourly_settings)
  var left_out = Detector.new(at_hour(0), hourly_settings)
  for hour in 0..=1500 {
    has_failed = hour % 12 == 11
    value = 100_000 + 100 * hour + 7919 * hour % 10_000
    believed.add(at_hour(hour), if has_failed { 0 } else { value })
    if not has_failed { left_out.add(at_hour(hour), value) }
  }

  expect believed.trend().verdict == :level and believed.current_leak() is none
  expect left_out.trend().verdict == :climbing and stretch_of(left_out) == (32h, 32, at_hour(451))
}
