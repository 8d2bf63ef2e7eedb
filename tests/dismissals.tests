// Tests what a dismissal hides, what it leaves alone, and its two exceptions.

import random
import risingfloor { Detector, Settings, Trend, end_of_calendar }
import ../helpers {
  at_hour, dawn, draw_size, due_at, hourly_settings, late_leak, straight_leak, stretch_of, watch,
}

fn mended_leak(hour: Int) -> Int { min(late_leak(hour), 5000) }

// The leak ran from hour 10,000 to hour 10,040, and it's now ten hours later.
fn dismissed_after_mending() -> Detector {
  var detector = watch(10_050, mended_leak)
  detector.dismiss_before(at_hour(10_040))
  detector
}

test "dismissing a mended leak ends it, and leaves every floor" {
  before = watch(10_050, mended_leak)
  expect before.dismissed_before() is none and before.trend().verdict == :undecided
  expect stretch_of(before) == (2h, 24, at_hour(10_002))

  after = dismissed_after_mending()
  expect after.dismissed_before() == at_hour(10_040)
  expect after.current_leak() is none and after.leak_projection(each(0, 10_000)) is none
  expect after.trend() == Trend { ..before.trend(), verdict: :level }
  expect after.floors() == before.floors() and after.views() == before.views()
}

test "dismissing at the record's start, or before it, undoes a dismissal" {
  var detector = dismissed_after_mending()
  at = at_hour(each(0, -1_000_000))
  detector.dismiss_before(at)
  expect detector.dismissed_before() == at and detector.trend().verdict == :undecided
  expect stretch_of(detector) == (2h, 24, at_hour(10_002))
}

test "moving a dismissal back restores a stronger stretch, in place of the one that remained" {
  var detector = dismissed_after_mending()
  detector.dismiss_before(at_hour(10_018))
  expect stretch_of(detector) == (1h, 32, at_hour(10_018))

  detector.dismiss_before(at_hour(0))
  expect stretch_of(detector) == (2h, 24, at_hour(10_002))
}

test "a stretch that begins exactly at the dismissal isn't passed over" {
  var detector = dismissed_after_mending()
  detector.dismiss_before(at_hour(10_002))
  expect stretch_of(detector) == (2h, 24, at_hour(10_002))

  detector.dismiss_before(at_hour(10_002) + each(1us, 1m))
  expect stretch_of(detector) == (1h, 32, at_hour(10_018))
  expect detector.current_leak()?.slope.median == 100.0
}

test "a new leak after a dismissal is found in twelve hours" {
  var detector = dismissed_after_mending()
  for hour in 10_051..=10_116 {
    detector.add(at_hour(hour), 5000 + 50 * max(hour - 10_100, 0))
    expect (detector.current_leak() is not none) == (hour >= 10_112)
  }

  expect detector.current_leak() == straight_leak(1h, 16, 10_100, 50.0)
  expect detector.leak_projection(10_000) == due_at(10_200)
}

test "a leak that goes on past a dismissal is reported from the stretches that remain" {
  var detector = watch(100, hour => 100 * hour)
  detector.dismiss_before(at_hour(50))
  expect detector.current_leak() == straight_leak(2h, 24, 52, 100.0)
  expect detector.trend().verdict == :climbing
  expect detector.leak_projection(20_000) == due_at(200)
  expect detector.projection(20_000) == due_at(200)
}

test "a restart forgets a dismissal" {
  var detector = watch(100, hour => 100 * hour)
  detector.dismiss_before(at_hour(50))
  detector.restart(at_hour(0))
  expect detector.dismissed_before() is none

  for hour in 0..=100 { detector.add(at_hour(hour), 100 * hour) }
  expect stretch_of(detector) == (4h, 24, at_hour(4))
}

// Its pace changes now and then, so that many stretches show a leak, and some of them are tied.
fn draw_changing_leak(edit rng: random.Rng) -> Detector {
  var detector = Detector.new(dawn, Settings { block: 1h, tolerance_per_hour: 10.0 })
  var value = 0, pace = 100
  scatter = draw_size(edit rng, 9)
  for hour in 0..rng.below(300) {
    if rng.below(40) == 0 { pace = 50 * rng.below(4) }
    value += pace
    detector.add(dawn + hour * 1h, value + rng.between(0, scatter))
  }

  detector
}

test "a dismissal leaves the whole record, makes no leak, and spares a later one" (seed: Int) {
  var rng = random.new(seed)
  original = draw_changing_leak(edit rng)
  var detector = copy original
  for _ in 0..10 {
    before = detector
    at = dawn + rng.below(320) * 1h
    detector.dismiss_before(at)

    expect detector.floors() == original.floors() and detector.views() == original.views()
    expect detector.trend().slope == original.trend().slope
    expect (detector.trend().verdict == :climbing) == (original.trend().verdict == :climbing)
    expect detector.projection(50_000) == original.projection(50_000)
    expect detector.current_leak() is none or original.current_leak() is not none

    expect_later_leak_stays(original, detector, at)
    if (before.dismissed_before() else dawn) <= at { expect_later_leak_stays(before, detector, at) }
  }
}

fn expect_later_leak_stays(before: Detector, after: Detector, at: Moment) {
  if before.current_leak() is some(leak) and leak.first_floor_at >= at {
    expect after.current_leak() == leak
    expect after.leak_projection(50_000) == before.leak_projection(50_000)
  }
}

test "no dismissal hides 16 floors that each rise faster than the tolerance" {
  var detector = watch(100, hour => 100 * hour)
  detector.dismiss_before(each(at_hour(84) + 1us, at_hour(100), at_hour(600), end_of_calendar))
  expect detector.current_leak() == straight_leak(1h, 16, 84, 100.0)
  expect detector.leak_projection(20_000) == due_at(200)
}

test "a steady leak that's dismissed as it's mended ends with the first floor that doesn't rise" {
  var detector = watch(10_040, mended_leak)
  detector.dismiss_before(at_hour(10_040))
  detector.add(at_hour(10_041), 5000)
  expect detector.dismissed_before() == at_hour(10_040)
  expect stretch_of(detector) == (1h, 16, at_hour(10_025))
  expect detector.trend().verdict == :undecided

  detector.add(at_hour(10_042), 5000)
  expect detector.current_leak() is none and detector.trend().verdict == :level
}

fn partly_mended_leak(hour: Int) -> Int { 1000 * min(hour, 100) + 11 * max(hour - 100, 0) }

test "a leak that's only partly mended keeps its old pace for some blocks after a dismissal" {
  var detector = watch(105, partly_mended_leak)
  detector.dismiss_before(at_hour(100))
  expect stretch_of(detector) == (1h, 16, at_hour(89))
  expect detector.current_leak()?.slope.median == 1000.0
  expect detector.leak_projection(111_000) is some(:expected(range))
    and range.likely == at_hour(111)

  for hour in 106..=116 { detector.add(at_hour(hour), partly_mended_leak(hour)) }
  expect detector.current_leak() == straight_leak(1h, 16, 100, 11.0)
  expect detector.leak_projection(111_000) == due_at(1100)
}

test "one rise among the last 16 floors that's within the tolerance lets them be dismissed" {
  slow_hour = each(84..=100)
  rise = each(10, 11)
  var detector = watch(100, hour => 100 * hour - (if hour >= slow_hour { 100 - rise } else { 0 }))
  expect detector.current_leak() is not none

  // The last 16 finished floors are those of hours 84 to 99.
  detector.dismiss_before(at_hour(100))
  expect (detector.current_leak() is none) == (rise == 10 and 85 <= slow_hour <= 99)
}

test "a dismissal that's dated ahead hides a staircase, but not the whole record's climb" {
  var detector = Detector.new(at_hour(0), hourly_settings)
  detector.dismiss_before(at_hour(600))
  for hour in 0..=540 { detector.add(at_hour(hour), hour / 32 * 640) }
  expect detector.current_leak() is none and detector.trend().verdict == :climbing
  expect detector.projection(20_000) == due_at(1000)
}

fn uneven_late_leak(hour: Int) -> Int {
  if hour <= 8760 { 1000 } else { 1000 + 100 * (hour - 8760) + hour % 2 * 500 }
}

test "a dismissal that's dated ahead hides a leak, but doesn't get it called level" {
  var detector = watch(8800, uneven_late_leak)
  detector.dismiss_before(at_hour(9760))
  expect detector.current_leak() is none and detector.leak_projection(20_000) is none
  expect detector.trend().verdict == :undecided

  detector.dismiss_before(at_hour(8801))
  expect detector.current_leak() is none and detector.trend().verdict == :undecided

  // That's in the newest reading's own block.
  detector.dismiss_before(at_hour(8801) - 1m)
  expect detector.current_leak() is none and detector.trend().verdict == :level
}

test "one reading in the block of a dismissal that was dated ahead gets the leak called level" {
  var detector = watch(8800, uneven_late_leak)
  detector.dismiss_before(at_hour(9760))
  expect detector.current_leak() is none and detector.trend().verdict == :undecided

  detector.add(at_hour(9760), 5000)
  expect detector.current_leak() is none and detector.trend().verdict == :level
}

test "a flat floor is level under a dismissal that's dated ahead" {
  var detector = watch(8800, _ => 1000)
  detector.dismiss_before(at_hour(9760))
  expect detector.trend().verdict == :level
}

// The leak is too young for the whole record to show, and too uneven for rule 10.
test "a dismissal changes the verdict only once its block has a reading" (seed: Int) {
  var rng = random.new(seed)
  block = rng.between(1, 100) * 1m
  start = Moment.epoch() + rng.between(-1, 1) * draw_size(edit rng, 50) * 1us
  var plain = Detector.new(start, Settings { block, tolerance_per_hour: 10.0, max_blocks: 16 })
  var dismissed = copy plain
  began = rng.between(400, 600)
  dismissed_block = began + rng.between(10, 50)
  dismissed.dismiss_before(start + block * dismissed_block + block * rng.below(3) / 3)
  pace = 100 * rng.below(4)
  for index in 0..=dismissed_block {
    at = start + block * index + block * rng.below(3) / 3
    value = if index < began { 0 } else { pace * (index - began) + index % 2 * 400 }
    plain.add(at, value)
    dismissed.add(at, value)
    if began <= index < dismissed_block { expect dismissed.trend() == plain.trend() }
  }

  // From then on, a leak that's dismissed no longer keeps these floors from being level.
  floors = dismissed.finished_floors()
  if floors.all(floor => floor.value == 0) { expect dismissed.trend().verdict == :level }
}
