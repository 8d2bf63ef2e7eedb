// Tests both projections on records whose times can be worked out by hand.

import risingfloor { Projection }
import ../helpers { at_hour, due_at, late_leak, range_of_hours, watch }

test "a late leak is projected from its own stretch" {
  detector = watch(10_016, late_leak)
  expect detector.leak_projection(5000) == due_at(10_040)
  expect detector.leak_projection(2501) is some(:expected(_))
  expect detector.leak_projection(2500) == :reached
  expect detector.projection(each(2500, 5000)) is none
}

test "a leak in a wide view is projected from that view's floors" {
  expect watch(100, hour => 100 * hour).leak_projection(20_000) == due_at(200)
  expect watch(540, hour => hour / 32 * 640).leak_projection(20_000) == due_at(1000)
}

test "nothing is projected without a current leak, even at the limit" {
  limit = each(0, 20_000)
  expect watch(100, hour => 10 * hour).leak_projection(limit) is none
  expect watch(80, hour => 100 * min(hour, 40)).leak_projection(limit) is none
}

// The stretch's newest floor is 9,600, at hour 480.
test "the current floor decides whether the limit is reached, and not the stretch's newest" {
  expect watch(540, hour => hour / 32 * 640).leak_projection(10_240) == :reached

  dipped = watch(540, hour => if hour == 539 { 6000 } else { hour / 32 * 640 })
  expect dipped.leak_projection(9000) == due_at(539)
}

test "a time before the current floor's becomes that time" {
  detector = watch(540, hour => hour / 32 * 640)
  expect detector.leak_projection(10_300) == due_at(539)
  expect detector.leak_projection(10_800) == due_at(540)
}

fn slow_climb_then_jump(hour: Int) -> Int {
  if hour < 10_000 { hour } else { 50_000 }
}

test "the whole record's projection is reached once the current floor is at the limit" {
  detector = watch(10_100, slow_climb_then_jump)
  expect detector.trend().verdict == :climbing and detector.current_leak() is none
  expect detector.projection(each(20_000, 50_000)) == :reached
}

test "a jump over the limit isn't judged until its block is finished" {
  expect watch(10_000, slow_climb_then_jump).projection(20_000) == due_at(20_000)
  expect watch(10_001, slow_climb_then_jump).projection(20_000) == :reached
}

test "a limit that's just over the current floor may be reached at once" {
  expect watch(10_100, slow_climb_then_jump).projection(50_001)
    == range_of_hours(10_100.0, 50_001, 50_001)
}

test "one step over the limit gets no projection, since there's no significant climb" {
  detector = watch(199, hour => if hour < 50 { 1000 } else { 5000 })
  expect detector.projection(2000) is none and detector.leak_projection(2000) is none
}

test "a jump that only the narrow views show brings both earliest times forward" {
  (last_hour, expected) = each(
    (8250, due_at(19_000)),
    (8251, range_of_hours(9000.0, 19_000, 19_000)),
    (8500, range_of_hours(9000.0, 19_000, 19_000)),
    (8999, range_of_hours(9000.0, 19_000, 19_000)),
    (9001, Projection.reached),
  )

  detector = watch(last_hour, hour => 100 * hour + (if hour >= 8250 { 1_000_000 } else { 0 }))
  expect detector.projection(1_900_000) == expected
  expect detector.leak_projection(1_900_000) == expected
}

fn speed_up(hour: Int) -> Int {
  if hour <= 40 { 500 * hour } else { 20_000 + 1000 * (hour - 40) + hour % 2 * 500 }
}

test "eight floors that each rise bring the earliest time forward, at their own pace" {
  detector = watch(48, speed_up)
  expect detector.projection(120_000) == range_of_hours(139.5, 240, 240)
  expect detector.leak_projection(120_000) == range_of_hours(139.5, 240, 240)
}

test "a tie among the last eight floors leaves their pace out" {
  detector = watch(48, hour => speed_up(if hour == 44 { 43 } else { hour }))
  expect detector.projection(120_000) == range_of_hours(232.0, 240, 240)
  expect detector.leak_projection(120_000) == range_of_hours(232.0, 240, 240)
}

// The floor meets the limit at hour 100.
test "a leak that keeps speeding up gets there before the earliest time" {
  detector = watch(50, hour => 10 * hour * hour)
  for found in [detector.projection(100_000), detector.leak_projection(100_000)] {
    expect found is some(:expected(range)) and at_hour(128) < range.earliest < at_hour(129)
  }
}
