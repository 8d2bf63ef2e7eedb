import random
import ./helpers { hourly }

fn verdict_of(values: [Int], tolerance: Tolerance = 0.0) -> Verdict {
  judge(hourly(values), :one_in_1000, tolerance).verdict
}

test verdict_of {
  [], 0.0                       => :undecided
  [5, 5, 5, 5, 5, 5, 5], 0.0    => :undecided
  [5, 5, 5, 5, 5, 5, 5, 5], 0.0 => :level
  [1, 2, 3, 4, 5, 6, 7], 9.0    => :undecided
  [1, 2, 3, 4, 5, 6, 7, 8], 0.0 => :climbing
  [1, 2, 3, 4, 5, 6, 7, 8], 9.0 => :climbing
  [8, 7, 6, 5, 4, 3, 2, 1], 0.0 => :level
}

test "scattered floors are level only once they rule out more than the tolerance" {
  scattered = List.filled_by(64, hour => hour * 37 % 101)
  expect verdict_of(scattered[..10], 1.0) == :undecided
  expect verdict_of(scattered, 1.0) == :level
  expect verdict_of(scattered, 0.1) == :undecided
}

test "a leak that begins after a long flat period is never level, and is found in the end" {
  flat_then_rising = List.filled_by(64, hour => max(hour - 31, 0))
  expect verdict_of(flat_then_rising[..32]) == :level
  for hours in 33..64 { expect verdict_of(flat_then_rising[..hours]) != :level }
  expect verdict_of(flat_then_rising) == :climbing
}

test "under an old high, a late climb isn't level once it passes the strictest test by itself" {
  significance = each(Significance.all)
  for rises in 0..=12 {
    floors = hourly([900] + List.filled(50, 100) + List.filled_by(rises, hour => 160 + 60 * hour))
    expected: Verdict = if rises < 6 { :level } else { :undecided }
    expect judge(floors, significance, 10.0).verdict == expected
  }
}

test "a late climb isn't level even if it dips or pauses as it goes" {
  climb = each(
    [5, 3, 9, 14, 12, 20, 26, 24, 31, 38, 45, 43],
    [5, 5, 9, 9, 14, 14, 20, 20, 26, 26, 31, 31],
  )
  expect verdict_of(List.filled(50, 0) + climb, 1.0) == :undecided
}

test "a late staircase that steps up within 11 blocks isn't level after them" {
  step = each(1..=11)
  for blocks in 12..=23 {
    stairs = List.filled_by(blocks, hour => 1000 * (1 + hour / step))
    expect verdict_of(List.filled(40, 0) + stairs) != :level
  }
}

test "a late climb that has stopped is level again in the end" {
  floors = List.filled_by(1000, hour => (hour - 100).clamp(0, 10))
  expect verdict_of(floors[..112], 1.0) == :undecided
  expect verdict_of(floors, 1.0) == :level
}

test "noise looks like the start of a climb only about 3 times in 100" {
  significance = each(Significance.all)
  var rng = random.new(1), undecided = 0
  for _ in 0..500 {
    floors = hourly(List.filled_by(63, _ => rng.below(1_000_000)))
    if judge(floors, significance, 1e9).verdict == :undecided { undecided += 1 }
  }

  expect undecided <= 25
}

test "a warm-up that has ended is level" {
  expect verdict_of(List.filled_by(64, hour => min(hour, 4))) == :level
}
