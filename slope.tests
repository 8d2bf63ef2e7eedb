import random
import ./helpers { at_hour, hourly }
import ./pairs { count_pairs }

expect estimate([], :one_in_40) is none
expect estimate(hourly([1, 2, 3, 4]), :one_in_40) is none

// The ten slopes, in order, are -1, 1, 1.5, 2, 3, 3, 3, 4, 5 and 6.
expect estimate(hourly([0, 3, 2, 6, 12]), :one_in_40) == Slope { low: -1.0, median: 3.0, high: 6.0 }

// With an even count of slopes, the median is between the middle two.
expect median([1.0, 2.0, 5.0, 9.0]) == 3.5 and median([1.0, 2.0, 9.0]) == 2.0

test "slopes follow the floors' own times, however uneven" {
  floors = [0, 1, 2, 7, 8, 30, 31, 100].map(hour => Reading { at: at_hour(hour), value: 5 * hour })
  expect estimate(floors, :one_in_1000) == Slope { low: 5.0, median: 5.0, high: 5.0 }
}

test "one wild floor doesn't move the slope" {
  var values = List.filled_by(20, hour => 5 * hour)
  values[each(0..20)] = each(Int.min_value(), Int.max_value())
  expect estimate(hourly(values), :one_in_1000) == Slope { low: 5.0, median: 5.0, high: 5.0 }
}

test "a small climb in a huge value is still seen" {
  values = List.filled_by(8, hour => Int.max_value() - 7 + hour)
  expect estimate(hourly(values), :one_in_1000)?.median == 1.0
}

test "a rise is the exact difference, rounded once" (from: Int, to: Int) {
  expect rise(from, to).bits() == F64(i128(to) - from).bits()
}

test "the low bound is above zero just when the test passes" (seed: Int, wanted: Significance) {
  var rng = random.new(seed)
  scatter = rng.between(1, 40)
  floors = hourly(List.filled_by(rng.between(8, 40), hour => hour / 3 + rng.below(scatter)))
  slope = estimate(floors, wanted) else panic("eight floors are enough")
  expect slope.low <= slope.median <= slope.high
  expect (slope.low > 0.0) == count_pairs(floors).show_climb(floors.size, wanted)
}

test "the bounds hold the true slope about 95 times in 100" {
  var rng = random.new(1), held = 0
  for _ in 0..1000 {
    floors = hourly(List.filled_by(24, hour => 1000 * hour + rng.below(20_000)))
    if estimate(floors, :one_in_40) is some(slope) and slope.low <= 1000.0 <= slope.high {
      held += 1
    }
  }

  expect 935 <= held <= 975
}
