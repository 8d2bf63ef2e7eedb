// Estimates how fast floors move, from the slopes of all their pairs. This is the Theil-Sen
// estimate, with Sen's confidence bounds.

must not panic

import ./pairs { Significance, is_significant, never_rise, passes_test, rising_pairs }
import ./record { Reading }

// In the readings' unit per hour. The true slope is under `low` only as often as the significance
// allows, and likewise over `high`.
pub data Slope { low: F64, median: F64, high: F64 }

// Slopes that differ by a smaller share than this are the same slope, rounded two ways.
pub const rounding = 1e-12

// Returns none if there are too few floors to bound the slope.
pub fn estimate(floors: [Reading], significance: Significance) -> Slope? {
  proved require floors.size <= 1024
  spec pair_count = floors.size * (floors.size - 1) / 2
  claim (result is not none) == is_significant(pair_count, floors.size, significance)
  claim if never_rise(floors) and are_in_order(floors) and result is some(bounds) {
    bounds.high <= 0.0
  }

  claim if result is some(bounds) {
    any slope in pair_slopes(floors) { identical(slope, bounds.low) }
  }

  claim if are_in_order(floors) and result is some(bounds) {
    bounds.low <= 1e31 and not bounds.high.is_nan()
  }

  claim if are_in_order(floors) and result is some(bounds) and bounds.low > 0.0 {
    passes_test(floors, significance)
  }

  slopes = pair_slopes(floors).sorted()

  // A rate is ruled out as too low if the pairs that are steeper have a significant lead over the
  // rest. So each bound is the last slope from its end that leaves such a lead.
  ruled_out = slopes.size.partition_point(against => {
    is_significant(slopes.size - 2 * against, floors.size, significance)
  })

  if ruled_out == 0 { return none }
  prove if are_in_order(floors) and slopes[ruled_out - 1] > 0.0 {
    passes_test(floors, significance)
  } by {
    // Each rising pair has a positive slope, and the low bound has enough of those above it.
    prove slopes.count(slope => slope > 0.0) == rising_pairs(floors)
    a_positive_tail_is_counted(slopes, ruled_out - 1)
    pairs.enough_rising_pairs_pass(floors, slopes.size - 2 * (ruled_out - 1), significance)
  }

  Slope {
    low: slopes[ruled_out - 1],
    median: median(slopes),
    high: slopes[slopes.size - ruled_out],
  }
}

pub fn median_slope(floors: [Reading]) -> F64 {
  proved require 2 <= floors.size <= 1024
  claim if never_rise(floors) and are_in_order(floors) { result <= 0.0 }
  claim if are_in_order(floors) { not result.is_nan() }

  median(pair_slopes(floors).sorted())
}

pub fn pair_slopes(floors: [Reading]) -> List<F64> {
  proved require floors.size <= 1024
  claim 2 * result.size == floors.size * (floors.size - 1)
  claim every slope in result {
    any j in 0..floors.size {
      any i in 0..j { identical(slope, slope_between(floors[i], floors[j])) }
    }
  }

  claim if never_rise(floors) and are_in_order(floors) {
    every slope in result { slope <= 0.0 }
  }

  claim if are_in_order(floors) {
    result.count(slope => slope > 0.0) == rising_pairs(floors)
      and every slope in result { -1e31 <= slope <= 1e31 }
  }

  var slopes = List<F64>()
  for index, later in floors {
    invariant if are_in_order(floors) {
      slopes.count(slope => slope > 0.0) == rising_pairs(floors[..index])
    }

    slopes.append(floors[..index].map(earlier => slope_between(earlier, later)))
  }

  slopes
}

pub fn slope_between(earlier: Reading, later: Reading) -> F64 {
  claim if earlier.at < later.at and earlier.value >= later.value { result <= 0.0 }
  claim if earlier.at < later.at and earlier.value < later.value { result >= 1e-10 }
  claim if earlier.at < later.at { -1e31 <= result <= 1e31 }

  rise(earlier.value, later.value) / hours(later.at - earlier.at)
}

// This subtracts before it converts, so that a small change in a large value isn't rounded away.
pub fn rise(from: Int, to: Int) -> F64 {
  claim if to <= from { -1e20 <= result <= 0.0 }
  claim if to > from { 0.5 <= result <= 1e20 }

  // The prover only follows a conversion that's exact, as each of these is. Only their sum rounds.
  change = i128(to) - from
  F64(Int(change / (1 << 32))) * 4_294_967_296.0 + F64(Int(change % (1 << 32)))
}

pub fn hours(duration: Duration) -> F64 {
  claim if duration > 0s { 1e-10 <= result <= 1e9 }

  duration.float_seconds() / 3600.0
}

pub fn median(sorted: [F64]) -> F64 {
  proved require not sorted.is_empty()

  (sorted[(sorted.size - 1) / 2] + sorted[sorted.size / 2]) / 2.0
}

pub spec fn are_in_order(floors: [Reading]) -> Bool {
  every j in 0..floors.size {
    every i in 0..j { floors[i].at < floors[j].at }
  }
}

proof fn a_positive_tail_is_counted(slopes: [F64], from: Size) {
  require from <= slopes.size, every slope in slopes[from..] { slope > 0.0 }
  claim slopes.count(slope => slope > 0.0) >= slopes.size - from

  if from < slopes.size { a_positive_tail_is_counted(slopes[..slopes.size - 1], from) }
}
