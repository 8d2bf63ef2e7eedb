// Estimates how fast floors move, from the slopes of all their pairs. This is the Theil-Sen
// estimate, with Sen's confidence bounds.

must not panic

import ./pairs { Significance, is_significant }
import ./record { Reading }

// In the readings' unit per hour. The true slope is under `low` only as often as the significance
// allows, and likewise over `high`.
pub data Slope { low: F64, median: F64, high: F64 }

// Returns none if there are too few floors to bound the slope.
pub fn estimate(floors: [Reading], significance: Significance) -> Slope? {
  proved require floors.size <= 1024
  spec pair_count = floors.size * (floors.size - 1) / 2
  claim (result is not none) == is_significant(pair_count, floors.size, significance)

  slopes = pair_slopes(floors).sorted()

  // A rate is ruled out as too low if the pairs that are steeper have a significant lead over the
  // rest. So each bound is the last slope from its end that leaves such a lead.
  ruled_out = slopes.size.partition_point(against => {
    is_significant(slopes.size - 2 * against, floors.size, significance)
  })

  if ruled_out == 0 { return none }
  Slope {
    low: slopes[ruled_out - 1],
    median: median(slopes),
    high: slopes[slopes.size - ruled_out],
  }
}

fn pair_slopes(floors: [Reading]) -> List<F64> {
  proved require floors.size <= 1024
  claim 2 * result.size == floors.size * (floors.size - 1)

  var slopes = List<F64>()
  for index, later in floors {
    slopes.append(floors[..index].map(earlier => {
      rise(earlier.value, later.value) / hours(later.at - earlier.at)
    }))
  }

  slopes
}

// This subtracts before it converts, so that a small change in a large value isn't rounded away.
pub fn rise(from: Int, to: Int) -> F64 { F64(i128(to) - from) }

pub fn hours(duration: Duration) -> F64 { duration.float_seconds() / 3600.0 }

pub fn median(sorted: [F64]) -> F64 {
  proved require not sorted.is_empty()

  (sorted[(sorted.size - 1) / 2] + sorted[sorted.size / 2]) / 2.0
}
