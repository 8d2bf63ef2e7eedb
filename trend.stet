// Decides whether floors are climbing, level or undecided.

must not panic

import ./pairs { Pairs, Significance, a_last_run_passes, count_pairs, ends_in_climb, passes_test }
import ./record { Reading }
import ./slope { Slope }

pub type Verdict =
  | climbing   // The floors pass the significance test.
  | level      // They don't, and they rule out a climb that's faster than the tolerance.
  | undecided  // They're too few or too scattered to say, or a climb may have just begun.

// In the readings' unit per hour.
pub type Tolerance = F64 where it >= 0.0

pub data Trend {
  verdict: Verdict,

  // How many blocks were judged.
  blocks: Size,
  pairs: Pairs,

  // This is none until there are enough blocks for a verdict.
  slope: Slope?,
}

pub fn judge(floors: [Reading], significance: Significance, tolerance: Tolerance) -> Trend {
  proved require floors.size <= 1024
  claim (result.verdict == :climbing) == passes_test(floors, significance)
  claim if result.verdict == :climbing { result.slope is not none }
  claim (result.verdict == :level)
    == (is_within(result.slope, tolerance) and show_no_climb(floors, significance))

  proof pairs.counts_decide_the_test(floors, significance)

  counts = count_pairs(floors)
  estimate = slope.estimate(floors, significance)
  is_tolerable = estimate is some(bounds) and bounds.high <= tolerance
  verdict: Verdict = if counts.show_climb(floors.size, significance) {
    :climbing
  } else if is_tolerable and not may_have_begun_to_climb(floors) {
    :level
  } else {
    :undecided
  }

  Trend { verdict, blocks: floors.size, pairs: counts, slope: estimate }
}

// A long flat past outvotes a leak that has just begun, and would go on calling it level. A new
// high is the soonest sign of one, but a single high floor in the past would hide that.
fn may_have_begun_to_climb(floors: [Reading]) -> Bool {
  proved require floors.size <= 1024

  // Each run that's tried is another chance, so a looser test would often find a climb in noise.
  ends_on_new_high(floors) or ends_in_climb(floors, :one_in_1000)
}

fn ends_on_new_high(floors: [Reading]) -> Bool {
  newest = floors.last() else return false
  floors[..floors.size - 1].all(floor => floor.value < newest.value)
}

pub spec fn is_within(estimate: Slope?, tolerance: Tolerance) -> Bool {
  estimate is some(bounds) and bounds.high <= tolerance
}

pub spec fn show_no_climb(floors: [Reading], significance: Significance) -> Bool {
  not passes_test(floors, significance)
    and not a_last_run_passes(floors, :one_in_1000)
    and not ends_on_highest(floors)
}

pub spec fn ends_on_highest(floors: [Reading]) -> Bool {
  every i in 0..floors.size - 1 { floors[i].value < floors[floors.size - 1].value }
}
