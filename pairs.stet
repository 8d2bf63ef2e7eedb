// Counts the rising and falling pairs among floors, and tests whether chance could explain the
// count. This is the one-sided Mann-Kendall test.

must not panic

import ./record { Reading }

// How often one test may find a climb in floors that only scatter at random. Its column is the
// normal quantile of that chance, in thousandths and rounded up.
pub table Significance | z_thousandths: Int {
  one_in_40            | 1960
  one_in_100           | 2327
  one_in_1000          | 3091
}

// Each two floors are a pair, which is rising if the later floor is the higher.
pub data Pairs { rising: Size, falling: Size, tied: Size }

pub fn count_pairs(floors: [Reading]) -> Pairs {
  proved require floors.size <= 1024
  claim are_pairs_of(result, floors)

  var rising = 0, falling = 0, tied = 0
  for index, later in floors {
    lower = floors[..index].count(earlier => earlier.value < later.value)
    higher = floors[..index].count(earlier => earlier.value > later.value)
    rising += lower
    falling += higher
    tied += index - lower - higher
  }

  Pairs { rising, falling, tied }
}

// Whether the pairs among `blocks` floors show a steady climb. The usual test leaves ties out, but
// then one step between two flat periods would pass it, so here they count against a climb.
internal fn Pairs.show_climb(self, blocks: Size, significance: Significance) -> Bool {
  proved require blocks <= 1024

  is_significant(@rising - @falling - @tied, blocks, significance)
}

// Whether the floors from some point onward would pass the test by themselves.
pub fn ends_in_climb(floors: [Reading], significance: Significance) -> Bool {
  proved require floors.size <= 1024
  claim result == a_last_run_passes(floors, significance)

  // Each run is the one before it and one older floor, so no pair is counted twice.
  var rising = 0
  for from, oldest in reverse floors {
    invariant rising == rising_pairs(floors[from..]) and rising <= 1024 * (floors.size - from)
    invariant every later in from..floors.size { not passes_test(floors[later..], significance) }

    proof rising_pairs_from_the_front(floors[from..])
    proof lead_decides_the_test(floors[from..], significance)

    rising += floors[from + 1..].count(later => later.value > oldest.value)
    blocks = floors.size - from
    if is_significant(2 * rising - blocks * (blocks - 1) / 2, blocks, significance) { return true }
  }

  false
}

// `lead` is how many more pairs are for a trend than against it. By chance alone it's close to
// normal, with a variance of n(n - 1)(2n + 5) / 18. Both sides are squared so that the comparison
// is exact, and the 1 is the continuity correction.
pub fn is_significant(lead: Int, blocks: Size, significance: Significance) -> Bool {
  proved require blocks <= 1024

  if lead <= 1 { return false }

  variance_times_18 = blocks * (blocks - 1) * (2 * blocks + 5)
  z = significance.z_thousandths
  excess = i128(lead - 1)
  excess * excess >= (z * z * variance_times_18).ceil_div(18_000_000)
}

// The significance test, as the claims state it.
pub spec fn passes_test(floors: [Reading], significance: Significance) -> Bool {
  n = floors.size
  rising = rising_pairs(floors)
  not_rising = n * (n - 1) / 2 - rising
  excess = 1000 * (rising - not_rising - 1)
  z = significance.z_thousandths
  excess > 0 and 18 * excess * excess >= z * z * n * (n - 1) * (2 * n + 5)
}

pub spec fn a_last_run_passes(floors: [Reading], significance: Significance) -> Bool {
  any from in 0..floors.size { passes_test(floors[from..], significance) }
}

// The tied pairs are all those that neither rise nor fall.
pub spec fn are_pairs_of(counts: Pairs, floors: [Reading]) -> Bool {
  counts.rising == rising_pairs(floors)
    and counts.falling == falling_pairs(floors)
    and 2 * (counts.rising + counts.falling + counts.tied) == floors.size * (floors.size - 1)
}

pub spec fn rising_pairs(floors: [Reading]) -> Int {
  claim result >= 0

  last = floors.last() else return 0
  before = floors[..floors.size - 1]
  rising_pairs(before) + before.count(floor => floor.value < last.value)
}

pub spec fn falling_pairs(floors: [Reading]) -> Int {
  claim result >= 0

  last = floors.last() else return 0
  before = floors[..floors.size - 1]
  falling_pairs(before) + before.count(floor => floor.value > last.value)
}

pub spec fn never_rise(floors: [Reading]) -> Bool {
  every j in 0..floors.size {
    every i in 0..j { floors[i].value >= floors[j].value }
  }
}

pub spec fn keep_rising(floors: [Reading]) -> Bool {
  every j in 0..floors.size {
    every i in 0..j { floors[i].value < floors[j].value }
  }
}

pub spec fn blocks_needed(significance: Significance) -> Int {
  match significance {
    :one_in_40 => 5
    :one_in_100 => 6
    :one_in_1000 => 8
  }
}

pub proof fn counts_decide_the_test(floors: [Reading], significance: Significance) {
  require floors.size <= 1024
  claim count_pairs(floors).show_climb(floors.size, significance)
    == passes_test(floors, significance)
}

pub proof fn eight_floors_are_enough(blocks: Size) {
  require 8 <= blocks <= 1024
  claim is_significant(blocks * (blocks - 1) / 2, blocks, :one_in_1000)
}

pub proof fn enough_rising_pairs_pass(floors: [Reading], lead: Int, significance: Significance) {
  require floors.size <= 1024,
    0 <= lead <= 1024 * 1024,
    is_significant(lead, floors.size, significance)
  require lead <= 2 * rising_pairs(floors) - floors.size * (floors.size - 1) / 2
  claim passes_test(floors, significance)
}

proof fn lead_decides_the_test(floors: [Reading], significance: Significance) {
  require floors.size <= 1024, rising_pairs(floors) <= 1024 * floors.size

  spec lead = 2 * rising_pairs(floors) - floors.size * (floors.size - 1) / 2
  claim is_significant(lead, floors.size, significance) == passes_test(floors, significance)
}

proof fn rising_pairs_from_the_front(floors: [Reading]) {
  require floors.size > 0
  claim rising_pairs(floors)
    == rising_pairs(floors[1..]) + floors[1..].count(later => later.value > floors[0].value)

  if floors.size > 1 { rising_pairs_from_the_front(floors[..floors.size - 1]) }
}

pub proof fn no_pair_rises(floors: [Reading]) {
  require never_rise(floors)
  claim rising_pairs(floors) == 0

  if floors.size > 0 { no_pair_rises(floors[..floors.size - 1]) }
}

pub proof fn rising_floors_pass(floors: [Reading], significance: Significance) {
  require keep_rising(floors), 8 <= floors.size <= 1024
  claim passes_test(floors, significance)

  every_pair_rises(floors)
}

proof fn every_pair_rises(floors: [Reading]) {
  require keep_rising(floors)
  claim 2 * rising_pairs(floors) == floors.size * (floors.size - 1)

  if floors.size > 0 { every_pair_rises(floors[..floors.size - 1]) }
}

pub proof fn the_strictest_test_is_enough(floors: [Reading], significance: Significance) {
  require passes_test(floors, :one_in_1000)
  claim passes_test(floors, significance)
}

pub proof fn a_perfect_lead_needs_enough_blocks(blocks: Size, significance: Significance) {
  require blocks <= 1024
  claim is_significant(blocks * (blocks - 1) / 2, blocks, significance)
    == (blocks >= blocks_needed(significance))
}
