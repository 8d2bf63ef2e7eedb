// Shows that if each floor rises from the one before faster than some pace, so does every pair of
// them, in spite of rounding. This file is only here for its proofs.

import ../record { Reading }
import ../slope { are_in_order, estimate, hours, median_slope, pair_slopes, rise, slope_between }

// A pace that's faster by less than a trillionth may be the same one, rounded two ways.
pub spec fn each_rises_faster(floors: [Reading], pace: F64) -> Bool {
  every i in 1..floors.size {
    slope_between(floors[i - 1], floors[i]) > pace * (1.0 + 1e-12)
  }
}

pub spec fn pairs_rise_faster(floors: [Reading], pace: F64) -> Bool {
  every j in 0..floors.size {
    every i in 0..j {
      floors[i].value < floors[j].value and is_faster(slope_between(floors[i], floors[j]), pace)
    }
  }
}

// This leaves room for the rounding of a median.
pub spec fn is_faster(per_hour: F64, pace: F64) -> Bool {
  1e-10 <= per_hour <= 1e31 and per_hour >= pace * (1.0 + 1e-13)
}

pub proof fn every_pair_rises_faster(floors: [Reading], pace: F64) {
  require floors.size == 16, pace >= 0.0, are_in_order(floors), each_rises_faster(floors, pace)
  claim pairs_rise_faster(floors, pace)

  prove slope_between(floors[0], floors[1]) > pace * (1.0 + 1e-12)
  prove pace <= 1e31

  least = max(pace, 1e-11)
  prove every i in 1..16 { rises_at(floors[i - 1], floors[i], least * (1.0 + 1e-12)) }
  prove every j in 0..16 {
    every i in 0..j {
      floors[i].value < floors[j].value and is_faster(slope_between(floors[i], floors[j]), pace)
    }
  } by {
    a_run_loses_little(floors, i, j, least)
  }
}

spec fn rises_at(from: Reading, to: Reading, pace: F64) -> Bool {
  from.at < to.at and from.value < to.value and slope_between(from, to) >= pace
}

// Each floor that a pair spans uses up a little of the margin.
proof fn a_run_loses_little(floors: [Reading], from: Size, to: Size, pace: F64) {
  require from < to < floors.size, floors.size == 16, 1e-11 <= pace <= 1e31
  require every i in 1..16 { rises_at(floors[i - 1], floors[i], pace * (1.0 + 1e-12)) }
  decreases to
  claim rises_at(floors[from], floors[to], pace * (1.0 + 1e-12 - F64(to - from) * 5e-14))

  prove rises_at(floors[to - 1], floors[to], pace * (1.0 + 1e-12))

  if from + 1 < to {
    a_run_loses_little(floors, from, to - 1, pace)
    so_far = pace * (1.0 + 1e-12 - F64(to - 1 - from) * 5e-14)
    two_rises_join(floors[from], floors[to - 1], floors[to], so_far)
  }
}

proof fn two_rises_join(a: Reading, b: Reading, c: Reading, pace: F64) {
  require 1e-12 <= pace <= 1e32, rises_at(a, b, pace), rises_at(b, c, pace)
  claim rises_at(a, c, pace * (1.0 - 3e-14))

  rises_add_up(a.value, b.value, c.value)
  ratios_join(
    rise(a.value, b.value),
    rise(b.value, c.value),
    rise(a.value, c.value),
    hours(b.at - a.at),
    hours(c.at - b.at),
    hours(c.at - a.at),
    pace,
  )
}

proof fn ratios_join(
  up_1: F64,
  up_2: F64,
  up: F64,
  wait_1: F64,
  wait_2: F64,
  wait: F64,
  pace: F64,
) {
  require 0.5 <= up_1 <= 1e20, 0.5 <= up_2 <= 1e20, 0.5 <= up <= 1e20, 1e-12 <= pace <= 1e32
  require 1e-10 <= wait_1 <= 1e9, 1e-10 <= wait_2 <= 1e9, 1e-10 <= wait <= 1e9
  require up >= (up_1 + up_2) * (1.0 - 1e-14), wait <= (wait_1 + wait_2) * (1.0 + 1e-14)
  require up_1 / wait_1 >= pace, up_2 / wait_2 >= pace
  claim up / wait >= pace * (1.0 - 3e-14)
}

proof fn rises_add_up(a: Int, b: Int, c: Int) {
  require a < b < c
  claim rise(a, c) >= (rise(a, b) + rise(b, c)) * (1.0 - 1e-14)

  changes_add_up(b - a, c - b)
}

proof fn changes_add_up(first: Int, second: Int) {
  require first > 0, second > 0, first + second < 1 << 64
  claim converted(first + second) >= (converted(first) + converted(second)) * (1.0 - 1e-14)
}

// This is how `rise` converts a change.
spec fn converted(change: Int) -> F64 {
  if 0 < change < 1 << 64 {
    F64(change / (1 << 32)) * 4_294_967_296.0 + F64(change % (1 << 32))
  } else {
    0.0
  }
}

pub proof fn steep_pairs_give_a_steep_slope(floors: [Reading], pace: F64) {
  require 2 <= floors.size <= 32, pace >= 0.0, pairs_rise_faster(floors, pace)
  claim median_slope(floors) > pace
  claim if estimate(floors, :one_in_1000) is some(bounds) { bounds.low > pace }

  sorted = pair_slopes(floors).sorted()
  a_mean_is_faster(sorted[(sorted.size - 1) / 2], sorted[sorted.size / 2], pace)
  if estimate(floors, :one_in_1000) is some(bounds) { faster_is_above(bounds.low, pace) }
}

proof fn faster_is_above(per_hour: F64, pace: F64) {
  require pace >= 0.0, is_faster(per_hour, pace)
  claim per_hour > pace
}

proof fn a_mean_is_faster(a: F64, b: F64, pace: F64) {
  require pace >= 0.0, is_faster(a, pace), is_faster(b, pace)
  claim (a + b) / 2.0 > pace
}
