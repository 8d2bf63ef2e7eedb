// Looks through the views for a leak that is going on now.

must not panic

import ./dismissal { is_no_earlier, passes_over, spares }
import ./pairs { count_pairs }
import ./record { Reading, Width }
import ./slope { Slope, are_in_order, estimate, median_slope, rounding }
import ./trend { Tolerance }
import ./view { View, current_floor, last_finished }

// The stretch of floors that shows a leak most strongly.
pub data Leak {
  // The width of its view's blocks.
  width: Width,

  // How many floors it has, which is 16, 24 or 32.
  blocks: Size,

  // The leak may have begun before this, or some way after.
  first_floor_at: Moment,
  slope: Slope,
}

// The last 16, 24 or 32 finished floors of one view. Any other floors in a row are just a run.
pub data Stretch { width: Width, floors: List<Reading>, slope: Slope } where 16 <= floors.size <= 32

const stretch_sizes = [16, 24, 32]

pub fn Stretch.summary(self) -> Leak {
  claim result.width == @width and result.blocks == @floors.size
  claim result.first_floor_at == @floors[0].at and identical(result.slope, @slope)

  Leak { width: @width, blocks: @floors.size, first_floor_at: @floors[0].at, slope: @slope }
}

// Of the stretches that show a leak and aren't passed over, returns the one with the highest low
// bound.
pub fn strongest_stretch(views: [View], tolerance: Tolerance, cutoff: Moment?) -> Stretch? {
  proved require every view in views { are_in_order(view.floors) }
  claim (result is not none) == any_leak(views, tolerance, cutoff)
  claim if result is some(chosen) { is_strongest(chosen, views, tolerance, cutoff) }
  claim if result is some(chosen) { not chosen.slope.high.is_nan() }

  leaking = leaking_stretches(views, try current_floor(views), tolerance, cutoff)
  prove every stretch in leaking {
    0.0 < stretch.slope.low <= 1e31 and not stretch.slope.high.is_nan()
  }

  prove every other: Stretch {
    if is_leaking(other, views, tolerance, cutoff) {
      any stretch in leaking { identical(stretch, other) }
    }
  }

  highest = try leaking.max_by(stretch => stretch.slope.low)
  prove is_tied(highest, highest)
  tied = leaking.filter(stretch => stretch.slope.low >= highest.slope.low * (1.0 - rounding))
  winner = try tied.min_by(stretch => (stretch.floors[0].at, stretch.width))
  prove wins_tie(winner, highest, views, tolerance, cutoff)
  winner
}

fn leaking_stretches(
  views: [View],
  current: Reading,
  tolerance: Tolerance,
  cutoff: Moment?,
) -> List<Stretch> {
  proved require every view in views { are_in_order(view.floors) }
  proved require current_floor(views) == current
  claim every stretch in result { is_leaking(stretch, views, tolerance, cutoff) }
  claim every view in views {
    every size in stretch_sizes {
      if ends_in_leak(view, size, current, tolerance)
          and spares(cutoff, last_finished(view, size)) {
        is_listed(view, size, result)
      }
    }
  }

  var leaking = List<Stretch>()
  for view in views {
    finished = view.finished_floors()
    for size in stretch_sizes {
      if size > finished.size { break }
      floors = finished.last_items(size)
      if passes_over(cutoff, floors) { continue }
      slope = leak_slope(floors, current, tolerance) else continue
      leaking.push(Stretch { width: view.width, floors, slope })
    }
  }

  leaking
}

// Returns the floors' slope, if they show a leak.
fn leak_slope(floors: [Reading], current: Reading, tolerance: Tolerance) -> Slope? {
  proved require 16 <= floors.size <= 32, are_in_order(floors)
  claim (result is not none) == shows_leak(floors, current, tolerance)
  claim if result is not none { identical(result, estimate(floors, :one_in_1000)) }

  proof pairs.counts_decide_the_test(floors, :one_in_1000)

  // Floors that fail the test have no low bound above zero. It's far quicker than the slopes, and
  // spares a healthy detector nearly all of them.
  if not count_pairs(floors).show_climb(floors.size, :one_in_1000) { return none }

  // A wide view is slow to show that the memory has been given back.
  if not is_above_median(current, floors) { return none }

  // One half is flat if the floors only took a step, or their climb ended a while ago.
  half = floors.size / 2
  halves_climb =
    median_slope(floors[..half]) > tolerance and median_slope(floors[half..]) > tolerance
  if not halves_climb { return none }

  slope = estimate(floors, :one_in_1000) else panic("sixteen floors are enough")
  if slope.low > tolerance { slope } else { none }
}

// This is in whole numbers, since a float can't tell large values apart.
fn is_above_median(current: Reading, floors: [Reading]) -> Bool {
  proved require not floors.is_empty()
  claim result == exceeds_median(current, floors)

  values = floors.map(floor => floor.value).sorted()
  2 * i128(current.value) > i128(values[(values.size - 1) / 2]) + values[values.size / 2]
}

pub spec fn any_leak(views: [View], tolerance: Tolerance, cutoff: Moment?) -> Bool {
  current_floor(views) is some(current) and any view in views {
    any size in [16, 24, 32] {
      ends_in_leak(view, size, current, tolerance) and spares(cutoff, last_finished(view, size))
    }
  }
}

pub spec fn ends_in_leak(view: View, size: Int, current: Reading, tolerance: Tolerance) -> Bool {
  0 <= size < view.floors.size and shows_leak(last_finished(view, size), current, tolerance)
}

spec fn is_listed(view: View, size: Int, stretches: [Stretch]) -> Bool {
  any stretch in stretches {
    stretch.width == view.width and stretch.floors == last_finished(view, size)
  }
}

// It's a stretch of one of the views, with its own slope, that shows a leak and is spared.
pub spec fn is_leaking(
  stretch: Stretch,
  views: [View],
  tolerance: Tolerance,
  cutoff: Moment?,
) -> Bool {
  [16, 24, 32].has(stretch.floors.size)
    and (any view in views {
      stretch.width == view.width and stretch.floors == last_finished(view, stretch.floors.size)
    })
    and spares(cutoff, stretch.floors)
    and identical(estimate(stretch.floors, :one_in_1000), some(stretch.slope))
    and current_floor(views) is some(current)
    and shows_leak(stretch.floors, current, tolerance)
}

pub spec fn is_strongest(
  chosen: Stretch,
  views: [View],
  tolerance: Tolerance,
  cutoff: Moment?,
) -> Bool {
  is_leaking(chosen, views, tolerance, cutoff) and any top: Stretch {
    is_highest(top, views, tolerance, cutoff) and wins_tie(chosen, top, views, tolerance, cutoff)
  }
}

spec fn is_highest(top: Stretch, views: [View], tolerance: Tolerance, cutoff: Moment?) -> Bool {
  is_leaking(top, views, tolerance, cutoff) and every other: Stretch {
    if is_leaking(other, views, tolerance, cutoff) { other.slope.low <= top.slope.low }
  }
}

// Of the leaking stretches that are tied with `top`, it begins earliest, and then is the narrowest.
spec fn wins_tie(
  chosen: Stretch,
  top: Stretch,
  views: [View],
  tolerance: Tolerance,
  cutoff: Moment?,
) -> Bool {
  is_tied(chosen, top) and every other: Stretch {
    if is_leaking(other, views, tolerance, cutoff) and is_tied(other, top) {
      chosen.floors[0].at < other.floors[0].at
        or (chosen.floors[0].at == other.floors[0].at and chosen.width <= other.width)
    }
  }
}

spec fn is_tied(stretch: Stretch, top: Stretch) -> Bool {
  stretch.slope.low >= top.slope.low * (1.0 - 1e-12)
}

pub spec fn shows_leak(floors: [Reading], current: Reading, tolerance: Tolerance) -> Bool {
  16 <= floors.size <= 32
    and estimate(floors, :one_in_1000) is some(bounds)
    and bounds.low > tolerance
    and median_slope(floors[..floors.size / 2]) > tolerance
    and median_slope(floors[floors.size / 2..]) > tolerance
    and exceeds_median(current, floors)
}

pub spec fn exceeds_median(current: Reading, floors: [Reading]) -> Bool {
  values = floors.map(floor => floor.value).sorted()
  floors.size > 0 and 2 * current.value > values[(floors.size - 1) / 2] + values[floors.size / 2]
}

// A tie goes to the stretch that begins earliest. So a later cutoff that leaves the winner also
// leaves all that it was tied with, including the highest, and the same one wins again.
pub proof fn the_winner_wins_again(
  first: Stretch,
  second: Stretch,
  views: [View],
  tolerance: Tolerance,
  earlier: Moment?,
  later: Moment?,
) {
  require every view in views { are_in_order(view.floors) }
  require every j in 0..views.size {
    every i in 0..j { views[i].width != views[j].width }
  }

  require is_no_earlier(later, earlier), spares(later, first.floors)
  require is_strongest(first, views, tolerance, earlier),
    is_strongest(second, views, tolerance, later)
  claim identical(first, second)

  prove is_leaking(first, views, tolerance, later) and is_leaking(second, views, tolerance, earlier)
  prove every top: Stretch {
    if is_highest(top, views, tolerance, earlier)
        and wins_tie(first, top, views, tolerance, earlier) {
      is_highest(top, views, tolerance, later) and wins_tie(first, top, views, tolerance, later)
    }
  } by {
    prove is_tied(top, top)
    prove is_leaking(top, views, tolerance, later)
    prove every other: Stretch {
      if is_leaking(other, views, tolerance, later) { is_leaking(other, views, tolerance, earlier) }
    }
  }

  prove is_strongest(first, views, tolerance, later)
  prove first.floors[0].at == second.floors[0].at and first.width == second.width
  prove first.floors == second.floors
}
