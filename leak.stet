// Looks through the views for a leak that is going on now.

must not panic

import ./pairs { count_pairs }
import ./record { Reading, Width }
import ./slope { Slope, estimate, median_slope, rounding }
import ./trend { Tolerance }
import ./view { View }

// The stretch of floors that shows a leak most strongly.
pub data Leak {
  // The width of its view's blocks.
  width: Width,

  // How many floors it has, which is 16, 24 or 32.
  blocks: Size,

  // The leak may have begun before this, or some way after.
  first_floor_at: Moment,
  slope: Slope,
}

// The last finished floors of one view.
pub data Stretch { width: Width, floors: List<Reading>, slope: Slope } where 16 <= floors.size <= 32

const stretch_sizes = [16, 24, 32]

pub fn Stretch.summary(self) -> Leak {
  Leak { width: @width, blocks: @floors.size, first_floor_at: @floors[0].at, slope: @slope }
}

// The narrowest view's newest finished floor.
pub fn current_floor(views: [View]) -> Reading? { (try views.first()).finished_floors().last() }

// Of the stretches that show a leak, returns the one with the highest low bound.
pub fn strongest_stretch(views: [View], tolerance: Tolerance) -> Stretch? {
  leaking = leaking_stretches(views, try current_floor(views), tolerance)
  highest = (try leaking.max_by(stretch => stretch.slope.low)).slope.low
  tied = leaking.filter(stretch => stretch.slope.low >= highest * (1.0 - rounding))
  tied.min_by(stretch => (stretch.floors[0].at, stretch.width))
}

fn leaking_stretches(views: [View], current: Reading, tolerance: Tolerance) -> List<Stretch> {
  var leaking = List<Stretch>()
  for view in views {
    finished = view.finished_floors()
    for size in stretch_sizes {
      if size > finished.size { break }
      floors = finished.last_items(size)
      slope = leak_slope(floors, current, tolerance) else continue
      leaking.push(Stretch { width: view.width, floors, slope })
    }
  }

  leaking
}

// Returns the floors' slope, if they show a leak.
fn leak_slope(floors: [Reading], current: Reading, tolerance: Tolerance) -> Slope? {
  proved require 16 <= floors.size <= 32

  // Floors that fail the test have no low bound above zero. It's far quicker than the slopes, and
  // spares a healthy detector nearly all of them.
  if not count_pairs(floors).show_climb(floors.size, :one_in_1000) { return none }

  // A wide view is slow to show that the memory has been given back.
  if not is_above_median(current, floors) { return none }

  // One half is flat if the floors only took a step, or their climb ended a while ago.
  half = floors.size / 2
  halves_climb =
    median_slope(floors[..half]) > tolerance and median_slope(floors[half..]) > tolerance
  if not halves_climb { return none }

  proof pairs.eight_floors_are_enough(floors.size)
  slope = estimate(floors, :one_in_1000) else panic("sixteen floors are enough")
  if slope.low > tolerance { slope } else { none }
}

// This is in whole numbers, since a float can't tell large values apart.
fn is_above_median(current: Reading, floors: [Reading]) -> Bool {
  proved require not floors.is_empty()

  values = floors.map(floor => floor.value).sorted()
  2 * i128(current.value) > i128(values[(values.size - 1) / 2]) + values[values.size / 2]
}
