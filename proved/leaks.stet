// The laws about the current leak, and about when a projection is given.

import ../dismissal { ends_in_steep_run, leak_cutoff, spares }
import ../leak { shows_leak }
import ../pairs { passes_test, the_strictest_test_is_enough }
import ../risingfloor { Detector, Reading, Tolerance }
import ../slope { are_in_order }
import ../view { current_floor, last_finished }
import ./steepness { each_rises_faster, every_pair_rises_faster, steep_pairs_give_a_steep_slope }

// Neither the past nor a dismissal can hide 16 floors that each rise faster than the tolerance.
pub proof fn a_steep_run_is_a_leak(detector: Detector, limit: Int) {
  spec narrowest = detector.views()[0]
  spec tolerance = detector.settings.tolerance_per_hour

  require narrowest.floors.size > 16, each_rises_faster(last_finished(narrowest, 16), tolerance)

  claim detector.current_leak() is not none and detector.leak_projection(limit) is not none
  claim detector.trend().verdict != :level

  floors = last_finished(narrowest, 16)
  steep_floors_show_a_leak(floors, tolerance)
  prove leak.ends_in_leak(narrowest, 16, floors[15], tolerance)
  prove every i in 1..16 { slope.slope_between(floors[i - 1], floors[i]) > tolerance }
  prove ends_in_steep_run(detector.views(), tolerance)
  prove spares(leak_cutoff(detector.dismissed_before(), detector.views(), tolerance), floors)
}

// The leak's own stretch passes the test, at whatever significance the caller asked for.
pub proof fn a_projected_leak_passes_the_test(detector: Detector, limit: Int) {
  require detector.leak_projection(limit) is not none
  claim detector.current_leak() is some(found) and any view in detector.views() {
    view.width == found.width
      and passes_test(last_finished(view, found.blocks), detector.settings.significance)
  }

  tolerance = detector.settings.tolerance_per_hour
  cutoff = leak_cutoff(detector.dismissed_before(), detector.views(), tolerance)
  if leak.strongest_stretch(detector.views(), tolerance, cutoff) is some(stretch) {
    prove are_in_order(stretch.floors)
    the_strictest_test_is_enough(stretch.floors, detector.settings.significance)
  }
}

// Whatever a projection is drawn from, it can't leave time for what has already happened.
pub proof fn no_time_is_left_at_the_limit(detector: Detector, limit: Int) {
  require current_floor(detector.views()) is some(current) and current.value >= limit
  claim detector.projection(limit) is not some(:expected(_))
  claim detector.leak_projection(limit) is not some(:expected(_))
}

proof fn steep_floors_show_a_leak(floors: [Reading], tolerance: Tolerance) {
  require floors.size == 16, are_in_order(floors), each_rises_faster(floors, tolerance)
  claim shows_leak(floors, floors[15], tolerance)

  every_pair_rises_faster(floors, tolerance)
  steep_pairs_give_a_steep_slope(floors, tolerance)
  steep_pairs_give_a_steep_slope(floors[..8], tolerance)
  steep_pairs_give_a_steep_slope(floors[8..], tolerance)
  pairs.eight_floors_are_enough(16)

  values = floors.map(floor => floor.value)
  prove values.sorted() == values
  prove leak.exceeds_median(floors[15], floors)
}
