// The laws about the verdict, for floors that never rise and floors that keep rising.

import ../pairs {
  a_perfect_lead_needs_enough_blocks, blocks_needed, keep_rising, never_rise, no_pair_rises,
  passes_test, rising_floors_pass,
}
import ../risingfloor { Detector }
import ../slope { are_in_order }
import ../trend { ends_on_highest }

pub proof fn floors_that_never_rise_never_climb(detector: Detector, limit: Int) {
  require never_rise(detector.finished_floors())
  claim detector.trend().verdict != :climbing and detector.projection(limit) is none

  no_pair_rises(detector.finished_floors())
}

// A detector that stayed undecided for good would keep every other rule about healthy floors.
pub proof fn floors_that_never_rise_are_level(detector: Detector) {
  spec floors = detector.finished_floors()

  require never_rise(floors), floors.size >= blocks_needed(detector.settings.significance)

  claim detector.trend().verdict
    == if detector.leak_rules_out_level() { :undecided } else { :level }

  prove are_in_order(floors)
  a_verdict_needs_enough_blocks(detector)
  no_pair_rises(floors)
  prove every from in 0..floors.size { not passes_test(floors[from..], :one_in_1000) } by {
    no_pair_rises(floors[from..])
  }
}

pub proof fn floors_that_keep_rising_climb(detector: Detector, limit: Int) {
  require keep_rising(detector.finished_floors()), detector.finished_floors().size >= 8
  claim detector.trend().verdict == :climbing and detector.projection(limit) is not none

  rising_floors_pass(detector.finished_floors(), detector.settings.significance)
}

pub proof fn a_new_high_is_never_level(detector: Detector) {
  require ends_on_highest(detector.finished_floors())
  claim detector.trend().verdict != :level
}

// Nothing that came earlier can hide a run of rising floors, however high or long it was.
pub proof fn a_rising_run_is_never_level(detector: Detector, from: Size) {
  spec floors = detector.finished_floors()

  require from + 8 <= floors.size, keep_rising(floors[from..])

  claim detector.trend().verdict != :level

  rising_floors_pass(floors[from..], :one_in_1000)
}

pub proof fn a_verdict_needs_enough_blocks(detector: Detector) {
  spec has_enough = detector.finished_floors().size >= blocks_needed(detector.settings.significance)
  claim (detector.trend().slope is not none) == has_enough
  claim has_enough or detector.trend().verdict == :undecided

  a_perfect_lead_needs_enough_blocks(
    detector.finished_floors().size,
    detector.settings.significance,
  )
}
