// States the harms that must never happen, in terms of readings and floors and without the
// significance test. This file is only here for its proofs.

import ./dismissal { is_dated_ahead, leak_cutoff, spares }
import ./leak
import ./pairs { never_rise }
import ./record {
  Grid, are_floors_of, are_raised, block_of, floors_are_unique, only_times_decide_the_width,
}
import ./risingfloor { Detector, Reading, Tolerance, Trend }
import ./slope { are_in_order }
import ./proved/leaks
import ./proved/verdicts { floors_that_never_rise_never_climb }
import ./view {
  View, are_newest_floors_of, are_views_of, current_floor, last_finished,
  raising_lowers_no_current_floor, the_readings_decide_the_views,
}

// If the readings never go under some baseline, and come back to it in each finished block, then
// no peaks at all can make the verdict climbing or get a time projected.
pub proof fn peaks_alone_never_climb(detector: Detector, baseline: Int, limit: Int) {
  require every reading in detector.readings() { reading.value >= baseline }
  require every floor in detector.finished_floors() {
    any trough in detector.readings() {
      share_block(detector, trough, floor) and trough.value == baseline
    }
  }

  claim detector.trend().verdict != :climbing and detector.projection(limit) is none

  // Each floor is a reading, so it isn't under the baseline, and it isn't over its block's trough.
  prove every floor in detector.finished_floors() { floor.value == baseline }

  floors_that_never_rise_never_climb(detector, limit)
}

// However the whole record's floors scatter or drift, raising any of the other readings leaves
// its slope and its climb. Some of those may be a view's floors, and so begin or end a current
// leak, or move the current floor, and with it the earliest time or whether the limit is reached.
pub proof fn taller_peaks_leave_the_whole_record(detector: Detector, taller: Detector, limit: Int) {
  require began_alike(detector, taller), are_raised(taller.readings(), detector.readings())
  require every floor in detector.floors() { taller.readings().has(floor) }
  claim taller.floors() == detector.floors() and taller.block_width() == detector.block_width()
  claim identical(Trend { ..taller.trend(), verdict: detector.trend().verdict }, detector.trend())
  claim (taller.trend().verdict == :climbing) == (detector.trend().verdict == :climbing)
  claim if taller.leak_rules_out_level() == detector.leak_rules_out_level() {
    taller.trend().verdict == detector.trend().verdict
  }

  claim (taller.projection(limit) is none) == (detector.projection(limit) is none)
  claim if current_floor(taller.views()) == current_floor(detector.views()) {
    taller.projection(limit) == detector.projection(limit)
  }

  claim if detector.projection(limit) == :reached { taller.projection(limit) == :reached }
  claim if detector.projection(limit) is some(:expected(before))
      and taller.projection(limit) is some(:expected(after)) {
    after.likely == before.likely and after.latest == before.latest
  }

  first = detector.first_grid()
  only_times_decide_the_width(
    first,
    detector.readings(),
    taller.readings(),
    detector.settings.max_blocks,
  )

  grid = Grid { ..first, width: detector.block_width() }

  // The old floors are still the lowest readings in their blocks.
  prove are_floors_of(detector.floors(), taller.readings(), grid)

  floors_are_unique(detector.floors(), taller.floors(), taller.readings(), grid)
  raising_lowers_no_current_floor(
    detector.views()[0].floors,
    taller.views()[0].floors,
    detector.readings(),
    taller.readings(),
    first,
  )
}

// Raising readings that are floors neither of the whole record nor of a view changes no answer.
pub proof fn taller_peaks_change_nothing(detector: Detector, taller: Detector, limit: Int) {
  require began_alike(detector, taller), are_raised(taller.readings(), detector.readings())
  require taller.dismissed_before() == detector.dismissed_before()
  require every floor in detector.floors() { taller.readings().has(floor) }
  require every view in detector.views() {
    every floor in view.floors { taller.readings().has(floor) }
  }

  claim taller.floors() == detector.floors() and taller.block_width() == detector.block_width()
  claim taller.views() == detector.views()
  claim identical(taller.trend(), detector.trend())
  claim taller.projection(limit) == detector.projection(limit)
  claim identical(taller.current_leak(), detector.current_leak())
  claim taller.leak_projection(limit) == detector.leak_projection(limit)

  taller_peaks_leave_the_whole_record(detector, taller, limit)
  prove are_views_of(detector.views(), taller.readings(), detector.first_grid())
  the_readings_decide_the_views(
    detector.views(),
    taller.views(),
    taller.readings(),
    detector.first_grid(),
  )
}

pub proof fn order_and_repeats_change_nothing(a: Detector, b: Detector, limit: Int) {
  require began_alike(a, b), a.dismissed_before() == b.dismissed_before()
  require every reading in a.readings() { b.readings().has(reading) }
  require every reading in b.readings() { a.readings().has(reading) }
  claim a.floors() == b.floors() and a.block_width() == b.block_width()
  claim identical(a.trend(), b.trend()) and a.projection(limit) == b.projection(limit)
  claim a.views() == b.views() and identical(a.current_leak(), b.current_leak())
  claim a.leak_projection(limit) == b.leak_projection(limit)

  taller_peaks_change_nothing(a, b, limit)
}

// A claim can't make a call that edits its argument, so this makes it on a copy.
fn dismissed(detector: Detector, at: Moment) -> Detector {
  var after = copy detector
  after.dismiss_before(at)
  after
}

pub proof fn dismissing_leaves_the_whole_record(detector: Detector, at: Moment, limit: Int) {
  spec after = dismissed(detector, at)
  claim after.dismissed_before() == at
  claim after.floors() == detector.floors() and after.views() == detector.views()
  claim identical(Trend { ..after.trend(), verdict: detector.trend().verdict }, detector.trend())
  claim (after.trend().verdict == :climbing) == (detector.trend().verdict == :climbing)
  claim after.projection(limit) == detector.projection(limit)
}

// Only the latest dismissal counts, so what holds of one on its own holds after any number.
pub proof fn a_dismissal_replaces_the_last(detector: Detector, first: Moment, second: Moment) {
  claim identical(dismissed(dismissed(detector, first), second), dismissed(detector, second))
}

pub proof fn dismissing_makes_no_leak(detector: Detector, at: Moment, limit: Int) {
  require dismisses_no_less(at, detector), detector.current_leak() is none
  claim dismissed(detector, at).current_leak() is none
  claim dismissed(detector, at).leak_projection(limit) is none
}

// That still holds after more readings, since it's the readings alone that make the views.
pub proof fn a_leak_is_there_without_the_dismissal(detector: Detector, undismissed: Detector) {
  require began_alike(detector, undismissed), detector.readings() == undismissed.readings()
  require undismissed.dismissed_before() is none, detector.current_leak() is not none
  claim undismissed.current_leak() is not none

  the_readings_decide_the_views(
    detector.views(),
    undismissed.views(),
    detector.readings(),
    detector.first_grid(),
  )
}

// Nobody can have dealt with a climb in a block that has yet to begin.
pub proof fn a_dismissal_ahead_leaves_the_verdict(detector: Detector, undismissed: Detector) {
  require began_alike(detector, undismissed), detector.readings() == undismissed.readings()
  require is_dated_ahead(detector.dismissed_before(), detector.readings(), detector.first_grid())
  require undismissed.dismissed_before() is none
  claim identical(detector.trend(), undismissed.trend())

  the_readings_decide_the_views(
    detector.views(),
    undismissed.views(),
    detector.readings(),
    detector.first_grid(),
  )
  taller_peaks_leave_the_whole_record(detector, undismissed, 0)
}

// Moving a dismissal back is left out, since it's meant to bring back a stronger stretch.
pub proof fn dismissing_spares_a_later_leak(detector: Detector, at: Moment, limit: Int) {
  require dismisses_no_less(at, detector)
  require detector.current_leak() is some(found) and found.first_floor_at >= at
  claim identical(dismissed(detector, at).current_leak(), detector.current_leak())
  claim dismissed(detector, at).leak_projection(limit) == detector.leak_projection(limit)

  the_same_stretch_is_chosen(detector, at)
}

pub proof fn dismissing_at_the_start_undoes_it(detector: Detector, mistake: Moment, limit: Int) {
  spec undone = dismissed(dismissed(detector, mistake), detector.start())

  require detector.dismissed_before() is none

  claim identical(undone.current_leak(), detector.current_leak())
  claim undone.leak_projection(limit) == detector.leak_projection(limit)
  claim identical(undone.trend(), detector.trend())

  a_dismissal_replaces_the_last(detector, mistake, detector.start())
  if detector.current_leak() is some(found) {
    // A stretch's floors are readings, and none of those is from before the start.
    prove every view in detector.views() {
      every floor in view.floors { floor.at >= detector.start() }
    }

    prove found.first_floor_at >= detector.start()
    dismissing_spares_a_later_leak(detector, detector.start(), limit)
  } else {
    dismissing_makes_no_leak(detector, detector.start(), limit)
  }
}

proof fn the_same_stretch_is_chosen(detector: Detector, at: Moment) {
  spec views = detector.views()
  spec tolerance = detector.settings.tolerance_per_hour
  spec earlier = leak_cutoff(detector.dismissed_before(), views, tolerance)
  spec later = leak_cutoff(at, views, tolerance)

  require dismisses_no_less(at, detector)
  require detector.current_leak() is some(found) and found.first_floor_at >= at

  claim identical(
    leak.strongest_stretch(views, tolerance, later),
    leak.strongest_stretch(views, tolerance, earlier),
  )

  prove every view in views { are_in_order(view.floors) }
  if leak.strongest_stretch(views, tolerance, earlier) is some(first) {
    prove spares(later, first.floors)
    if leak.strongest_stretch(views, tolerance, later) is some(second) {
      leak.the_winner_wins_again(first, second, views, tolerance, earlier, later)
    }
  }
}

spec fn dismisses_no_less(at: Moment, detector: Detector) -> Bool {
  if detector.dismissed_before() is some(in_force) { in_force <= at }
}

// What is in use beneath the peaks. If `before` and `after` are equal, there's no step at all.
pub data Baseline { before: Int, step_at: Moment, after: Int }

// If the readings never go under a baseline with one step, and come back to it in each finished
// block of the first width, then no peaks at all can make a current leak.
pub proof fn peaks_and_one_step_are_no_leak(detector: Detector, baseline: Baseline, limit: Int) {
  spec first = detector.first_grid()

  require rest_on(detector.readings(), baseline, first)

  claim detector.current_leak() is none and detector.leak_projection(limit) is none

  prove every index, view in detector.views() {
    follow(view.finished_floors(), baseline, Grid { ..first, width: view.width })
  } by {
    wide = Grid { ..first, width: view.width }
    wide_blocks_have_troughs(detector.readings(), baseline, first, wide, 1 << index)
    floors_follow_troughs(view, detector.readings(), baseline, wide)
  }

  if current_floor(detector.views()) is some(current) {
    tolerance = detector.settings.tolerance_per_hour
    prove every view in detector.views() {
      every size in [16, 24, 32] { not leak.ends_in_leak(view, size, current, tolerance) }
    } by {
      one_half_is_flat(
        view,
        size,
        baseline,
        Grid { ..first, width: view.width },
        current,
        tolerance,
      )
    }
  }
}

spec fn Baseline.under(self, reading: Reading) -> Int {
  if reading.at < @step_at { @before } else { @after }
}

spec fn rest_on(readings: [Reading], baseline: Baseline, grid: Grid) -> Bool {
  (every reading in readings { reading.value >= baseline.under(reading) })
    and every reading in readings {
      every later in readings {
        if block_of(reading, grid) < block_of(later, grid) {
          has_trough(readings, baseline, grid, reading)
        }
      }
    }
}

spec fn has_trough(readings: [Reading], baseline: Baseline, grid: Grid, reading: Reading) -> Bool {
  any trough in readings {
    block_of(trough, grid) == block_of(reading, grid) and trough.value == baseline.under(trough)
  }
}

// The floors are on the baseline, apart from the one whose block has the step.
spec fn follow(floors: [Reading], baseline: Baseline, grid: Grid) -> Bool {
  step = block_of(Reading { at: baseline.step_at, value: 0 }, grid)
  every floor in floors {
    (if block_of(floor, grid) < step { floor.value == baseline.before })
      and if block_of(floor, grid) > step { floor.value == baseline.after }
  }
}

spec fn began_alike(a: Detector, b: Detector) -> Bool {
  a.start() == b.start() and identical(a.settings, b.settings)
}

spec fn share_block(detector: Detector, a: Reading, b: Reading) -> Bool {
  grid = Grid { start: detector.start(), width: detector.block_width() }
  block_of(a, grid) == block_of(b, grid)
}

proof fn wide_blocks_have_troughs(
  readings: [Reading],
  baseline: Baseline,
  grid: Grid,
  wide: Grid,
  times: Int,
) {
  require wide.start == grid.start, times >= 1, wide.width.micros() == grid.width.micros() * times
  require every reading in readings { reading.at >= grid.start }
  require rest_on(readings, baseline, grid)
  claim rest_on(readings, baseline, wide)

  prove every reading in readings { block_of(reading, wide) == block_of(reading, grid) / times }
}

proof fn floors_follow_troughs(view: View, readings: [Reading], baseline: Baseline, grid: Grid) {
  require are_newest_floors_of(view.floors, readings, grid), rest_on(readings, baseline, grid)
  claim follow(view.finished_floors(), baseline, grid)
}

proof fn one_half_is_flat(
  view: View,
  size: Int,
  baseline: Baseline,
  grid: Grid,
  current: Reading,
  tolerance: Tolerance,
) {
  require 16 <= size <= 32, follow(view.finished_floors(), baseline, grid)
  require every j in 0..view.floors.size {
    every i in 0..j {
      block_of(view.floors[i], grid) < block_of(view.floors[j], grid)
    }
  }

  claim not leak.ends_in_leak(view, size, current, tolerance)

  if size < view.floors.size {
    floors = last_finished(view, size)
    prove are_in_order(floors)

    // The half that's flat is the one that doesn't have the step.
    prove never_rise(floors[..size / 2]) or never_rise(floors[size / 2..]) by {
      cases block_of(floors[size / 2], grid)
        > block_of(Reading { at: baseline.step_at, value: 0 }, grid)
    }
  }
}
