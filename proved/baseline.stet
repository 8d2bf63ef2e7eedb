// The laws about a healthy program, whose readings keep coming back to a baseline.

import ../leak
import ../pairs { never_rise }
import ../record { Grid, block_of }
import ../risingfloor { Detector, Reading, Tolerance }
import ../slope { are_in_order }
import ../view { View, are_newest_floors_of, current_floor, last_finished }
import ./verdicts { floors_that_never_rise_never_climb }

// If the readings never go under some baseline, and come back to it in each finished block, then
// no peaks at all can make the verdict climbing or get a time projected.
pub proof fn peaks_alone_never_climb(detector: Detector, baseline: Int, limit: Int) {
  require every reading in detector.readings() { reading.value >= baseline }
  require every floor in detector.finished_floors() {
    any trough in detector.readings() {
      share_block(detector, trough, floor) and trough.value == baseline
    }
  }

  claim detector.trend().verdict != :climbing and detector.projection(limit) is none

  // Each floor is a reading, so it isn't under the baseline, and it isn't over its block's trough.
  prove every floor in detector.finished_floors() { floor.value == baseline }

  floors_that_never_rise_never_climb(detector, limit)
}

// What is in use beneath the peaks. If `before` and `after` are equal, there's no step at all.
pub data Baseline { before: Int, step_at: Moment, after: Int }

// If the readings never go under a baseline with one step, and come back to it in each finished
// block of the first width, then no peaks at all can make a current leak.
pub proof fn peaks_and_one_step_are_no_leak(detector: Detector, baseline: Baseline, limit: Int) {
  spec first = detector.first_grid()

  require rest_on(detector.readings(), baseline, first)

  claim detector.current_leak() is none and detector.leak_projection(limit) is none

  prove every index, view in detector.views() {
    follow(view.finished_floors(), baseline, Grid { ..first, width: view.width })
  } by {
    wide = Grid { ..first, width: view.width }
    wide_blocks_have_troughs(detector.readings(), baseline, first, wide, 1 << index)
    floors_follow_troughs(view, detector.readings(), baseline, wide)
  }

  if current_floor(detector.views()) is some(current) {
    tolerance = detector.settings.tolerance_per_hour
    prove every view in detector.views() {
      every size in [16, 24, 32] { not leak.ends_in_leak(view, size, current, tolerance) }
    } by {
      one_half_is_flat(
        view,
        size,
        baseline,
        Grid { ..first, width: view.width },
        current,
        tolerance,
      )
    }
  }
}

spec fn Baseline.under(self, reading: Reading) -> Int {
  if reading.at < @step_at { @before } else { @after }
}

spec fn rest_on(readings: [Reading], baseline: Baseline, grid: Grid) -> Bool {
  (every reading in readings { reading.value >= baseline.under(reading) })
    and every reading in readings {
      every later in readings {
        if block_of(reading, grid) < block_of(later, grid) {
          has_trough(readings, baseline, grid, reading)
        }
      }
    }
}

spec fn has_trough(readings: [Reading], baseline: Baseline, grid: Grid, reading: Reading) -> Bool {
  any trough in readings {
    block_of(trough, grid) == block_of(reading, grid) and trough.value == baseline.under(trough)
  }
}

// The floors are on the baseline, apart from the one whose block has the step.
spec fn follow(floors: [Reading], baseline: Baseline, grid: Grid) -> Bool {
  step = block_of(Reading { at: baseline.step_at, value: 0 }, grid)
  every floor in floors {
    (if block_of(floor, grid) < step { floor.value == baseline.before })
      and if block_of(floor, grid) > step { floor.value == baseline.after }
  }
}

spec fn share_block(detector: Detector, a: Reading, b: Reading) -> Bool {
  grid = Grid { start: detector.start(), width: detector.block_width() }
  block_of(a, grid) == block_of(b, grid)
}

proof fn wide_blocks_have_troughs(
  readings: [Reading],
  baseline: Baseline,
  grid: Grid,
  wide: Grid,
  times: Int,
) {
  require wide.start == grid.start, times >= 1, wide.width.micros() == grid.width.micros() * times
  require every reading in readings { reading.at >= grid.start }
  require rest_on(readings, baseline, grid)
  claim rest_on(readings, baseline, wide)

  prove every reading in readings { block_of(reading, wide) == block_of(reading, grid) / times }
}

proof fn floors_follow_troughs(view: View, readings: [Reading], baseline: Baseline, grid: Grid) {
  require are_newest_floors_of(view.floors, readings, grid), rest_on(readings, baseline, grid)
  claim follow(view.finished_floors(), baseline, grid)
}

proof fn one_half_is_flat(
  view: View,
  size: Int,
  baseline: Baseline,
  grid: Grid,
  current: Reading,
  tolerance: Tolerance,
) {
  require 16 <= size <= 32, follow(view.finished_floors(), baseline, grid)
  require every j in 0..view.floors.size {
    every i in 0..j {
      block_of(view.floors[i], grid) < block_of(view.floors[j], grid)
    }
  }

  claim not leak.ends_in_leak(view, size, current, tolerance)

  if size < view.floors.size {
    floors = last_finished(view, size)
    prove are_in_order(floors)

    // The half that's flat is the one that doesn't have the step.
    prove never_rise(floors[..size / 2]) or never_rise(floors[size / 2..])
  }
}
