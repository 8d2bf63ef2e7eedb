// The laws that compare two detectors, of which one had taller peaks or another order of arrival.

import ../record { Grid, are_floors_of, are_raised, floors_are_unique, only_times_decide_the_width }
import ../risingfloor { Detector, Trend }
import ../view {
  are_views_of, current_floor, raising_lowers_no_current_floor, the_readings_decide_the_views,
}

// However the whole record's floors scatter or drift, raising any of the other readings leaves
// its slope and its climb. Some of those may be a view's floors, and so begin or end a current
// leak, or move the current floor, and with it the earliest time or whether the limit is reached.
pub proof fn taller_peaks_leave_the_whole_record(detector: Detector, taller: Detector, limit: Int) {
  require began_alike(detector, taller), are_raised(taller.readings(), detector.readings())
  require every floor in detector.floors() { taller.readings().has(floor) }
  claim taller.floors() == detector.floors() and taller.block_width() == detector.block_width()
  claim identical(Trend { ..taller.trend(), verdict: detector.trend().verdict }, detector.trend())
  claim (taller.trend().verdict == :climbing) == (detector.trend().verdict == :climbing)
  claim if taller.leak_rules_out_level() == detector.leak_rules_out_level() {
    taller.trend().verdict == detector.trend().verdict
  }

  claim (taller.projection(limit) is none) == (detector.projection(limit) is none)
  claim if current_floor(taller.views()) == current_floor(detector.views()) {
    taller.projection(limit) == detector.projection(limit)
  }

  claim if detector.projection(limit) == :reached { taller.projection(limit) == :reached }
  claim if detector.projection(limit) is some(:expected(before))
      and taller.projection(limit) is some(:expected(after)) {
    after.likely == before.likely and after.latest == before.latest
  }

  first = detector.first_grid()
  only_times_decide_the_width(
    first,
    detector.readings(),
    taller.readings(),
    detector.settings.max_blocks,
  )

  grid = Grid { ..first, width: detector.block_width() }

  // The old floors are still the lowest readings in their blocks.
  prove are_floors_of(detector.floors(), taller.readings(), grid)

  floors_are_unique(detector.floors(), taller.floors(), taller.readings(), grid)
  raising_lowers_no_current_floor(
    detector.views()[0].floors,
    taller.views()[0].floors,
    detector.readings(),
    taller.readings(),
    first,
  )
}

// Raising readings that are floors neither of the whole record nor of a view changes no answer.
pub proof fn taller_peaks_change_nothing(detector: Detector, taller: Detector, limit: Int) {
  require began_alike(detector, taller), are_raised(taller.readings(), detector.readings())
  require taller.dismissed_before() == detector.dismissed_before()
  require every floor in detector.floors() { taller.readings().has(floor) }
  require every view in detector.views() {
    every floor in view.floors { taller.readings().has(floor) }
  }

  claim taller.floors() == detector.floors() and taller.block_width() == detector.block_width()
  claim taller.views() == detector.views()
  claim identical(taller.trend(), detector.trend())
  claim taller.projection(limit) == detector.projection(limit)
  claim identical(taller.current_leak(), detector.current_leak())
  claim taller.leak_projection(limit) == detector.leak_projection(limit)

  taller_peaks_leave_the_whole_record(detector, taller, limit)
  prove are_views_of(detector.views(), taller.readings(), detector.first_grid())
  the_readings_decide_the_views(
    detector.views(),
    taller.views(),
    taller.readings(),
    detector.first_grid(),
  )
}

pub proof fn order_and_repeats_change_nothing(a: Detector, b: Detector, limit: Int) {
  require began_alike(a, b), a.dismissed_before() == b.dismissed_before()
  require every reading in a.readings() { b.readings().has(reading) }
  require every reading in b.readings() { a.readings().has(reading) }
  claim a.floors() == b.floors() and a.block_width() == b.block_width()
  claim identical(a.trend(), b.trend()) and a.projection(limit) == b.projection(limit)
  claim a.views() == b.views() and identical(a.current_leak(), b.current_leak())
  claim a.leak_projection(limit) == b.leak_projection(limit)

  taller_peaks_change_nothing(a, b, limit)
}

pub spec fn began_alike(a: Detector, b: Detector) -> Bool {
  a.start() == b.start() and identical(a.settings, b.settings)
}
