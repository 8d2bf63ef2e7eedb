// The laws about what a dismissal leaves alone.

import ../dismissal { is_dated_ahead, leak_cutoff, spares }
import ../leak
import ../risingfloor { Detector, Trend }
import ../slope { are_in_order }
import ../view { the_readings_decide_the_views }
import ./peaks { began_alike, taller_peaks_leave_the_whole_record }

// A claim can't make a call that edits its argument, so this makes it on a copy.
fn dismissed(detector: Detector, at: Moment) -> Detector {
  var after = copy detector
  after.dismiss_before(at)
  after
}

pub proof fn dismissing_leaves_the_whole_record(detector: Detector, at: Moment, limit: Int) {
  spec after = dismissed(detector, at)
  claim after.dismissed_before() == at
  claim after.floors() == detector.floors() and after.views() == detector.views()
  claim identical(Trend { ..after.trend(), verdict: detector.trend().verdict }, detector.trend())
  claim (after.trend().verdict == :climbing) == (detector.trend().verdict == :climbing)
  claim after.projection(limit) == detector.projection(limit)
}

// Nobody can have dealt with a climb in a block that has yet to begin.
pub proof fn a_dismissal_ahead_leaves_the_verdict(detector: Detector, undismissed: Detector) {
  require began_alike(detector, undismissed), detector.readings() == undismissed.readings()
  require is_dated_ahead(detector.dismissed_before(), detector.readings(), detector.first_grid())
  require undismissed.dismissed_before() is none
  claim identical(detector.trend(), undismissed.trend())

  the_readings_decide_the_views(
    detector.views(),
    undismissed.views(),
    detector.readings(),
    detector.first_grid(),
  )
  taller_peaks_leave_the_whole_record(detector, undismissed, 0)
}

// Only the latest dismissal counts, so what holds of one on its own holds after any number.
pub proof fn a_dismissal_replaces_the_last(detector: Detector, first: Moment, second: Moment) {
  claim identical(dismissed(dismissed(detector, first), second), dismissed(detector, second))
}

pub proof fn dismissing_makes_no_leak(detector: Detector, at: Moment, limit: Int) {
  require dismisses_no_less(at, detector), detector.current_leak() is none
  claim dismissed(detector, at).current_leak() is none
  claim dismissed(detector, at).leak_projection(limit) is none
}

// That still holds after more readings, since it's the readings alone that make the views.
pub proof fn a_leak_is_there_without_the_dismissal(detector: Detector, undismissed: Detector) {
  require began_alike(detector, undismissed), detector.readings() == undismissed.readings()
  require undismissed.dismissed_before() is none, detector.current_leak() is not none
  claim undismissed.current_leak() is not none

  the_readings_decide_the_views(
    detector.views(),
    undismissed.views(),
    detector.readings(),
    detector.first_grid(),
  )
}

// Moving a dismissal back is left out, since it's meant to bring back a stronger stretch.
pub proof fn dismissing_spares_a_later_leak(detector: Detector, at: Moment, limit: Int) {
  require dismisses_no_less(at, detector)
  require detector.current_leak() is some(found) and found.first_floor_at >= at
  claim identical(dismissed(detector, at).current_leak(), detector.current_leak())
  claim dismissed(detector, at).leak_projection(limit) == detector.leak_projection(limit)

  the_same_stretch_is_chosen(detector, at)
}

pub proof fn dismissing_at_the_start_undoes_it(detector: Detector, mistake: Moment, limit: Int) {
  spec undone = dismissed(dismissed(detector, mistake), detector.start())

  require detector.dismissed_before() is none

  claim identical(undone.current_leak(), detector.current_leak())
  claim undone.leak_projection(limit) == detector.leak_projection(limit)
  claim identical(undone.trend(), detector.trend())

  a_dismissal_replaces_the_last(detector, mistake, detector.start())
  if detector.current_leak() is some(found) {
    // A stretch's floors are readings, and none of those is from before the start.
    prove every view in detector.views() {
      every floor in view.floors { floor.at >= detector.start() }
    }

    prove found.first_floor_at >= detector.start()
    dismissing_spares_a_later_leak(detector, detector.start(), limit)
  } else {
    dismissing_makes_no_leak(detector, detector.start(), limit)
  }
}

proof fn the_same_stretch_is_chosen(detector: Detector, at: Moment) {
  spec views = detector.views()
  spec tolerance = detector.settings.tolerance_per_hour
  spec earlier = leak_cutoff(detector.dismissed_before(), views, tolerance)
  spec later = leak_cutoff(at, views, tolerance)

  require dismisses_no_less(at, detector)
  require detector.current_leak() is some(found) and found.first_floor_at >= at

  claim identical(
    leak.strongest_stretch(views, tolerance, later),
    leak.strongest_stretch(views, tolerance, earlier),
  )

  prove every view in views { are_in_order(view.floors) }
  if leak.strongest_stretch(views, tolerance, earlier) is some(first) {
    prove spares(later, first.floors)
    if leak.strongest_stretch(views, tolerance, later) is some(second) {
      leak.the_winner_wins_again(first, second, views, tolerance, earlier, later)
    }
  }
}

spec fn dismisses_no_less(at: Moment, detector: Detector) -> Bool {
  if detector.dismissed_before() is some(in_force) { in_force <= at }
}
