// Decides what a dismissal does. It sets a cutoff, and a stretch that begins before the cutoff is
// passed over. The cutoff is the dismissal's own time, with two exceptions:
// - It can't hide a steep run, which is when the narrowest view's last 16 finished floors each rise
//   faster than the tolerance (rule 10 in NOTES.md).
// - The verdict has no cutoff while the dismissal is dated ahead, which is in a later block of the
//   first width than every reading (rule 11).

must not panic

import ./record { Grid, Reading, Record, block_of }
import ./slope { slope_between }
import ./trend { Tolerance }
import ./view { View, are_views_of, last_finished }

// The cutoff for the current leak and its projection.
pub fn leak_cutoff(dismissal: Moment?, views: [View], tolerance: Tolerance) -> Moment? {
  claim result
    == if dismissal is some(at) and ends_in_steep_run(views, tolerance) {
      some(min(at, last_finished(views[0], 16)[0].at))
    } else {
      dismissal
    }

  at = try dismissal
  narrowest = views.first() else return at
  run = narrowest.finished_floors().last_items(16)
  is_steep = run.size == 16 and every i in 1..16 { slope_between(run[i - 1], run[i]) > tolerance }
  if is_steep { min(at, run[0].at) } else { at }
}

// The cutoff for the leak that keeps a verdict from being level. Nobody can have dealt with a climb
// in a block that has yet to begin.
pub fn verdict_cutoff(
  dismissal: Moment?,
  views: [View],
  tolerance: Tolerance,
  whole: Record,
) -> Moment? {
  proved require are_views_of(views, whole.readings, whole.first_grid)
  proved require whole.first_grid.start == whole.grid.start
  claim result
    == if is_dated_ahead(dismissal, whole.readings, whole.first_grid) {
      none
    } else {
      leak_cutoff(dismissal, views, tolerance)
    }

  at = try dismissal
  newest = try views[0].floors.last()
  is_ahead = whole.first_grid.block_at(at) > whole.first_grid.block_at(newest.at)
  if is_ahead { none } else { leak_cutoff(at, views, tolerance) }
}

// A stretch that begins exactly at the cutoff isn't passed over.
pub fn passes_over(cutoff: Moment?, floors: [Reading]) -> Bool {
  proved require not floors.is_empty()
  claim result == not spares(cutoff, floors)

  cutoff is some(at) and floors[0].at < at
}

pub spec fn ends_in_steep_run(views: [View], tolerance: Tolerance) -> Bool {
  if views.size == 0 { return false }
  run = last_finished(views[0], 16)
  run.size == 16 and every i in 1..16 { slope_between(run[i - 1], run[i]) > tolerance }
}

pub spec fn is_dated_ahead(dismissal: Moment?, readings: [Reading], first_grid: Grid) -> Bool {
  dismissal is some(at) and every reading in readings {
    block_of(reading, first_grid) < block_of(Reading { at, value: 0 }, first_grid)
  }
}

// The floors begin at or after the cutoff, if there is one.
pub spec fn spares(cutoff: Moment?, floors: [Reading]) -> Bool {
  floors.size > 0 and if cutoff is some(at) { floors[0].at >= at }
}

// The cutoff `later` passes over all that `earlier` does.
pub spec fn is_no_earlier(later: Moment?, earlier: Moment?) -> Bool {
  if earlier is some(from) { later is some(at) and from <= at }
}
