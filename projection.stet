// Projects when climbing floors will reach a limit.

must not panic

import ./record { Reading }
import ./slope { Slope, estimate, hours, median, median_slope, rise, rounding }

// A time here may already have passed, which means any moment now. One that would be beyond the
// calendar, or never, is `end_of_calendar`.
pub data Range { earliest: Moment, likely: Moment, latest: Moment }

pub type Projection =
  | reached  // The floor is already at the limit or over it.
  | expected(Range)

// The last Moment that there is, some 18,000 years from now.
pub const end_of_calendar: Moment = Moment.epoch() + (1 << 59) * 1us

// The lines come from `floors`, which have to climb, so that `rate` has a low bound above zero.
// `finished` has the finished floors that show the latest pace, and no time is before the last of
// them. That may be weeks old, so `current` is the latest word on where the floor is.
pub fn project(
  floors: [Reading],
  rate: Slope,
  finished: [Reading],
  current: Reading,
  limit: Int,
) -> Projection {
  proved require 1 <= floors.size <= 1024, not finished.is_empty()
  spec last = finished[finished.size - 1]
  claim (result is :reached) == (last.value >= limit or current.value >= limit)
  claim if result is :expected(range) { last.at <= range.earliest <= range.likely <= range.latest }

  since = finished[finished.size - 1]
  if since.value >= limit or current.value >= limit { return :reached }

  // A line through all the floors resists a stray one, but lags if the leak has changed its pace.
  // So the range also covers the lines that start from the newest floor, at any recent pace.
  newest = floors[floors.size - 1]
  pace = widen_to_recent_pace(rate, floors)
  likely = crossing(floors, rate.median, limit)
  latest = max(crossing(floors, rate.low, limit), crossing([newest], pace.low, limit))
  var earliest = min(crossing(floors, rate.high, limit), crossing([newest], pace.high, limit))

  // Wide blocks are slow to show a jump.
  earliest = min(earliest, crossing([current], rate.high, limit))

  // A little scatter keeps the recent bounds from ruling out the old pace, after a modest speed-up.
  run = finished.last_items(8)
  if run.size == 8 and every i in 1..8 { run[i - 1].value < run[i].value } {
    earliest = min(earliest, crossing([since], median_slope(run), limit))
  }

  // The floor was still under the limit then, whatever a line says.
  middle = max(likely, since.at)
  :expected(Range {
    earliest: min(max(earliest, since.at), middle),
    likely: middle,
    latest: max(latest, middle),
  })
}

// A long past outvotes a change of pace. So wherever the newest floors rule out the whole record's
// slope, the bounds are widened to take in theirs.
fn widen_to_recent_pace(rate: Slope, floors: [Reading]) -> Slope {
  proved require floors.size <= 1024

  var pace = rate
  for count in [8, 16, 32, 64, 128, 256, 512] {
    if count >= floors.size { break }

    // Each stretch is another chance, so a looser bound would often widen the range for noise.
    recent = estimate(floors.last_items(count), :one_in_1000) else panic("eight floors are enough")
    if recent.low > rate.median * (1.0 + rounding) { pace.high = max(pace.high, recent.high) }
    if recent.high < rate.median * (1.0 - rounding) { pace.low = min(pace.low, recent.low) }
  }

  pace
}

// When a line of this slope reaches the limit, if half the floors are above it and half below.
pub fn crossing(floors: [Reading], per_hour: F64, limit: Int) -> Moment {
  proved require not floors.is_empty()

  if per_hour <= 0.0 { return end_of_calendar }

  origin = floors[0].at
  waits = floors.map(floor => hours(floor.at - origin) + rise(floor.value, limit) / per_hour)

  // A slow leak can really take millions of years, so a Moment's clamping is wanted here.
  origin + (median(waits.sorted()) * 3600e6).round().to_int_clamped() * 1us
}
