// Projects when climbing floors will reach a limit.

must not panic

import ./record { Reading }
import ./slope { Slope, are_in_order, estimate, hours, median, median_slope, rise, rounding }

// A time here may already have passed, which means any moment now. One that would be beyond the
// calendar, or never, is `end_of_calendar`.
pub data Range { earliest: Moment, likely: Moment, latest: Moment }

pub type Projection =
  | reached  // The floor is already at the limit or over it.
  | expected(Range)

// The last Moment that there is, some 18,000 years from now.
pub const end_of_calendar: Moment = Moment.epoch() + (1 << 59) * 1us

// The lines come from `floors`, which have to climb, so that `rate` has a low bound above zero.
// `finished` has the finished floors that show the latest pace, and no time is before the last of
// them. That may be weeks old, so `current` is the latest word on where the floor is.
pub fn project(
  floors: [Reading],
  rate: Slope,
  finished: [Reading],
  current: Reading,
  limit: Int,
) -> Projection {
  proved require 1 <= floors.size <= 1024, not rate.high.is_nan()
  proved require not finished.is_empty(), are_in_order(finished)
  spec last = finished[finished.size - 1]
  proved require last.at <= current.at
  claim (result is :reached) == (last.value >= limit or current.value >= limit)
  claim if result is :expected(range) {
    last.at <= range.earliest <= range.likely <= range.latest
      and range.earliest <= crossing([current], rate.high, limit)
      and allows_for_last_eight(range, finished, limit)
  }

  claim if result is :expected(range) {
    range == Range { ..range_of(floors, rate, last.at, limit), earliest: range.earliest }
  }

  since = finished[finished.size - 1]
  if since.value >= limit or current.value >= limit { return :reached }
  var range = range_of(floors, rate, since.at, limit)

  // Wide blocks are slow to show a jump.
  range.earliest = min(range.earliest, crossing([current], rate.high, limit))

  // A little scatter keeps the recent bounds from ruling out the old pace, after a modest speed-up.
  run = finished.last_items(8)
  if run.size == 8 and every i in 1..8 { run[i - 1].value < run[i].value } {
    range.earliest = min(range.earliest, crossing([since], median_slope(run), limit))
  }

  :expected(range)
}

// The times that the floors give by themselves.
pub fn range_of(floors: [Reading], rate: Slope, since: Moment, limit: Int) -> Range {
  proved require 1 <= floors.size <= 1024
  claim since <= result.earliest <= result.likely <= result.latest

  // A line through all the floors resists a stray one, but lags if the leak has changed its pace.
  // So the range also covers the lines that start from the newest floor, at any recent pace.
  newest = floors[floors.size - 1]
  pace = widen_to_recent_pace(rate, floors)
  likely = crossing(floors, rate.median, limit)
  earliest = min(crossing(floors, rate.high, limit), crossing([newest], pace.high, limit))
  latest = max(crossing(floors, rate.low, limit), crossing([newest], pace.low, limit))

  // The floor was still under the limit at `since`, whatever a line says.
  middle = max(likely, since)
  Range { earliest: min(max(earliest, since), middle), likely: middle, latest: max(latest, middle) }
}

// A long past outvotes a change of pace. So wherever the newest floors rule out the whole record's
// slope, the bounds are widened to take in theirs.
fn widen_to_recent_pace(rate: Slope, floors: [Reading]) -> Slope {
  proved require floors.size <= 1024

  var pace = rate
  for count in [8, 16, 32, 64, 128, 256, 512] {
    if count >= floors.size { break }

    // Each run is another chance, so a looser bound would often widen the range for noise.
    recent = estimate(floors.last_items(count), :one_in_1000) else panic("eight floors are enough")
    if recent.low > rate.median * (1.0 + rounding) { pace.high = max(pace.high, recent.high) }
    if recent.high < rate.median * (1.0 - rounding) { pace.low = min(pace.low, recent.low) }
  }

  pace
}

// When a line of this slope reaches the limit, if half the floors are above it and half below.
pub fn crossing(floors: [Reading], per_hour: F64, limit: Int) -> Moment {
  proved require not floors.is_empty()
  claim if floors.size == 1 and floors[0].value < limit and not per_hour.is_nan() {
    result >= floors[0].at
  }

  if per_hour <= 0.0 { return end_of_calendar }

  origin = floors[0].at
  waits = floors.map(floor => hours(floor.at - origin) + rise(floor.value, limit) / per_hour)

  // A slow leak can really take millions of years, so a Moment's clamping is wanted here.
  origin + (median(waits.sorted()) * 3600e6).round().to_int_clamped() * 1us
}

// If the last eight floors each rise, the range begins by the time that their line meets the limit.
pub spec fn allows_for_last_eight(range: Range, floors: [Reading], limit: Int) -> Bool {
  if floors.size < 8 { return true }
  run = floors[floors.size - 8..]
  if every i in 1..8 { run[i - 1].value < run[i].value } {
    range.earliest <= crossing([run[7]], median_slope(run), limit)
  }
}
