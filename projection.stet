// Projects when climbing floors will reach a limit.

must not panic

import ./leak { Stretch }
import ./record { Reading }
import ./slope { Slope, are_in_order, estimate, hours, median, median_slope, rise, rounding }
import ./view { View, current_floor }

// A time here may already have passed, which means any moment now. One that would be beyond the
// calendar, or never, is `end_of_calendar`.
pub data Range { earliest: Moment, likely: Moment, latest: Moment }

pub type Projection =
  | reached  // The floor is already at the limit or over it.
  | expected(Range)

// The last Moment that there is, some 18,000 years from now.
pub const end_of_calendar: Moment = Moment.epoch() + (1 << 59) * 1us

// Projects the whole record's finished floors, which have to climb. The newest of them may be weeks
// old, so `current` is the latest word on where the floor is.
pub fn of_record(floors: [Reading], rate: Slope, current: Reading, limit: Int) -> Projection {
  proved require 1 <= floors.size <= 1024, are_in_order(floors), not rate.high.is_nan()
  proved require floors[floors.size - 1].at <= current.at
  claim fits_record(result, floors, rate, current, limit)

  newest = floors[floors.size - 1]
  if newest.value >= limit or current.value >= limit { return :reached }
  warning = early_warning(current, rate, floors, limit)
  :expected(range_of(floors, rate, limit, warning, not_before: newest.at))
}

// Projects the current leak. Its stretch may be of wide blocks, so the narrowest view has the
// latest word on both the floor and its pace.
pub fn of_leak(stretch: Stretch, views: [View], limit: Int) -> Projection {
  proved require current_floor(views) is not none, are_in_order(views[0].floors)
  proved require not stretch.slope.high.is_nan()
  claim fits_leak(result, stretch.slope, views, limit)

  current = current_floor(views) else panic("a leak has a current floor")
  if current.value >= limit { return :reached }
  warning = early_warning(current, stretch.slope, views[0].finished_floors(), limit)
  :expected(range_of(stretch.floors, stretch.slope, limit, warning, not_before: current.at))
}

// The range begins by the time of the `warning`. The floor was still under the limit at
// `not_before`, so no time is earlier than that, whatever a line says.
fn range_of(
  floors: [Reading],
  rate: Slope,
  limit: Int,
  warning: Moment,
  not_before: Moment,
) -> Range {
  proved require 1 <= floors.size <= 1024
  claim not_before <= result.earliest <= result.likely <= result.latest
  claim result.earliest <= max(warning, not_before)

  // A line through all the floors resists a stray one, but lags if the leak has changed its pace.
  // So the range also covers the lines that start from the newest floor, at any recent pace.
  newest = floors[floors.size - 1]
  pace = widen_to_recent_pace(rate, floors)
  steepest = min(crossing(floors, rate.high, limit), crossing([newest], pace.high, limit))
  gentlest = max(crossing(floors, rate.low, limit), crossing([newest], pace.low, limit))
  likely = max(crossing(floors, rate.median, limit), not_before)
  Range {
    earliest: min(max(min(steepest, warning), not_before), likely),
    likely,
    latest: max(gentlest, likely),
  }
}

// The time that the latest floors warn of, when a change is too new for the other lines to show.
fn early_warning(current: Reading, rate: Slope, floors: [Reading], limit: Int) -> Moment {
  // Wide blocks are slow to show a jump.
  after_jump = crossing([current], rate.high, limit)

  // A little scatter keeps the recent bounds from ruling out the old pace, after a modest speed-up.
  run = floors.last_items(8)
  keeps_rising = run.size == 8 and every i in 1..8 { run[i - 1].value < run[i].value }
  if keeps_rising {
    min(after_jump, crossing([run[7]], median_slope(run), limit))
  } else {
    after_jump
  }
}

// A long past outvotes a change of pace. So wherever a last run of the floors rules out `rate`,
// which is the slope of them all, its bounds are widened to take in that run's.
fn widen_to_recent_pace(rate: Slope, floors: [Reading]) -> Slope {
  proved require floors.size <= 1024

  var pace = rate
  for count in [8, 16, 32, 64, 128, 256, 512] {
    if count >= floors.size { break }

    // Each run is another chance, so a looser bound would often widen the range for noise.
    recent = estimate(floors.last_items(count), :one_in_1000) else panic("eight floors are enough")
    if recent.low > rate.median * (1.0 + rounding) { pace.high = max(pace.high, recent.high) }
    if recent.high < rate.median * (1.0 - rounding) { pace.low = min(pace.low, recent.low) }
  }

  pace
}

// When a line of this slope reaches the limit, if half the floors are above it and half below.
fn crossing(floors: [Reading], per_hour: F64, limit: Int) -> Moment {
  proved require not floors.is_empty()
  claim if floors.size == 1 and floors[0].value < limit and not per_hour.is_nan() {
    result >= floors[0].at
  }

  if per_hour <= 0.0 { return end_of_calendar }

  origin = floors[0].at
  waits = floors.map(floor => hours(floor.at - origin) + rise(floor.value, limit) / per_hour)

  // A slow leak can really take millions of years, so a Moment's clamping is wanted here.
  origin + (median(waits.sorted()) * 3600e6).round().to_int_clamped() * 1us
}

// What's promised of the whole record's projection.
pub spec fn fits_record(
  found: Projection,
  floors: [Reading],
  rate: Slope,
  current: Reading,
  limit: Int,
) -> Bool {
  newest = floors.last() else return false
  (found is :reached) == (newest.value >= limit or current.value >= limit)
    and if found is :expected(range) {
      newest.at <= range.earliest <= range.likely <= range.latest
        and range.earliest <= crossing([current], rate.high, limit)
        and allows_for_last_eight(range, floors, limit)
        and ends_as_floors_say(range, floors, rate, limit)
    }
}

// What's promised of the current leak's projection.
pub spec fn fits_leak(found: Projection, rate: Slope, views: [View], limit: Int) -> Bool {
  current = current_floor(views) else return false
  (found is :reached) == (current.value >= limit)
    and if found is :expected(range) {
      current.at <= range.earliest <= range.likely <= range.latest
        and range.earliest <= crossing([current], rate.high, limit)
        and allows_for_last_eight(range, views[0].finished_floors(), limit)
    }
}

// The likely and latest times are those of the floors alone, so the views have no say in them.
spec fn ends_as_floors_say(range: Range, floors: [Reading], rate: Slope, limit: Int) -> Bool {
  if not (1 <= floors.size <= 1024) { return false }
  own = range_of(floors, rate, limit, end_of_calendar, floors[floors.size - 1].at)
  range.likely == own.likely and range.latest == own.latest
}

// If the last eight floors each rise, the range begins by the time that their line meets the limit.
spec fn allows_for_last_eight(range: Range, floors: [Reading], limit: Int) -> Bool {
  if floors.size < 8 { return true }
  run = floors[floors.size - 8..]
  if every i in 1..8 { run[i - 1].value < run[i].value } {
    range.earliest <= crossing([run[7]], median_slope(run), limit)
  }
}
