// Projects when climbing floors will reach a limit.

must not panic

import ./record { Reading }
import ./slope { Slope, hours, median, rise }

// A time here may already have passed, which means any moment now. One that would be beyond the
// calendar is `end_of_calendar`.
pub data Range { earliest: Moment, likely: Moment, latest: Moment }

pub type Projection =
  | reached  // The newest floor is already at the limit or over it.
  | expected(Range)

// The last Moment that there is, some 18,000 years from now.
pub const end_of_calendar: Moment = Moment.epoch() + (1 << 59) * 1us

// This is only meaningful for floors that climb, whose slope has a low bound above zero.
pub fn project(floors: [Reading], rate: Slope, limit: Int) -> Projection {
  proved require not floors.is_empty()
  claim (result is :reached) == (floors[floors.size - 1].value >= limit)
  claim if result is :expected(range) {
    floors[floors.size - 1].at <= range.earliest <= range.likely <= range.latest
  }

  newest = floors[floors.size - 1]
  if newest.value >= limit { return :reached }

  // A line through all the floors resists a stray one, but lags if the leak has changed its pace.
  // So the range also covers the lines that start from the newest floor.
  likely = crossing(floors, rate.median, limit)
  earliest = min(crossing(floors, rate.high, limit), crossing([newest], rate.high, limit))
  latest = max(crossing(floors, rate.low, limit), crossing([newest], rate.low, limit))

  // The floor was still under the limit at the newest reading of it, whatever a line says.
  middle = max(likely, newest.at)
  :expected(Range {
    earliest: min(max(earliest, newest.at), middle),
    likely: middle,
    latest: max(latest, middle),
  })
}

// When a line of this slope reaches the limit, if half the floors are above it and half below.
fn crossing(floors: [Reading], per_hour: F64, limit: Int) -> Moment {
  proved require not floors.is_empty()

  origin = floors[0].at
  waits = floors.map(floor => hours(floor.at - origin) + rise(floor.value, limit) / per_hour)

  // A slow leak can really take millions of years, so a Moment's clamping is wanted here.
  origin + (median(waits.sorted()) * 3600e6).round().to_int_clamped() * 1us
}
