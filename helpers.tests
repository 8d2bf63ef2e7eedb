// Helpers that several files of tests share.

import random
import ./risingfloor {
  Detector, Leak, MaxBlocks, Projection, Range, Reading, Settings, Slope, Width,
}

// The first Moment that there is.
pub const dawn = Moment.epoch() - (1 << 59) * 1us

// It's off the minute, so that a test fails if blocks are counted from the epoch.
pub const start = Moment.epoch() + 7s

pub fn detector_with(block: Width, max_blocks: MaxBlocks = 64) -> Detector {
  Detector.new(start, Settings { block, tolerance_per_hour: 10.0, max_blocks })
}

pub fn at_hour(hour: Int) -> Moment { Moment.epoch() + hour * 1h }

// One floor for each hour since the epoch.
pub fn hourly(values: [Int]) -> List<Reading> {
  List.filled_by(values.size, hour => Reading { at: at_hour(hour), value: values[hour] })
}

pub fn range_of_hours(earliest: F64, likely: Int, latest: Int) -> Projection {
  :expected(Range {
    earliest: at_hour(0) + ((earliest * 60.0).to_int() else panic("it's a whole minute")) * 1m,
    likely: at_hour(likely),
    latest: at_hour(latest),
  })
}

// Small numbers are as likely as large ones, so that there are ties as well as huge values.
pub fn draw_size(edit rng: random.Rng, max_bits: Int) -> Int {
  rng.below(1 << rng.between(0, max_bits))
}

pub const hourly_settings = Settings { block: 1h, tolerance_per_hour: 10.0 }

// Takes a reading at each whole hour, up to and including the last.
pub fn watch(
  last_hour: Int,
  value: fn(Int) -> Int,
  settings: Settings = hourly_settings,
) -> Detector {
  var detector = Detector.new(at_hour(0), settings)
  for hour in 0..=last_hour { detector.add(at_hour(hour), value(hour)) }
  detector
}

// It's flat for 10,000 hours, and then climbs by 100 an hour.
pub fn late_leak(hour: Int) -> Int { 1000 + 100 * max(hour - 10_000, 0) }

pub fn straight_leak(width: Duration, blocks: Size, first_hour: Int, per_hour: F64) -> Leak {
  slope = Slope { low: per_hour, median: per_hour, high: per_hour }
  Leak { width, blocks, first_floor_at: at_hour(first_hour), slope }
}

pub fn stretch_of(detector: Detector) -> (Duration, Size, Moment)? {
  leak = try detector.current_leak()
  (leak.width, leak.blocks, leak.first_floor_at)
}

pub fn due_at(hour: Int) -> Projection {
  :expected(Range { earliest: at_hour(hour), likely: at_hour(hour), latest: at_hour(hour) })
}
