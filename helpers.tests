// Helpers that several files of tests share.

import random
import ./risingfloor { Detector, MaxBlocks, Projection, Range, Reading, Settings, Width }

// The first Moment that there is.
pub const dawn = Moment.epoch() - (1 << 59) * 1us

// It's off the minute, so that a test fails if blocks are counted from the epoch.
pub const start = Moment.epoch() + 7s

pub fn detector_with(block: Width, max_blocks: MaxBlocks = 64) -> Detector {
  Detector.new(start, Settings { block, tolerance_per_hour: 10.0, max_blocks })
}

pub fn at_hour(hour: Int) -> Moment { Moment.epoch() + hour * 1h }

// One floor for each hour since the epoch.
pub fn hourly(values: [Int]) -> List<Reading> {
  List.filled_by(values.size, hour => Reading { at: at_hour(hour), value: values[hour] })
}

pub fn range_of_hours(earliest: F64, likely: Int, latest: Int) -> Projection {
  :expected(Range {
    earliest: at_hour(0) + ((earliest * 60.0).to_int() else panic("it's a whole minute")) * 1m,
    likely: at_hour(likely),
    latest: at_hour(latest),
  })
}

// Small numbers are as likely as large ones, so that there are ties as well as huge values.
pub fn draw_size(edit rng: random.Rng, max_bits: Int) -> Int {
  rng.below(1 << rng.between(0, max_bits))
}
