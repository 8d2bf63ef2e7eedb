// Detects a leak beneath sawtooth readings, such as the memory use of a program that collects its
// garbage. It keeps the lowest reading in each block of time, and tests those for a steady climb.

pub module

must not panic

import ./record { Grid, Record }

pub type Width = record.Width
pub type MaxBlocks = record.MaxBlocks
pub type Reading = record.Reading
pub type BeforeStart = record.BeforeStart

pub data Settings {
  // The width of a block at first. Make it longer than the longest time between two cleanups, so
  // that every block has a trough.
  block: Width,

  // When the record needs more blocks than this, neighbors are joined and the width doubles.
  max_blocks: MaxBlocks = 64,
}

pub type Detector { pub readonly settings: Settings, record: Record }

// Begins a record at `start`, which is where the first block begins.
pub fn Detector.new(start: Moment, settings: Settings) -> Detector {
  grid = Grid { start, width: settings.block }
  Detector { settings, record: Record.new(grid, settings.max_blocks) }
}

// Takes a reading, in any unit. Readings may be late or unevenly spaced, but one from before the
// record began is refused.
pub fn Detector.add(edit self, at: Moment, value: Int) fails BeforeStart {
  @record.add(Reading { at, value })
}

// The lowest reading of each block that has any, oldest first.
pub fn Detector.floors(self) -> [Reading] { @record.floors }

// How wide each block is now.
pub fn Detector.block_width(self) -> Duration { @record.grid.width }
