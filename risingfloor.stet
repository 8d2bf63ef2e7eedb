// Detects a leak beneath sawtooth readings, such as the memory use of a program that collects its
// garbage. It keeps the lowest reading in each block of time, and tests those for a steady climb.

pub module

must not panic

import ./record { Grid, Record }

pub type Width = record.Width
pub type Reading = record.Reading
pub type BeforeStart = record.BeforeStart

pub data Settings {
  // The width of a block at first. Make it longer than the longest time between two cleanups, so
  // that every block has a trough.
  block: Width,
}

pub type Detector { pub readonly settings: Settings, record: Record }

// Begins a record at `start`, which is where the first block begins.
pub fn Detector.new(start: Moment, settings: Settings) -> Detector {
  Detector { settings, record: Record.new(Grid { start, width: settings.block }) }
}

// Takes a reading, in any unit. Readings may be late or unevenly spaced, but one from before the
// record began is refused.
pub fn Detector.add(edit self, at: Moment, value: Int) fails BeforeStart {
  @record.add(Reading { at, value })
}

// The lowest reading of each block that has any, oldest first.
pub fn Detector.floors(self) -> [Reading] { @record.floors }
