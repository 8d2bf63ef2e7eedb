// Tries what's too long for a unit test: a year of readings in the most blocks that are allowed,
// and the false alarms that add up when a detector is asked again and again.

import random
import risingfloor { Detector, Settings }

const start = Moment.epoch()

fn main() {
  finds_a_slow_leak_in_a_year_of_readings()
  rarely_raises_a_false_alarm_in_a_whole_record()
}

fn finds_a_slow_leak_in_a_year_of_readings() {
  settings = Settings { block: 1m, tolerance_per_hour: 0.0, max_blocks: 1024 }
  var detector = Detector.new(start, settings), rng = random.new(1)

  // That's a reading each second until 1,024 blocks of 512 minutes are full.
  for second in 0..1024 * 512 * 60 {
    detector.add(start + second * 1s, second + second % 47 * 10_000_000 + rng.below(1_000_000))
  }

  if detector.floors().size != 1024 { panic("the record should be full") }
  if detector.block_width() != 512m { panic("the blocks should have doubled nine times") }

  due = start + 100_000_000s
  :expected(range) = (detector.projection(100_000_000) else panic("the leak was missed")) else {
    panic("the limit hasn't been reached")
  }

  if not (due - 120h < range.earliest <= due <= range.latest < due + 120h) {
    panic("the range should hold the true time, to within five days")
  }
}

fn rarely_raises_a_false_alarm_in_a_whole_record() {
  var rng = random.new(1), alarmed = 0
  for _ in 0..500 {
    if ever_climbs_by_chance(edit rng) { alarmed += 1 }
  }

  Console.print("{alarmed} of 500 healthy records were called climbing at some point")
  if alarmed > 30 { panic("README.md says about 1 in 20") }
}

// Asks for a verdict each time that a block is finished.
fn ever_climbs_by_chance(edit rng: random.Rng) -> Bool {
  var detector = Detector.new(start, Settings { block: 1m, tolerance_per_hour: 0.0 })
  for minute in 0..4096 {
    detector.add(start + minute * 1m, rng.below(1_000_000_000))
    is_new_block = minute * 1m % detector.block_width() == 0s
    if is_new_block and detector.trend().verdict == :climbing { return true }
  }

  false
}
