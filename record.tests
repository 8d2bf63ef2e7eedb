import random
import ./helpers { dawn }

fn reading(second: Int, value: Int) -> Reading {
  Reading { at: Moment.epoch() + second * 1s, value }
}

fn record_of(readings: [Reading]) -> Record {
  var record = Record.new(Grid { start: Moment.epoch(), width: 10s }, 16)
  for each_reading in readings { record.add(each_reading) }
  record
}

test "each block keeps its lowest reading, and a boundary belongs to the later block" {
  record = record_of([reading(0, 7), reading(4, 5), reading(9, 6), reading(10, 1), reading(19, 2)])
  expect record.floors == [reading(4, 5), reading(10, 1)]
}

test "a late reading goes to its own block" {
  record = record_of([reading(35, 9), reading(12, 8), reading(21, 7), reading(15, 3)])
  expect record.floors == [reading(15, 3), reading(21, 7), reading(35, 9)]
}

test "the earlier of two equal lows is kept, whichever comes first" {
  expect record_of([reading(2, 5), reading(7, 5)]).floors == [reading(2, 5)]
  expect record_of([reading(7, 5), reading(2, 5)]).floors == [reading(2, 5)]
}

test "a reading from before the start is refused, and changes nothing" {
  var record = record_of([reading(0, 5)])
  early = Reading { at: Moment.epoch() - 1us, value: 1 }
  expect record.add(early) fails BeforeStart { at: early.at, start: Moment.epoch() }
  expect record.floors == [reading(0, 5)]
}

test "neighbors are joined only when one block too many begins" {
  var record = record_of(List.filled_by(16, block => reading(10 * block, 100 - block)))
  expect record.grid.width == 10s and record.floors.size == 16

  record.add(reading(160, 7))
  expect record.grid.width == 20s
  expect record.floors.map(floor => floor.value) == [99, 97, 95, 93, 91, 89, 87, 85, 7]
}

test "a stray reading from far in the future costs one block, and not the history" {
  record = record_of([reading(0, 1), reading(10, 2), reading(90_000_000_000, 3), reading(20, 4)])
  expect record.grid.width == 10s
  expect record.floors.map(floor => floor.value) == [1, 2, 4, 3]
}

test "readings may span the whole calendar, from the narrowest block" {
  var record = Record.new(Grid { start: dawn, width: 1us }, 16)
  for step in 0..=16 {
    record.add(Reading { at: dawn + step * (1 << 56) * 1us, value: step })
  }

  expect record.floors.map(floor => floor.value) == [0, 2, 4, 6, 8, 10, 12, 14, 16]
}

// Looks at every reading, at each width in turn, until the blocks fit.
fn plain_floors(readings: [Reading]) -> List<Reading> {
  var seconds = 10
  loop {
    blocks = readings.sorted_by(r => r.at).group_by(r => r.at.seconds() / seconds).values()
    if blocks.size <= 16 {
      return blocks.filter_map(block => block.min_by(r => r.value))
    }

    seconds *= 2
  }
}

test "the floors agree with a model that keeps every reading" (seed: Int, span: u16) {
  var rng = random.new(seed), record = record_of([]), readings = List<Reading>()
  for _ in 0..60 {
    next = reading(rng.below(Int(span) + 200), rng.below(9) - 4)
    record.add(next)
    readings.push(next)
    expect record.floors == plain_floors(readings)
  }
}

expect "{BeforeStart { at: Moment.epoch(), start: Moment.epoch() + 1h }}"
  == "the reading at 1970-01-01T00:00:00.000Z is from before the record began, at 1970-01-01T01:00:00.000Z"
