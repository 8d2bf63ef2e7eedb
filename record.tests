fn reading(second: Int, value: Int) -> Reading {
  Reading { at: Moment.epoch() + second * 1s, value }
}

fn record_of(readings: [Reading]) -> Record {
  var record = Record.new(Grid { start: Moment.epoch(), width: 10s })
  for each_reading in readings { record.add(each_reading) }
  record
}

test "each block keeps its lowest reading, and a boundary belongs to the later block" {
  record = record_of([reading(0, 7), reading(4, 5), reading(9, 6), reading(10, 1), reading(19, 2)])
  expect record.floors == [reading(4, 5), reading(10, 1)]
}

test "a late reading goes to its own block" {
  record = record_of([reading(35, 9), reading(12, 8), reading(21, 7), reading(15, 3)])
  expect record.floors == [reading(15, 3), reading(21, 7), reading(35, 9)]
}

test "the earlier of two equal lows is kept, whichever comes first" {
  expect record_of([reading(2, 5), reading(7, 5)]).floors == [reading(2, 5)]
  expect record_of([reading(7, 5), reading(2, 5)]).floors == [reading(2, 5)]
}

test "a reading from before the start is refused, and changes nothing" {
  var record = record_of([reading(0, 5)])
  early = Reading { at: Moment.epoch() - 1us, value: 1 }
  expect record.add(early) fails BeforeStart { at: early.at, start: Moment.epoch() }
  expect record.floors == [reading(0, 5)]
}
