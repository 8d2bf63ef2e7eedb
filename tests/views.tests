import random
import risingfloor { Detector, Reading, Width, end_of_calendar }
import ../helpers { detector_with, start }

fn narrowest_values(detector: Detector) -> List<Int> {
  detector.views()[0].floors.map(floor => floor.value)
}

test "there are twelve views, each twice as wide as the one before" {
  expect detector_with(1m).views().map(view => view.width / 1m)
    == [1, 2, 4, 8, 16, 32, 64, 128, 256, 512, 1024, 2048]
}

test "a width that's too long for the calendar has no view" {
  (micros, count) =
    each((1 << 49, 12), ((1 << 49) + 1, 11), (1 << 59, 2), ((1 << 59) + 1, 1), (1 << 60, 1))

  var detector = detector_with(micros * 1us)
  detector.add(end_of_calendar, 5)
  expect detector.views().map(view => view.width.micros())
    == List.filled_by(count, doublings => micros << doublings)
  expect detector.views().all(view => view.floors == [Reading { at: end_of_calendar, value: 5 }])
}

test "each view keeps 33 floors, however many the whole record keeps" {
  var detector = detector_with(1m, each(16, 1024))
  for minute in 0..70_000 { detector.add(start + minute * 1m, minute) }
  expect detector.views().all(view => view.floors.size == 33)
  expect narrowest_values(detector) == List.filled_by(33, block => 69_967 + block)
}

test "a late reading displaces the oldest floor, unless it's older still" {
  var detector = detector_with(1m)
  for block in 1..=33 { detector.add(start + block * 2m, block) }

  detector.add(start + 3m, 100)
  expect narrowest_values(detector)[..2] == [100, 2]

  // The block at two minutes has been dropped, and doesn't come back with a wrong floor.
  before = narrowest_values(detector)
  detector.add(start + 2m, each(0, 500))
  expect narrowest_values(detector) == before
}

test "a refused reading reaches no view, and a restart empties them all" {
  var detector = detector_with(1m)
  expect detector.add(start - 1us, 1) fails _
  expect detector.views() == detector_with(1m).views()

  for minute in 0..100 { detector.add(start + minute * 1m, minute) }
  detector.restart(start + 90s)
  expect detector.views() == detector_with(1m).views()

  // Blocks are now counted from the restart.
  for second in [100, 140, 150] { detector.add(start + second * 1s, second) }
  expect narrowest_values(detector) == [100, 150]
}

// Looks at every reading.
fn plain_floors(readings: [Reading], width: Width) -> List<Reading> {
  blocks = readings.sorted_by(r => r.at).group_by(r => (r.at - start) / width).values()
  blocks.last_items(33).filter_map(block => block.min_by(r => r.value))
}

test "the views agree with a model that keeps every reading, in any order of arrival" (seed: Int) {
  var rng = random.new(seed), detector = detector_with(2s), readings = List<Reading>()
  span = 1 << rng.between(4, 20)
  for count in 1..=120 {
    next = Reading { at: start + rng.below(span) * 1s, value: rng.below(9) - 4 }
    detector.add(next.at, next.value)
    readings.push(next)
    if count % 40 != 0 { continue }
    for view in detector.views() { expect view.floors == plain_floors(readings, view.width) }
  }

  rng.shuffle(edit readings)
  var shuffled = detector_with(2s)
  for reading in readings { shuffled.add(reading.at, reading.value) }
  expect shuffled.views() == detector.views()
}
