import random
import ./helpers { dawn, detector_with, start }

// Takes a reading each minute of a program that cleans up every seventh minute. `floor` gives what
// is in use at a minute, and `garbage` how fast the rest is piling up then.
fn sawtooth(minutes: Int, floor: fn(Int) -> Int, garbage: fn(Int) -> Int) -> Detector {
  var detector = detector_with(10m)
  for minute in 0..minutes {
    detector.add(start + minute * 1m, floor(minute) + minute % 7 * garbage(minute))
  }

  detector
}

test "a sawtooth leaves only its troughs" {
  var detector = detector_with(3m)
  for minute, value in [10, 50, 90, 11, 60, 99, 12] { detector.add(start + minute * 1m, value) }
  expect detector.floors().map(floor => floor.value) == [10, 11, 12]
}

test "a long record has wider blocks, and no more of them" {
  var detector = detector_with(1m)
  for minute in 0..1000 { detector.add(start + minute * 1m, minute) }
  expect detector.block_width() == 16m and detector.floors().size == 63
}

test "a restart begins a new record, and keeps out stragglers from the old one" {
  var detector = detector_with(1m)
  for minute in 0..1000 { detector.add(start + minute * 1m, minute) }

  restarted = start + 1000m
  detector.restart(restarted)
  expect detector.floors().is_empty() and detector.block_width() == 1m
  expect detector.add(restarted - 1s, 0) fails BeforeStart { at: restarted - 1s, start: restarted }

  detector.add(restarted, 5)
  expect detector.floors() == [Reading { at: restarted, value: 5 }]
}

test "a slow leak is found under peaks that dwarf it" {
  trend = sawtooth(3000, minute => 1000 + minute, _ => 1_000_000).trend()
  expect trend.verdict == :climbing and trend.blocks == 37
  expect trend.pairs == Pairs { rising: 666, falling: 0, tied: 0 }
  expect trend.slope is some(rate) and rate.median.is_near(60.0, 1e-9)
}

test "a leak is found under peaks that shrink" {
  expect sawtooth(500, minute => minute, minute => 5000 - 10 * minute).trend().verdict == :climbing
}

test "ever taller peaks over a flat floor are level" {
  expect sawtooth(each(81, 500, 3000), _ => 1000, minute => 100 * minute).trend().verdict == :level
}

test "one early high floor doesn't make a later leak level, and the leak is found in the end" {
  var detector = detector_with(1h)
  detector.add(start, 900)
  for hour in 1..=63 {
    detector.add(start + hour * 1h, 100 + 60 * max(hour - 50, 0))
  }

  expect detector.finished_floors().last()?.value == 820
  expect detector.trend().verdict == :undecided

  for hour in 64..128 {
    detector.add(start + hour * 1h, 100 + 60 * (hour - 50))
    expect detector.trend().verdict != :level
  }

  expect detector.trend().verdict == :climbing
}

test "the newest block isn't judged until a later one begins" {
  var detector = sawtooth(80, minute => minute, _ => 100)
  expect detector.trend().blocks == 7 and detector.trend().verdict == :undecided
  detector.add(start + 80m, 0)
  expect detector.trend().blocks == 8 and detector.trend().verdict == :climbing
}

test "a restart forgets a climb" {
  var detector = sawtooth(500, minute => minute, _ => 100)
  detector.restart(start + 500m)
  expect detector.trend() == detector_with(10m).trend()
  expect detector.trend().verdict == :undecided
}

test "the height of the peaks makes no difference to a scattered floor" (seed: Int) {
  var rng = random.new(seed)
  floors = List.filled_by(100, _ => rng.below(100))
  low_peaks = sawtooth(700, minute => floors[minute / 7], _ => 100)
  high_peaks = sawtooth(700, minute => floors[minute / 7], minute => 100 + minute * rng.below(1000))
  expect low_peaks.trend() == high_peaks.trend()
}

test "a steady leak is projected to the minute" {
  detector = sawtooth(3000, minute => 1000 + minute, _ => 1_000_000)
  due = start + 9000m
  expect detector.projection(10_000) == :expected(Range { earliest: due, likely: due, latest: due })
  expect detector.projection(2000) == :reached
}

test "nothing is projected for a level floor, or for a climb that's too short to trust" {
  expect sawtooth(3000, _ => 1000, minute => minute).projection(each(0, 2000)) is none
  expect sawtooth(80, minute => minute, _ => 100).projection(each(0, 2000)) is none
}

test "the range holds the true time, for a leak whose floor scatters" {
  var rng = random.new(7), held = 0
  for _ in 0..200 {
    detector = sawtooth(400, minute => 100 * minute + rng.between(-5000, 5000), _ => 1_000_000)
    :expected(range) = (detector.projection(100_000) else continue) else continue
    if range.earliest <= start + 1000m <= range.latest { held += 1 }
  }

  expect held >= 196
}

test "a leak that begins after a healthy period isn't projected too late" {
  var detector = detector_with(1h)
  for hour in 0..50 { detector.add(start + hour * 1h, 5000 + hour * 37 % 11) }
  for hour in 50..64 { detector.add(start + hour * 1h, 1000 * (hour - 44)) }

  expect detector.projection(43_000) is some(:expected(range))
    and range.earliest <= start + 87h <= range.latest
}

test "any times and values give a finite slope, in any order" (readings: List<Reading>) {
  settings = Settings { block: 1us, tolerance_per_hour: 0.0, max_blocks: 16 }
  var forward = Detector.new(dawn, settings), backward = Detector.new(dawn, settings)

  // These ensure that there are enough blocks, and that the extremes are among them.
  var all = List.filled_by(16, step => Reading { at: dawn + step * (1 << 56) * 1us, value: step })
  all.push(Reading { at: dawn, value: Int.min_value() })
  all.push(Reading { at: end_of_calendar, value: Int.max_value() })
  all.extend(readings)
  for reading in all { forward.add(reading.at, reading.value) }
  for reading in reverse all { backward.add(reading.at, reading.value) }

  expect forward.floors() == backward.floors()
  expect forward.trend().slope is some(rate) and rate.low.is_finite() and rate.high.is_finite()
}
