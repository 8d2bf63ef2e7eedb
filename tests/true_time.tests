// Checks that a projected range holds the time at which a made-up floor really reaches the limit,
// whatever the floor did before it took up its present pace.

import random
import risingfloor { Detector, Projection, Reading, Settings, Significance, end_of_calendar }
import ../helpers { start }

// The floor is `value` at `minute`, and goes on in a straight line.
data Line { minute: Int, value: Int, per_minute: Int }

// Small rates are as likely as large ones, and some are zero or a fall.
fn draw_rate(edit rng: random.Rng) -> Int { rng.between(-1, 4) * (1 << rng.below(16)) }

// Its past has a few paces, with scatter and jumps. Its last eight finished floors, at least, are
// on the line, and all of its readings are unevenly spaced.
fn draw_history(edit rng: random.Rng) -> (Detector, Line) {
  var detector = Detector.new(start, Settings {
    block: 10m,
    tolerance_per_hour: 0.0,
    significance: Significance.all[rng.below(Significance.all.size)],
    max_blocks: rng.between(16, 100),
  })

  var minute = 0, value = 0
  for _ in 0..rng.below(4) {
    rate = draw_rate(edit rng)
    scatter = rng.below(1 << rng.below(20))
    for _ in 0..rng.below(100) {
      wait = rng.between(1, 20)
      minute += wait
      value += rate * wait
      detector.add(start + minute * 1m, value + rng.between(0, scatter))
    }

    value += 10 * draw_rate(edit rng)
  }

  began = start + minute * 1m
  per_minute = draw_rate(edit rng)
  wanted = 8 + rng.below(1 << rng.below(5)) / 2
  while detector.finished_floors().count(floor => floor.at > began)
      < min(wanted, detector.settings.max_blocks / 2) {
    wait = rng.between(1, 20)
    minute += wait
    value += per_minute * wait
    detector.add(start + minute * 1m, value)
  }

  (detector, Line { minute, value, per_minute })
}

test "once eight floors are in line, the range holds the time when that line meets the limit" (
  seed: Int,
) {
  var rng = random.new(seed), history = draw_history(edit rng)
  while history.0.trend().verdict != :climbing { history = draw_history(edit rng) }

  (detector, line) = history
  minutes = 1 + rng.below(1 << rng.below(20))
  if line.per_minute > 0 {
    due = start + (line.minute + minutes) * 1m
    expect detector.projection(line.value + line.per_minute * minutes) is some(:expected(range))
      and range.earliest - 1s <= due <= range.latest + 1s
  } else {
    newest = detector.finished_floors().last() else panic("a climb has floors")
    expect detector.projection(newest.value + minutes) is some(:expected(range))
      and range.latest == end_of_calendar
  }
}

// The floor climbs by `at_first` an hour for 40 hours, and then by 1,000 an hour.
fn watch_a_change(at_first: Int, scatter: Int, hours: Int, edit rng: random.Rng) -> Detector {
  var detector = Detector.new(start, Settings { block: 1h, tolerance_per_hour: 0.0 })
  for hour in 0..hours {
    floor = (hour - 40) * (if hour < 40 { at_first } else { 1000 })
    detector.add(start + hour * 1h, floor + rng.between(-scatter, scatter))
  }

  detector
}

test "the range nearly always holds the true time, after a large change in a scattered floor's pace" {
  at_first = each(0, 100, 5000)
  scatter = each(10, 100, 400)
  var rng = random.new(1), projected = 0, missed = 0
  for _ in 0..200 {
    detector = watch_a_change(at_first, scatter, rng.between(49, 64), edit rng)
    some(:expected(range)) = detector.projection(48_000) else continue
    projected += 1
    if not (range.earliest <= start + 88h <= range.latest) { missed += 1 }
  }

  expect projected >= 150 and missed <= 2
}

// A range that ran from now to the end of the calendar would pass the tests above.
test "a leak that keeps its pace keeps a narrow range" {
  var rng = random.new(1), narrow = 0
  for _ in 0..200 {
    detector = watch_a_change(1000, 1000, rng.between(49, 64), edit rng)
    some(:expected(range)) = detector.projection(48_000) else continue

    // Eight floors give a rougher pace than all of them do, and only the earliest time heeds it.
    run = detector.finished_floors().last_items(8)
    widest = if every i in 1..8 { run[i - 1].value < run[i].value } { 8h } else { 4h }
    if range.latest - range.earliest < widest and range.latest - range.likely < 4h { narrow += 1 }
  }

  expect narrow >= 196
}

test "when a leak's stretch ends in a line, its range holds the time when that meets the limit" (
  seed: Int,
) {
  var rng = random.new(seed), history = draw_history(edit rng)
  while not leak_ends_on_line(history.0, history.1) { history = draw_history(edit rng) }

  (detector, line) = history
  minutes = 1 + rng.below(1 << rng.below(20))
  due = start + (line.minute + minutes) * 1m
  expect detector.leak_projection(line.value + line.per_minute * minutes) is some(:expected(range))
    and range.earliest - 1s <= due <= range.latest + 1s
}

// Whether the line rises, and has the current floor and the last eight of the leak's stretch.
fn leak_ends_on_line(detector: Detector, line: Line) -> Bool {
  leak = detector.current_leak() else return false
  view = detector.views().first_where(view => view.width == leak.width) else panic("it has a view")
  floors =
    view.finished_floors().last_items(8) + detector.views()[0].finished_floors().last_items(1)
  line.per_minute > 0 and floors.all(floor => {
    floor.value == line.value + line.per_minute * ((floor.at - start) / 1m - line.minute)
  })
}

// A long climb whose last readings are off its line, too recently for a wide block to show it.
// Returns it with its current floor, which is its last reading but one.
fn draw_late_surprise(edit rng: random.Rng) -> (Detector, Reading) {
  var detector = Detector.new(start, Settings { block: 1h, tolerance_per_hour: 0.0 })
  hours = rng.between(20, 1000)
  pace = 1 + rng.below(1 << rng.below(16))
  scatter = rng.below(2) * rng.below(2 * pace)
  surprise_at = hours - 1 - rng.below(1 << rng.below(6))
  jump = 100 * draw_rate(edit rng)
  extra_pace = rng.below(2) * draw_rate(edit rng)
  readings = List.filled_by(hours, hour => {
    surprise = if hour < surprise_at { 0 } else { jump + extra_pace * (hour - surprise_at) }
    value = pace * hour + surprise + rng.between(0, scatter)
    Reading { at: start + hour * 1h + rng.below(60) * 1m, value }
  })

  for reading in readings { detector.add(reading.at, reading.value) }
  (detector, readings[hours - 2])
}

// The earliest time is no later than when a line from the floor meets the limit, but for rounding.
fn expect_in_time(found: Projection?, floor: Reading, per_hour: F64, limit: Int) {
  some(:expected(range)) = found else return
  expect floor.value < limit
  expect (range.earliest - 1us - floor.at).float_seconds()
    <= F64(limit - floor.value) / per_hour * 3600.0 * (1.0 + 1e-12)
}

test "no range leaves more time than the current floor has at the slope's high bound" (seed: Int) {
  var rng = random.new(seed)
  (detector, current) = draw_late_surprise(edit rng)
  for bits in 0..=40 by 8 {
    limit = current.value + rng.below(1 << bits)
    if detector.trend().slope is some(rate) {
      expect_in_time(detector.projection(limit), current, rate.high, limit)
    }

    if detector.current_leak() is some(leak) {
      expect_in_time(detector.leak_projection(limit), current, leak.slope.high, limit)
    }
  }
}

// The floors zigzag around the new pace, so that its bounds may not rule out the old one.
test "the earliest time isn't late after any speed-up, once eight floors rise at the new pace" (
  seed: Int,
) {
  var rng = random.new(seed)
  var detector = Detector.new(start, Settings { block: 1h, tolerance_per_hour: 0.0 })
  turn = rng.between(20, 55)
  pace = rng.between(2, 1 << 16)
  at_first = rng.between(1, pace)
  zigzag = rng.below(pace)
  for hour in 0..=turn + 8 {
    after = pace * (hour - turn) + hour % 2 * zigzag
    detector.add(start + hour * 1h, if hour < turn { at_first * (hour - turn) } else { after })
  }

  hours = 9 + rng.below(1 << rng.below(16))
  for found in [detector.projection(pace * hours), detector.leak_projection(pace * hours)] {
    expect found is some(:expected(range)) and range.earliest <= start + (turn + hours) * 1h + 1s
  }
}
