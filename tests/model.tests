// Compares a detector's slopes, current leak and projected times with a slow model in exact
// fractions. The model follows README.md and NOTES.md, and shares no code with the package.

import big { Integer }
import random
import risingfloor { Detector, Reading, Settings, Significance, end_of_calendar }
import ../helpers { draw_size }

// `bottom` is above zero.
data Fraction { top: Integer, bottom: Integer }

fn Fraction.is_under(self, other: Fraction) -> Bool {
  @top.mul(other.bottom).compare(other.top.mul(@bottom)) < 0
}

fn median_of(take fractions: List<Fraction>) -> Fraction {
  fractions.sort_with((a, b) => a.is_under(b))
  upper = fractions[fractions.size / 2]
  if fractions.size % 2 == 1 { return upper }

  lower = fractions[fractions.size / 2 - 1]
  Fraction {
    top: lower.top.mul(upper.bottom).add(upper.top.mul(lower.bottom)),
    bottom: lower.bottom.mul(upper.bottom).mul_int(2),
  }
}

// The slope of one pair of floors. These are compared far too often to be Fractions.
data Step { change: i128, micros: Int }

fn Step.is_steeper(self, other: Step) -> Bool { @change * other.micros > other.change * @micros }

fn Step.rate(self) -> Fraction {
  Fraction { top: Integer.from_i128(@change), bottom: Integer.from_int(@micros) }
}

// Each is per microsecond.
data Rates { low: Fraction, median: Fraction, high: Fraction }

// Whether so many pairs agreeing, among all the pairs of `blocks` floors, is more than chance.
fn convinces(agreeing: Int, blocks: Int, significance: Significance) -> Bool {
  z = match significance {
    :one_in_40 => 1.960
    :one_in_100 => 2.327
    :one_in_1000 => 3.091
  }

  n = F64(blocks)
  lead = 2.0 * F64(agreeing) - n * (n - 1.0) / 2.0
  lead - 1.0 >= z * (n * (n - 1.0) * (2.0 * n + 5.0) / 18.0).sqrt()
}

fn steps_of(floors: [Reading]) -> List<Step> {
  var steps = List<Step>()
  for index, from in floors {
    for to in floors[index + 1..] {
      steps.push(Step { change: i128(to.value) - from.value, micros: (to.at - from.at).micros() })
    }
  }

  steps
}

// Finds each bound by trying every pair's slope in turn, until the test can't rule one out.
fn plain_rates(floors: [Reading], significance: Significance) -> Rates? {
  var steps = steps_of(floors)
  if not convinces(steps.size, floors.size, significance) { return none }

  steps.sort_with((a, b) => b.is_steeper(a))
  low = try steps.first_where(tried => {
    not convinces(steps.count(step => step.is_steeper(tried)), floors.size, significance)
  })

  high = try steps.last_where(tried => {
    not convinces(steps.count(step => tried.is_steeper(step)), floors.size, significance)
  })

  Rates { low: low.rate(), median: median_of(steps.map(step => step.rate())), high: high.rate() }
}

// When a line through the middle of the floors meets the limit, but no sooner than the last floor.
fn plain_time(floors: [Reading], rate: Fraction, limit: Int) -> Moment {
  if rate.top.sign() <= 0 { return end_of_calendar }

  height_at_epoch = median_of(floors.map(floor => Fraction {
    top: rate.bottom.mul_int(floor.value).sub(rate.top.mul_int(floor.at.micros())),
    bottom: rate.bottom,
  }))

  to_climb = height_at_epoch.bottom.mul_int(limit).sub(height_at_epoch.top)
  micros = to_climb.mul(rate.bottom).div_rounded(height_at_epoch.bottom.mul(rate.top), :half_even)
    else panic("the rate is above zero")

  // A Moment stops at the ends of the calendar.
  time = Moment.epoch() + (micros.to_int() else (micros.sign() * Int.max_value())) * 1us
  max(time, floors[floors.size - 1].at)
}

// The bounds of each last run of 8, 16, 32 and so on that rules out the median of all the
// floors.
fn changed_rates(floors: [Reading], median: Fraction) -> List<Fraction> {
  var changed = List<Fraction>(), count = 8
  while count < floors.size {
    recent = plain_rates(floors.last_items(count), :one_in_1000) else panic("eight are enough")
    if median.is_under(recent.low) or recent.high.is_under(median) {
      changed.extend([recent.low, recent.high])
    }

    count *= 2
  }

  changed
}

// When a line from the last of eight floors that each rise meets the limit, at their median slope.
fn plain_run_time(finished: [Reading], limit: Int) -> Moment {
  run = finished.last_items(8)
  steps = steps_of(run)
  if run.size < 8 or steps.any(step => step.change <= 0) { return end_of_calendar }
  plain_time(run.last_items(1), median_of(steps.map(step => step.rate())), limit)
}

// Returns the earliest, likely and latest times.
fn plain_times(
  floors: [Reading],
  rates: Rates,
  changed: [Fraction],
  current: Reading,
  finished: [Reading],
  limit: Int,
) -> [Moment; 3] {
  likely = plain_time(floors, rates.median, limit)
  newest = floors.last_items(1)
  var times: List<Moment> = [likely]
  for rate in [rates.low, rates.high] {
    for through in [floors, newest] { times.push(plain_time(through, rate, limit)) }
  }

  for rate in changed { times.push(plain_time(newest, rate, limit)) }

  times.sort()
  from_latest = min(plain_time([current], rates.high, limit), plain_run_time(finished, limit))
  [min(times[0], from_latest), likely, times[times.size - 1]]
}

// Its floors drift and scatter, with empty blocks between them, and now and then one is wild. Half
// the time, the drift changes partway.
fn draw_detector(edit rng: random.Rng) -> Detector {
  start = Moment.epoch() + rng.between(-1, 1) * draw_size(edit rng, 58) * 1us
  width = 1 + draw_size(edit rng, 42)
  var detector = Detector.new(start, Settings {
    block: width * 1us,
    tolerance_per_hour: 0.0,
    significance: Significance.all[rng.below(Significance.all.size)],
    max_blocks: rng.between(16, 32),
  })

  base = rng.between(-1, 1) * draw_size(edit rng, 62)
  unit = if rng.below(2) == 0 { 1 } else { 1 + draw_size(edit rng, 48) }
  drift = rng.between(-2, 5) * unit
  extra_drift = rng.below(2) * rng.between(-5, 10) * unit
  turn = rng.below(100)
  scatter = draw_size(edit rng, 8) * unit
  var block = 0
  for _ in 0..rng.below(48) {
    block += draw_size(edit rng, 4)
    value = match rng.below(80) {
      0 => Int.min_value()
      1 => Int.max_value()
      else => base + drift * block + extra_drift * max(block - turn, 0) + rng.between(0, scatter)
    }

    detector.add(start + (block * width + rng.below(width)) * 1us, value)
  }

  detector
}

fn per_hour(rate: Fraction) -> F64 {
  rate.top.mul_int(3_600_000_000).divide_to_float(rate.bottom) else panic("a rate fits in a float")
}

test "the slope and its bounds agree with exact fractions" (seed: Int) {
  var rng = random.new(seed)
  detector = draw_detector(edit rng)
  found = detector.trend().slope
  rates = plain_rates(detector.finished_floors(), detector.settings.significance) else {
    expect found is none
    return
  }

  slope = found else panic("there are enough floors for a slope")
  low = per_hour(rates.low)
  high = per_hour(rates.high)
  expect (slope.low - low).abs() <= 1e-14 * low.abs()
  expect (slope.high - high).abs() <= 1e-14 * high.abs()

  // The two middle slopes may nearly cancel, so the median's error goes by the bounds' size.
  expect (slope.median - per_hour(rates.median)).abs() <= 1e-14 * max(low.abs(), high.abs())
}

test "the projected times agree with exact fractions" (seed: Int) {
  var rng = random.new(seed), detector = draw_detector(edit rng)
  while detector.trend().verdict != :climbing { detector = draw_detector(edit rng) }

  floors = detector.finished_floors()
  newest = floors[floors.size - 1]
  rates = plain_rates(floors, detector.settings.significance) else panic("a climb has a slope")
  changed = changed_rates(floors, rates.median)
  current = current_floor(detector)
  expect detector.projection(newest.value) == :reached
  expect detector.projection(current.value) == :reached

  // The nearest limits give times that have passed, and the farthest are beyond the calendar.
  for bits in 0..=60 by 6 {
    limit = max(newest.value, current.value).checked_add(1 + rng.below(1 << bits)) else break
    some(:expected(range)) = detector.projection(limit) else panic("the limit is still ahead")
    found = [range.earliest, range.likely, range.latest]
    for index, time in plain_times(floors, rates, changed, current, floors, limit) {
      allowed = 1us + (time - floors[0].at) / 1_000_000_000_000
      expect time - allowed <= found[index] <= time + allowed
    }
  }
}

data PlainLeak { width: Duration, floors: List<Reading>, rates: Rates }

fn whole(number: Int) -> Fraction {
  Fraction { top: Integer.from_int(number), bottom: Integer.from_int(1) }
}

fn current_floor(detector: Detector) -> Reading {
  floors = detector.views()[0].floors
  floors[floors.size - 2]
}

// Takes the views as given, since tests/views.tests compares those with a model of their own.
fn plain_leak(detector: Detector, tolerance_per_hour: Int, dismissal: Moment?) -> PlainLeak? {
  tolerance = Step { change: tolerance_per_hour, micros: 3_600_000_000 }.rate()
  var leaks = List<PlainLeak>()
  for view in detector.views() {
    for count in [16, 24, 32] {
      if view.floors.size < count + 1 { continue }
      floors = view.floors.last_items(count + 1).first_items(count)
      is_dismissed = dismissal is some(at) and floors[0].at < at
      is_narrowest = view.width == detector.settings.block
      is_promised = is_narrowest and count == 16 and each_is_steep(floors, tolerance)
      if is_dismissed and not is_promised { continue }

      middle = median_of(floors.map(floor => whole(floor.value)))
      if not middle.is_under(whole(current_floor(detector).value)) { continue }

      halves = floors.chunks(count / 2).map(half => median_of(steps_of(half).map(s => s.rate())))
      if not halves.all(rate => tolerance.is_under(rate)) { continue }

      rates = plain_rates(floors, :one_in_1000) else panic("sixteen are enough")
      if tolerance.is_under(rates.low) {
        leaks.push(PlainLeak { width: view.width, floors, rates })
      }
    }
  }

  leaks.sort_by(leak => (leak.floors[0].at, leak.width))
  leaks.first_where(
    leak => not leaks.any(other => is_plainly_under(leak.rates.low, other.rates.low))
  )
}

// Whether each floor rises from the one before faster than the tolerance, as in rule 10.
fn each_is_steep(floors: [Reading], tolerance: Fraction) -> Bool {
  for index in 1..floors.size {
    if not tolerance.is_under(steps_of(floors[index - 1..index + 1])[0].rate()) { return false }
  }

  true
}

// Whether one rate is under another by more than a trillionth of it.
fn is_plainly_under(rate: Fraction, other: Fraction) -> Bool {
  rate.is_under(Fraction {
    top: other.top.mul_int(999_999_999_999),
    bottom: other.bottom.mul_int(1_000_000_000_000),
  })
}

// Its floors drift, by steps or smoothly, and scatter. The drift changes partway, there are gaps,
// and the last readings may dip. Returns it with its tolerance, which is near its drift or zero.
fn draw_service(edit rng: random.Rng) -> (Detector, Int) {
  start = Moment.epoch() + rng.between(-1, 1) * draw_size(edit rng, 58) * 1us
  width = 1 + draw_size(edit rng, 36)
  unit = 1 + draw_size(edit rng, 24)
  tolerance = rng.below(3) * unit * 3_600_000_000 / width * 7 / 10
  settings = Settings { block: width * 1us, tolerance_per_hour: F64(tolerance) }
  var detector = Detector.new(start, settings)

  base = rng.between(-1, 1) * draw_size(edit rng, 62)
  drift = rng.between(-1, 4) * unit
  extra_drift = rng.between(-3, 6) * unit
  scatter = draw_size(edit rng, 6) * unit
  stair = 1 + draw_size(edit rng, 3)
  last = rng.between(10, 150)
  turn = last - rng.below(40)
  dip = rng.below(2) * draw_size(edit rng, 8) * unit
  var block = 0
  while block < last {
    block += draw_size(edit rng, 2)
    value = drift * (block / stair * stair)
      + extra_drift * max(block - turn, 0)
      + rng.between(0, scatter)
      - (if block > last - 4 { dip } else { 0 })
    detector.add(start + (block * width + rng.below(width)) * 1us, base + value)
  }

  (detector, tolerance)
}

test "the current leak and its projection agree with exact fractions" (seed: Int) {
  var rng = random.new(seed)
  (detector, tolerance) = draw_service(edit rng)
  expect_leak(detector, plain_leak(detector, tolerance, none), edit rng)
}

test "the leak that remains after a dismissal agrees with exact fractions" (seed: Int) {
  var rng = random.new(seed), service = draw_service(edit rng)
  while service.0.current_leak() is none { service = draw_service(edit rng) }

  var detector = take service.0
  detector.dismiss_before(draw_dismissal(detector, edit rng))
  at = draw_dismissal(detector, edit rng)
  detector.dismiss_before(at)
  expect_leak(detector, plain_leak(detector, service.1, at), edit rng)
}

// It's within a microsecond of where a stretch begins, or now and then of any floor.
fn draw_dismissal(detector: Detector, edit rng: random.Rng) -> Moment {
  floors = detector.views()[rng.below(3)].floors
  from_end = [17, 25, 33, 1 + rng.below(33)][rng.below(4)]
  floors.last_items(from_end)[0].at + rng.between(-1, 1) * 1us
}

fn expect_leak(detector: Detector, modeled: PlainLeak?, edit rng: random.Rng) {
  expected = modeled else {
    expect detector.current_leak() is none and detector.leak_projection(0) is none
    return
  }

  PlainLeak { width, floors, rates } = expected
  leak = detector.current_leak() else panic("the leak was missed")
  expect (leak.width, leak.blocks, leak.first_floor_at) == (width, floors.size, floors[0].at)
  expect (leak.slope.low / per_hour(rates.low) - 1.0).abs() <= 1e-14
  expect (leak.slope.median / per_hour(rates.median) - 1.0).abs() <= 1e-14
  expect (leak.slope.high / per_hour(rates.high) - 1.0).abs() <= 1e-14
  expect detector.trend().verdict != :level

  current = current_floor(detector)
  narrowest = detector.views()[0].finished_floors()
  changed = changed_rates(floors, rates.median)
  expect detector.leak_projection(current.value) == :reached
  for bits in 0..=60 by 10 {
    limit = current.value + 1 + rng.below(1 << bits)
    some(:expected(range)) = detector.leak_projection(limit) else panic("the limit is still ahead")
    found = [range.earliest, range.likely, range.latest]
    for index, time in plain_times(floors, rates, changed, current, narrowest, limit) {
      allowed = 1us + (time - floors[0].at) / 1_000_000_000_000
      expect (found[index] - max(time, current.at)).abs() <= allowed
    }
  }
}
