// Watches four made-up servers. One is healthy, one gets busier so that its peaks grow, one leaks
// until it's restarted with a fix, and one begins to leak after a healthy month.

import random
import risingfloor { Detector, Projection, Settings, Slope }

const megabyte = 1_000_000
const limit = 1000 * megabyte

// Each rate is in bytes per minute.
data Server {
  name: Text,
  leak: Int = 0,
  leaks_from_minute: Int = 0,
  extra_garbage: Int = 0,
  fixed_at_minute: Int? = none,
  report_hours: [Int; 4] = [1, 6, 24, 48],
}

fn main() {
  watch(Server { name: "healthy" })
  watch(Server { name: "ever busier", extra_garbage: 20_000 })
  watch(Server { name: "leaking 6 MB an hour", leak: 100_000, fixed_at_minute: 24 * 60 + 30 })
  watch(Server {
    name: "leaking 9 MB an hour from hour 720",
    leak: 150_000,
    leaks_from_minute: 720 * 60,
    report_hours: [720, 724, 744, 768],
  })
}

fn watch(server: Server) {
  start = Moment.from_seconds(1_798_761_600)  // This is the start of 2027.
  var detector = Detector.new(start, Settings { block: 15m, tolerance_per_hour: 500_000.0 })
  var rng = random.new(2), leak = server.leak, leaked = 0, garbage = 0

  Console.print(server.name)
  for minute in 0..=server.report_hours[3] * 60 {
    now = start + minute * 1m
    if server.fixed_at_minute == minute {
      Console.print("  restarted with a fix")
      detector.restart(now)
      leak = 0
      leaked = 0
    }

    if minute >= server.leaks_from_minute { leaked += leak }
    garbage = if minute % 7 == 0 {
      0
    } else {
      garbage + 20 * megabyte + minute * server.extra_garbage
    }

    detector.add(now, 300 * megabyte + rng.below(20 * megabyte) + leaked + garbage)

    if server.report_hours.any(hour => hour * 60 == minute) {
      Console.print("  hour {minute / 60}: {describe(detector, now)}")
      if describe_leak(detector, now) is some(text) { Console.print("    {text}") }
    }
  }
}

fn describe(detector: Detector, now: Moment) -> Text {
  trend = detector.trend()
  slope = trend.slope else return "{trend.verdict}, with only {trend.blocks} blocks"
  summary = "{trend.verdict}, {describe_slope(slope)}"
  "{summary}, {describe_time_left(detector.projection(limit) else return summary, now)}"
}

fn describe_leak(detector: Detector, now: Moment) -> Text? {
  leak = try detector.current_leak()
  time_left = describe_time_left(try detector.leak_projection(limit), now)
  "leaking now, {describe_slope(leak.slope)}, {time_left}"
}

fn describe_slope(slope: Slope) -> Text {
  "{in_megabytes(slope.low)} to {in_megabytes(slope.high)} MB an hour"
}

fn describe_time_left(projection: Projection, now: Moment) -> Text {
  match projection {
    :reached => "already at 1 GB"
    :expected(range) => {
      "at 1 GB in {(range.earliest - now) / 1h} to {(range.latest - now) / 1h} hours"
    }
  }
}

fn in_megabytes(bytes: F64) -> Text { (bytes / F64(megabyte)).to_fixed(2) }
