import system { FakeLog, FakeStdout }

// Returns what's printed of the first three servers, and of the one whose leak begins late.
fn run_demo() -> (Text, Text) {
  var stdout = FakeStdout.new()
  code = with Console = edit stdout, Log = FakeLog.new() { main() }
  expect code == 0

  printed = stdout.out.utf8_lossy()
  (early, late) = printed.cut_text("leaking 9 MB an hour from hour 720\n")
  (early, late else panic("the late leak wasn't shown"))
}

fn verdicts_in(printed: Str) -> List<Str> {
  printed.lines().filter_map(line => (try line.cut(':').1).cut(',').0.trim())
}

test "only the leaking server climbs, and only until it's restarted" {
  printed = run_demo().0
  verdicts = verdicts_in(printed)
  expect verdicts[..4] == ["undecided", "undecided", "level", "level"]
  expect verdicts[4..8] == verdicts[..4]
  expect verdicts[8..] == ["undecided", "climbing", "climbing", "level"]

  // Each time that it climbs, both the whole record and the current leak are projected.
  expect printed.count("leaking now") == 2 and printed.count("at 1 GB in") == 4
}

test "a late leak is never called climbing, but is reported within four hours" {
  printed = run_demo().1
  expect verdicts_in(printed) == ["level", "undecided", "undecided", "undecided"]
  expect printed.count("leaking now") == 3

  // The floor reaches 1 GB at about hour 797.
  expect printed.ends_with("leaking now, 8.88 to 9.16 MB an hour, at 1 GB in 28 to 30 hours\n")
}
