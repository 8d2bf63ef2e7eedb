import system { FakeLog, FakeStdout }

test "only the leaking server climbs, and only until it's restarted" {
  var stdout = FakeStdout.new()
  code = with Console = edit stdout, Log = FakeLog.new() { main() }
  expect code == 0

  printed = stdout.out.utf8_lossy()
  verdicts = printed.lines().filter_map(line => (try line.cut(':').1).cut(',').0.trim())
  expect verdicts[..4] == ["undecided", "undecided", "level", "level"]
  expect verdicts[4..8] == verdicts[..4]
  expect verdicts[8..] == ["undecided", "climbing", "climbing", "level"]
  expect printed.count("at 1 GB in") == 2
}
