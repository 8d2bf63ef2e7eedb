const start = Moment.epoch()

test "a sawtooth leaves only its troughs" {
  var detector = Detector.new(start, Settings { block: 3m })
  for minute, value in [10, 50, 90, 11, 60, 99, 12] { detector.add(start + minute * 1m, value) }
  expect detector.floors().map(floor => floor.value) == [10, 11, 12]
}

test "a long record has wider blocks, and no more of them" {
  var detector = Detector.new(start, Settings { block: 1m })
  for minute in 0..1000 { detector.add(start + minute * 1m, minute) }
  expect detector.block_width() == 16m and detector.floors().size == 63
}

test "a restart begins a new record, and keeps out stragglers from the old one" {
  var detector = Detector.new(start, Settings { block: 1m })
  for minute in 0..1000 { detector.add(start + minute * 1m, minute) }

  restarted = start + 1000m
  detector.restart(restarted)
  expect detector.floors().is_empty() and detector.block_width() == 1m
  expect detector.add(restarted - 1s, 0) fails BeforeStart { at: restarted - 1s, start: restarted }

  detector.add(restarted, 5)
  expect detector.floors() == [Reading { at: restarted, value: 5 }]
}
