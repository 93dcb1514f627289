test "an estimate is in proportion to the words, and rounds up to a second" {
  rate = Pace(500, 10m).rate()
  expect rate.time_for(500) == 10m and rate.time_for(1500) == 30m
  expect rate.time_for(1) == 2s
}

test "a measurement counts by its length" {
  var pace = Pace(500, 10m)
  pace.record(1500, 10m)
  expect pace.rate().time_for(1000) == 10m
}

test "only the last ten measurements count" {
  var pace = Pace(500, 10m)
  for _ in 0..9 { pace.record(500, 5m) }
  expect pace.rate().time_for(500) == 330s
  pace.record(500, 5m)
  expect pace.rate().time_for(500) == 5m
}

test "a measurement that's on time is kept if it leaves the pace as it was, but not if it's slower" {
  var pace = Pace(500, 10m)
  pace.record(500, 10m + 1us, on_time: true)
  expect pace == Pace(500, 10m)
  pace.record(500, 10m, on_time: true)
  expect pace.samples.size == 2
}

test "no task is estimated to take no time, even if the clock ran backward" {
  var pace = Pace(500, 10m)
  for _ in 0..10 { pace.record(100_000, -1h) }
  expect pace.rate().time_for(1) == 1s
}

test "a task that was left open for months doesn't make an estimate too short" {
  pace = Pace(99_998, 11_528_846.572232s)
  expect pace.rate().time_for(99_998) == 11_528_847s
  expect Pace(100_000, 365 * 24h).rate().time_for(100_000) == 365 * 24h
}
