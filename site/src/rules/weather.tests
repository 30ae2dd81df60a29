test "ice grows faster in a colder hour" {
  weather = Weather([10, 30])
  expect weather.growth(0, hour) == 24_000
  expect weather.growth(hour, 2 * hour) == 72_000
  expect weather.growth(30, 90) == 48_000
}

test "each hour is as cold as its forecast, and it's mild after the last" {
  weather = Weather([10, 30])
  expect [0, 59, 60, 119, 120, 9000].map(time => weather.cold_at(time)) == [10, 10, 30, 30, 8, 8]
}

test "a channel is within a limit until the last minute before it would pass it" {
  weather = Weather([10, 30])
  expect [0, 47_999, 48_000].map(limit => weather.last_minute_within(limit, 30)) == [30, 89, 90]
}
