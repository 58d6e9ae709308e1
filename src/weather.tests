fn mean_celsius(weather: Weather, first_day: Size) -> Int {
  hours = List.filled_by(30 * 24, hour => weather.at((first_day * 24 + hour) * 60))
  hours.sum(air => air.temperature) / hours.size / degree
}

test "a made-up year has a bitter January and a mild July" {
  weather = Weather.made_up(each(0, 1, 2, -7, Int.max_value()))
  expect -36 <= mean_celsius(weather, 0) <= -20
  expect 8 <= mean_celsius(weather, 181) <= 16
}

test "the seed decides the weather" {
  expect Weather.made_up(5) == Weather.made_up(5)
  expect Weather.made_up(5) != Weather.made_up(6)
}

test "the weather holds for an hour, and repeats each year" {
  weather = Weather.made_up(1)
  expect weather.at(60) == weather.at(119)
  expect weather.at(60) != weather.at(120)
  expect weather.at(60) == weather.at(60 + 365 * calendar.minutes_per_day)
}
