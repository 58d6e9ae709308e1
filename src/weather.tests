fn mean_celsius(weather: Weather, first_day: Size) -> Int {
  hours = List.filled_by(30 * 24, hour => weather.at((first_day * 24 + hour) * 60))
  hours.sum(air => air.temperature) / hours.size / degree
}

test "a made-up year has a bitter January and a mild July" {
  weather = Weather.made_up(each(0, 1, 2, -7, Int.max_value()))
  expect -36 <= mean_celsius(weather, 0) <= -20
  expect 8 <= mean_celsius(weather, 181) <= 16
}

test "the seed decides the weather" {
  expect Weather.made_up(5) == Weather.made_up(5)
  expect Weather.made_up(5) != Weather.made_up(6)
}

test "the weather holds for an hour, and repeats each year" {
  weather = Weather.made_up(1)
  expect weather.at(60) == weather.at(119)
  expect weather.at(60) != weather.at(120)
  expect weather.at(60) == weather.at(60 + 365 * calendar.minutes_per_day)
}

// Instructors plan exercises around a seed's weather. These checksums are as recorded.
test "a seed's first 363 days never change" {
  (seed, recorded) =
    each((1, 243_249_462), (2, 202_744_550), (-7, 972_834_888), (Int.max_value(), 533_887_446))
  weather = Weather.made_up(seed)
  var checksum = 0
  for hour in 0..363 * 24 {
    air = weather.at(hour * 60)
    checksum = (checksum * 1_009 + air.temperature + air.wind_kph).floor_mod(1_000_000_007)
  }

  expect checksum == recorded
}

test "the weather drifts into the new year" {
  weather = Weather.made_up(2)
  expect weather.at(522_660) == Air { temperature: -184 * degree / 10, wind_kph: 12 }
  expect -193 * degree / 10 <= weather.at(525_540).temperature <= -153 * degree / 10
  expect 4 <= weather.at(525_540).wind_kph <= 14
  expect weather.at(each(0, 525_600)) == Air { temperature: -173 * degree / 10, wind_kph: 9 }
}

fn expect_gradual(earlier: Air, later: Air) {
  expect (later.temperature - earlier.temperature).abs() <= 2 * degree
  expect (later.wind_kph - earlier.wind_kph).abs() <= 5
}

test "made-up weather changes by at most 2 °C and 5 kph an hour, even into the next year" (
  seed: Int,
) {
  weather = Weather.made_up(seed)
  for hour in 0..=365 * 24 {
    expect_gradual(weather.at(hour * 60), weather.at((hour + 1) * 60))
  }
}

// Few seeds have a front that goes all the way from 0 to 1, so this tries the start, middle and end
// of one.
test "even the steepest front is gradual, at any hour of the year" {
  step = each(0, hours_per_front / 2, hours_per_front - 1)
  (low, high) = (F64(step) / F64(hours_per_front), F64(step + 1) / F64(hours_per_front))
  for hour in 0..365 * 24 {
    next = (hour + 1) % (365 * 24)
    expect_gradual(made_up_air(hour, low, low), made_up_air(next, high, high))
    expect_gradual(made_up_air(hour, high, high), made_up_air(next, low, low))
  }
}
