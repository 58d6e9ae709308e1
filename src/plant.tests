import ./calendar { minutes_per_day, minutes_per_week }
import ./weather { Air, AirTemperature }

const shore = 2

fn steady(temperature: AirTemperature) -> Weather {
  Weather.steady(Air { temperature, wind_kph: 20 })
}

test "left as it starts, the plant gets through the worst of a made-up winter" {
  var plant = Plant.new(Weather.made_up(each(1, 2, 3)))
  for _ in 0..5 { plant.advance(minutes_per_week) }
  expect plant.loops.all(each => each.frozen_minutes == 0)
  expect plant.tank.refilled_ml == plant.loops.sum(each => each.meters.drawn)
}

test "colder weather and hotter water each burn more fuel" {
  var usual = Plant.new(steady(-20 * degree)), costly = copy usual
  if each(true, false) {
    costly.set_weather(steady(-40 * degree))
  } else {
    costly.set_boiler(15 * degree)
  }

  usual.advance(minutes_per_day)
  costly.advance(minutes_per_day)
  expect costly.tank.fuel_ml() > usual.tank.fuel_ml() * 5 / 4
}

test "a slow pump freezes its own loop, and no other" {
  var plant = Plant.new(steady(-40 * degree))
  plant.set_flow(shore, 20)
  plant.advance(minutes_per_day)
  expect plant.loops.map(each => each.is_frozen()) == [false, false, true]
}

test "without the boiler, every loop freezes in the end" {
  var plant = Plant.new(steady(-40 * degree))
  plant.set_boiler(none)
  plant.advance(minutes_per_day)
  expect plant.loops.all(each => each.is_frozen())
  expect plant.tank.fuel_ml() == 0
}
