test "returns and lake water mix into the tank" {
  var tank = Tank.new(8 * degree)
  tank.exchange(1_000 * liter, Slug { ml: 800 * liter, heat: 4 * degree })
  expect units.celsius(tank.heat) == "7.42"  // (7000 * 8 + 800 * 4 + 200 * 1) / 8000
  expect (tank.sent_ml, tank.returned_ml) == (1_000 * liter, 800 * liter)
  expect tank.refilled_ml == 200 * liter
}

// Warming 8,000 liters by 10 degrees takes 334.88 MJ: 38 minutes, and 10.872 liters of oil.
test "the boiler burns at full power until it reaches its setpoint" {
  var tank = Tank.new(8 * degree)
  tank.set_boiler(18 * degree)
  for _ in 0..37 { tank.fire_boiler() }
  expect tank.heat < 18 * degree and tank.boiler_watts() == 149_999
  for _ in 0..2 { tank.fire_boiler() }
  expect tank.heat == 18 * degree and tank.boiler_watts() == 0
  expect tank.fuel_ml() == 10_872
}

test "a boiler that's off, or set below the tank's temperature, does nothing" {
  var tank = Tank.new(8 * degree)
  tank.set_boiler(if each(true, false) { none } else { 5 * degree })
  tank.fire_boiler()
  expect tank.heat == 8 * degree and tank.fuel_ml() == 0
}
