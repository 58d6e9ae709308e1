import ./calendar { minutes_per_day, minutes_per_week }
import ./fixtures { bitter_weather, shore, steady }

test "left as it starts, the plant gets through the worst of a made-up winter" {
  var plant = Plant.new(Weather.made_up(each(1, 2, 3)))
  for _ in 0..5 { plant.advance(minutes_per_week) }
  expect plant.loops.all(each => each.frozen_minutes == 0)
  expect plant.tank.refilled_ml == plant.loops.sum(each => each.meters.drawn)
}

test "colder weather and hotter water each burn more fuel" {
  var usual = Plant.new(steady(-20 * degree, 20)), costly = copy usual
  if each(true, false) {
    costly.set_weather(steady(-40 * degree, 20))
  } else {
    costly.set_boiler(15 * degree)
  }

  usual.advance(minutes_per_day)
  costly.advance(minutes_per_day)
  expect costly.tank.fuel_ml() > usual.tank.fuel_ml() * 5 / 4
}

test "a slow pump freezes its own loop, and no other" {
  var plant = Plant.new(steady(-40 * degree, 20))
  plant.set_flow(shore, 20)
  plant.advance(minutes_per_day)
  expect plant.loops.map(each => each.is_frozen()) == [false, false, true]
}

test "without the boiler, every loop freezes in the end" {
  var plant = Plant.new(steady(-40 * degree, 20))
  plant.set_boiler(none)
  plant.advance(minutes_per_day)
  expect plant.loops.all(each => each.is_frozen())
  expect plant.tank.fuel_ml() == 0
}

fn warmed_up(weather: Weather) -> Plant {
  var plant = Plant.new(weather)
  plant.advance(600)
  plant
}

fn Plant.minutes_left(self, index: Size) -> Int {
  (freezing.first_ice(@loops[index].stretches, @weather, @now) else panic("it's winter")).minutes
}

test "a stop is accepted up to the last minute without ice, and the pump restarts on time" {
  index = each(0..3)
  var plant = warmed_up(Weather.made_up(1))
  before = copy plant
  left = plant.minutes_left(index)
  expect plant.stop_pump(index, left) fails :would_freeze(_, _, _)
  expect plant == before

  plant.stop_pump(index, left - 1)
  plant.advance(left - 1)
  expect not plant.loops[index].is_frozen() and plant.loops[index].pump is :running
  expect plant.loops[index].meters == before.loops[index].meters
  plant.advance(1)
  expect plant.loops[index].last_return.ml > 0
}

test "a stop can't be stretched by repeating it" {
  var plant = warmed_up(steady(-40 * degree, 20))
  left = plant.minutes_left(shore)
  plant.stop_pump(shore, left - 1)
  plant.advance(left - 10)
  expect plant.stop_pump(shore, 10) fails :would_freeze("shore", _, 10)
  plant.stop_pump(shore, 9)
}

test "a frozen loop can't be stopped" {
  var plant = warmed_up(steady(-40 * degree, 20))
  plant.set_flow(shore, 10)
  plant.advance(minutes_per_day)
  expect plant.stop_pump(shore, 1) fails :would_freeze("shore", _, 0)
}

test "nothing that a stop relies on can be taken away before its restart" {
  var plant = warmed_up(steady(-40 * degree, 20))
  expect plant.stop_pump(shore, minutes_per_week) fails :would_freeze(_, _, _)
  plant.set_cables(shore, none, :on)
  plant.stop_pump(shore, minutes_per_week)

  before = copy plant
  storm = steady(-60 * degree, 100)
  dock = plant.loops[shore].find_stretch("dock")
  expect plant.set_cables(shore, dock, :off) fails :would_freeze("shore", "dock", _)
  expect plant.set_weather(storm) fails :would_freeze("shore", _, _)
  expect plant == before

  plant.start_pump(shore)
  plant.set_cables(shore, none, :off)
  plant.set_weather(storm)
}

test "a stop can rely on a timed cable only until it goes off" {
  var plant = warmed_up(steady(-40 * degree, 20))
  unheated = plant.minutes_left(shore)
  plant.set_cables(shore, none, :timed(100))
  left = plant.minutes_left(shore)
  expect left > unheated + 100
  expect plant.stop_pump(shore, left) fails :would_freeze("shore", _, _)
  plant.stop_pump(shore, left - 1)

  before = copy plant
  expect plant.set_cables(shore, none, :timed(99)) fails :would_freeze("shore", _, _)
  expect plant.set_weather(steady(-41 * degree, 20)) fails :would_freeze("shore", _, _)
  expect plant == before

  plant.advance(left - 1)
  expect plant.loops[shore].stretches.all(stretch => stretch.cable is :off)
  expect plant.loops[shore].frozen_minutes == 0 and not plant.loops[shore].is_frozen()
}

// This works each loop out in floats, from the textbook's formula for a pipe in steady flow.
test "the boiler's output matches the heat that the village loses" {
  var plant = Plant.new(bitter_weather())
  plant.advance(5 * 60)

  var watts = 0.0
  for layout in village.layouts {
    var celsius = 8.0, kg_per_second = 2.0
    for pipe in layout.pipes {
      outside = if pipe.laying is :buried { -12.0 } else { -40.0 }
      watts_per_degree = F64(pipe.loss_mw * pipe.meters) / 1_000.0
      celsius =
        outside + (celsius - outside) * (-watts_per_degree / (kg_per_second * 4_186.0)).exp()
      kg_per_second -= F64(pipe.homes) * 0.03 / 60.0
    }

    watts += 4_186.0 * (kg_per_second * (8.0 - celsius) + (2.0 - kg_per_second) * (8.0 - 1.0))
  }

  expect (F64(plant.tank.boiler_watts()) / watts - 1.0).abs() < 0.01
}
