import ./calendar { minutes_per_day, minutes_per_week }
import ./fixtures { ridge, shore, steady, town }
import ./units { degree }

fn minutes_until_frozen(take plant: Plant, index: Size) -> Int {
  start = plant.now
  while not plant.loops[index].is_frozen() { plant.advance(1) }
  plant.now - start
}

// Without the boiler, the shore loop freezes on the second day, so each later try is nearer to
// that.
test "a loop is watched for exactly a day, from now or from its restart" {
  (pump, off_minutes) = each(("running", 0), ("stopped", 1), ("tripped", 1))
  var plant = Plant.new(steady(-6 * degree, 0))
  plant.set_boiler(none)
  plant.advance(minutes_until_frozen(copy plant, shore) - minutes_per_day - 5)

  var seen = List<Int>()
  for _ in 0..8 {
    var trial = copy plant
    if pump == "stopped" { trial.stop_pump(shore, off_minutes) }
    if pump == "tripped" { trial.trip_pump(shore, off_minutes) }
    minutes = minutes_until_frozen(copy trial, shore)
    expect coming_ice(trial)[shore]?.minutes
      == if minutes - off_minutes <= 1_440 { minutes } else { none }
    seen.push(minutes - off_minutes)
    plant.advance(1)
  }

  expect seen.has(1_440) and seen.has(1_441)
}

test "ice is seen in the first minute after a restart, and only in the loop that has it" {
  var plant = Plant.new(steady(-40 * degree, 20))
  plant.advance(600)
  plant.set_flow(shore, 10)
  estimate = freezing.first_ice(plant.loops[shore].stretches, plant.weather, plant.now)
  left = estimate?.minutes else panic("it's winter")
  plant.stop_pump(shore, left - 1)
  plant.stop_pump(town, 10)
  expect coming_ice(plant).map(ice => ice?.minutes) == [none, none, left]

  plant.advance(left - 1)
  expect coming_ice(plant).map(ice => ice?.minutes) == [none, none, 1]
}

test "ice is seen after the restart of a week's stop" {
  var plant = Plant.new(steady(75 * degree / 10, 0))  // The ground is just below 0 °C.
  plant.set_flow(town, 10)
  plant.stop_pump(town, minutes_per_week)
  expect coming_ice(plant).map(ice => ice?.minutes) == [minutes_per_week + 353, none, none]
}

test "a loop that's thawing is warned of the same freeze before its thaw as after" {
  (creek, houses) = (1, 2)
  var plant = Plant.new(steady(-40 * degree, 40))
  plant.trip_pump(ridge, minutes_per_day)
  plant.advance(minutes_until_frozen(copy plant, ridge))
  plant.set_cables(ridge, creek, :on)
  while_frozen = coming_ice(plant)[ridge]

  plant.advance(10)
  expect not plant.loops[ridge].is_frozen()
  once_thawed = coming_ice(plant)[ridge] else panic("the other stretches have no heat")
  expect once_thawed.stretch == houses  // The airstrip ties with it, and comes later.
  expect while_frozen == Ice { stretch: houses, minutes: once_thawed.minutes + 10 }
}
