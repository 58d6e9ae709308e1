// The answers to polls. Each line is a kind of reading, followed by `key=value` pairs.
import ./calendar { Minute }
import ./commands { Simulator }
import ./freezing
import ./plant { Plant }
import ./protocol { Poll }
import ./stretch { Stretch }
import ./tank { Tank }
import ./units { celsius, thousands }
import ./water { Slug }
import ./water_loop { WaterLoop }

const forecast_hours = 24
const joules_per_watt_hour = 3_600

pub fn answer(simulator: Simulator, poll: Poll) -> List<Text> {
  plant = simulator.plant
  match poll {
    :status => status(plant, simulator.is_paused)
    :one_loop(name) => loop_details(plant, plant.loops[plant.find_loop(name)])
    :slugs(name, stretch_name) => {
      found = plant.loops[plant.find_loop(name)]
      found.stretches[found.find_stretch(stretch_name)].slugs.reversed().map(slug_line)
    }
    :forecast => forecast(plant)
    :log(number) => simulator.log.since(number).map(event => event.line(plant))
    :schedule => simulator.schedule.waiting().map(waiting => waiting.line())
  }
}

fn status(plant: Plant, is_paused: Bool) -> List<Text> {
  var lines: List<Text> = [
    clock_line(plant.now, is_paused),
    weather_line(plant, plant.now),
    boiler_line(plant.tank),
  ]
  for each in plant.loops { lines.push(loop_line(plant, each)) }
  lines
}

fn loop_details(plant: Plant, shown: WaterLoop) -> List<Text> {
  var lines: List<Text> = [loop_line(plant, shown), meters_line(shown)]
  for stretch in shown.stretches { lines.push(stretch_line(plant, stretch)) }
  lines
}

fn clock_line(now: Minute, is_paused: Bool) -> Text {
  line("clock", [
    "minute={now}",
    "day={calendar.day(now)}",
    "time={calendar.time_of_day(now)}",
    "state={if is_paused { "paused" } else { "running" }}",
  ])
}

fn weather_line(plant: Plant, minute: Minute) -> Text {
  air = plant.weather.at(minute)
  time = calendar.time_of_day(minute)
  "weather time={time} air_c={celsius(air.temperature)} wind_kph={air.wind_kph}"
}

// The weather at the start of each coming hour.
fn forecast(plant: Plant) -> List<Text> {
  this_hour = plant.now / calendar.minutes_per_hour
  List.filled_by(forecast_hours, i => {
    weather_line(plant, (this_hour + i + 1) * calendar.minutes_per_hour)
  })
}

fn boiler_line(tank: Tank) -> Text {
  setpoint: Text = if tank.setpoint is some(temperature) { celsius(temperature) } else { "off" }
  line("boiler", [
    "set_c={setpoint}",
    "tank_c={celsius(tank.heat)}",
    "output_kw={thousands(tank.boiler_watts())}",
    "fuel_l={thousands(tank.fuel_ml())}",
    "refilled_l={thousands(tank.refilled_ml)}",
  ])
}

fn loop_line(plant: Plant, shown: WaterLoop) -> Text {
  returned = shown.last_return
  return_c: Text? = if returned.ml > 0 { celsius(returned.heat) } else { none }
  restart_in = shown.pump.restart().map(restart => restart - plant.now)

  ice = freezing.first_ice(shown.stretches, plant.weather, plant.now)
  line("loop", [
    "name={shown.name}",
    "pump={shown.pump.name}",
    "restart_in_min={or_none(restart_in)}",
    "pump_lpm={shown.flow}",
    "water={water_state(shown, plant.now)}",
    "return_c={or_none(return_c)}",
    "ice_in_min={or_none(ice?.minutes)}",
    "ice_at={or_none(ice.map(first => shown.stretches[first.stretch].pipe.name))}",
    "cables_kwh={thousands(shown.stretches.sum(stretch => stretch.cable_joules) / joules_per_watt_hour)}",
  ])
}

fn water_state(shown: WaterLoop, now: Minute) -> Str {
  spec is_pumped = shown.pump is :running and not shown.is_frozen()
  claim (result == "moving") == (is_pumped and shown.feeds_every_stretch(now))
  claim (result == "partly_still") == (is_pumped and not shown.feeds_every_stretch(now))

  if shown.is_frozen() { return "frozen" }
  if shown.moving_ml() == 0 { return "still" }
  if shown.flow_reaches_every_stretch(now) { "moving" } else { "partly_still" }
}

fn meters_line(shown: WaterLoop) -> Text {
  line("meters", [
    "entered_l={thousands(shown.meters.entered)}",
    "drawn_l={thousands(shown.meters.drawn)}",
    "leaked_l={thousands(shown.meters.leaked)}",
    "returned_l={thousands(shown.meters.returned)}",
    "frozen_min={shown.frozen_minutes}",
  ])
}

fn stretch_line(plant: Plant, stretch: Stretch) -> Text {
  line("stretch", [
    "name={stretch.pipe.name}",
    "laid={stretch.pipe.laying.name}",
    "length_m={stretch.pipe.meters}",
    "cable={if stretch.cable.is_on() { "on" } else { "off" }}",
    "leak_lpm={stretch.leak_ml_per_minute() / units.liter}",
    "repair_min={or_none(stretch.leak?.repair_minutes_left)}",
    "coldest_c={celsius(water.temperature(stretch.coldest()))}",
    "ice_pct={water.ice_percent(stretch.coldest())}",
    "ice_in_min={or_none(freezing.minutes_to_ice(stretch, plant.weather, plant.now))}",
    "cable_off_in_min={or_none(stretch.cable.off_in_minutes())}",
  ])
}

fn slug_line(slug: Slug) -> Text {
  line("slug", [
    "volume_l={thousands(slug.ml)}",
    "temperature_c={celsius(water.temperature(slug.heat))}",
    "ice_pct={water.ice_percent(slug.heat)}",
  ])
}

fn line(kind: Str, readings: [Text]) -> Text { "{kind} {readings.join(" ")}" }

fn or_none<T: Shown>(value: T?) -> Text {
  if value is some(shown) { "{shown}" } else { "none" }
}
