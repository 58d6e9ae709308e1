// What a passing minute promises: which faults fall due, what they make of the plant, and what
// becomes of held weather. `Simulator.pass_minute` is proved against this, so it calls none of that
// code, except to say that a scheduled fault is like a typed one.
import ./faults { Fault }
import ./plant { Plant }
import ./promises
import ./schedule { Schedule, Scheduled }
import ./weather { Weather }

// If nothing is typed, no fault falls due up to and including that minute. Held weather falls due
// again when the last stop ends.
pub spec fn is_quiet_until(minute: Int, plant: Plant, schedule: Schedule) -> Bool {
  schedule.has_none_due_by(minute)
    and (schedule.held is none
      or any each in plant.loops { each.pump is :stopped(restart) and minute < restart })
}

// Until a fault falls due, the plant does nothing but run its minutes. `Simulator.pass_minute` says
// what happens when one does.
pub spec fn only_runs(before: Plant, after: Plant, schedule: Schedule) -> Bool {
  if is_quiet_until(after.now, before, schedule) {
    identical(after, before.after_minutes(after.now - before.now))
      and identical(after.weather, before.weather)
  } else {
    true
  }
}

// The faults to carry out once the plant has reached a minute: the held weather if no pump is
// stopped, and then that minute's own, in order of id.
pub spec fn faults_due(plant: Plant, schedule: Schedule) -> [Scheduled] {
  own = schedule.upcoming.filter(each => each.minute == plant.now)
  if schedule.held is some(storm) and not is_any_stopped(plant) { [storm] + own } else { own }
}

spec fn is_any_stopped(plant: Plant) -> Bool {
  any each in plant.loops { each.pump is :stopped(_) }
}

// The plant once those faults have been typed, one after another.
pub spec fn after_typing(plant: Plant, due: [Scheduled]) -> Plant {
  last = due.last() else return plant
  faults.typed(after_typing(plant, due[..due.size - 1]), last.fault)
}

// Once those faults have been tried, the latest weather among them has come or is held. If there's
// none, what was held still is.
pub spec fn latest_weather_wins(
  due: [Scheduled],
  plant: Plant,
  was_held: Scheduled?,
  held: Scheduled?,
) -> Bool {
  latest = latest_weather(due) else return identical(held, was_held)
  if weather_of(latest.fault) returns some(weather) {
    has_come_or_is_held(latest, weather, plant, held)
  }
}

// The weather that `latest` sets is in force, and nothing is held. Or else it would freeze a
// stopped loop, and `latest` is what's held.
pub spec fn has_come_or_is_held(
  latest: Scheduled,
  weather: Weather,
  plant: Plant,
  held: Scheduled?,
) -> Bool {
  storm = held else return identical(plant.weather, weather)
  identical(storm, latest) and not promises.are_stops_safe(plant, weather)
}

spec fn latest_weather(due: [Scheduled]) -> Scheduled? {
  claim if result is some(latest) {
    latest.fault.is_weather()
  } else {
    every each in due { not each.fault.is_weather() }
  }

  last = try due.last()
  if last.fault is :leak(_, _, _) | :trip(_, _) { return latest_weather(due[..due.size - 1]) }
  last
}

// Only claims call this. It isn't a spec, since a claim has to suppose that making a year returns.
pub fn weather_of(fault: Fault) -> Weather? {
  match fault {
    :steady_weather(air) => Weather.steady(air)
    :made_up_weather(seed) => Weather.made_up(seed)
    :leak(_, _, _) | :trip(_, _) => none
  }
}
