// What each command promises: when it's accepted, and all that it then changes. `Simulator.run` is
// proved against this, so it follows README.md and NOTES.md, and calls none of the commands' code.
// What happens as time passes is in passing.stet.
import ./cable { Cable }
import ./events { EventLog }
import ./faults { Fault }
import ./freezing
import ./plant { Plant }
import ./protocol { Command }
import ./schedule { Schedule, Scheduled }
import ./water_loop { WaterLoop }
import ./weather { Weather }
import ./passing

pub spec fn is_accepted(command: Command, plant: Plant, schedule: Schedule) -> Bool {
  match command {
    :pump(name, _) => find(plant, name) is not none
    :stop(name, minutes) => {
      found = find(plant, name) else return false
      found.pump is not :tripped(_) and every stretch in found.stretches {
        freezing.can_stand(stretch, plant.weather, plant.now, plant.now + minutes)
      }
    }
    :start(name) => find(plant, name) is some(found) and found.pump is not :tripped(_)
    :cables(name, stretch_name, cable) => {
      found = find(plant, name) else return false
      switched = with_cables(found, stretch_name, cable) else return false
      switched.is_stop_safe(plant.weather, plant.now)
    }
    :fault(fault) => is_fault_accepted(fault, plant)
    :at(minute, fault, _) => has_places(fault, plant)
      and minute > plant.now
      and schedule.upcoming.size < if schedule.held is none { 100 } else { 99 }
    :cancel(id) => schedule.held?.id == id or any each in schedule.upcoming { each.id == id }
    :boiler(_) | :advance(_) | :wait(_) | :pause | :resume | :reset(_) => true
  }
}

// `after` is what an accepted command makes of `before`, when those faults are waiting.
pub spec fn is_done(command: Command, before: Plant, after: Plant, schedule: Schedule) -> Bool {
  match command {
    :pump(name, flow) => changes_loop(before, after, name, find(before, name)?.with_flow(flow))
    :stop(name, minutes) => {
      find(after, name)?.pump is some(:stopped(restart))
        and restart == before.now + minutes
        and changes_loop(before, after, name, find(before, name)?.with_pump(:stopped(restart)))
    }
    :start(name) => changes_loop(before, after, name, find(before, name)?.with_pump(:running))
    :cables(name, stretch_name, cable) => {
      found = find(before, name) else return false
      changes_loop(before, after, name, with_cables(found, stretch_name, cable))
    }
    :boiler(setpoint) => {
      identical(after.tank, before.tank.with_setpoint(setpoint))
        and identical(
          (after.now, after.weather, after.loops),
          (before.now, before.weather, before.loops),
        )
    }
    :fault(fault) => is_fault_done(fault, before, after)
    :advance(minutes) =>
      after.now == before.now + minutes and passing.only_runs(before, after, schedule)
    :wait(minutes) =>
      before.now < after.now <= before.now + minutes and passing.only_runs(before, after, schedule)
    :at(_, _, _) | :cancel(_) | :pause | :resume => identical(after, before)
    :reset(seed) => identical(after, Plant.new(Weather.made_up(seed)))
  }
}

// `after` is what an accepted command makes of the schedule.
pub spec fn is_schedule_done(command: Command, before: Schedule, after: Schedule) -> Bool {
  match command {
    :at(minute, fault, words) => {
      after.upcoming.last() is some(added)
        and added.id == after.last_id == before.last_id + 1
        and added.minute == minute
        and identical(added.fault, fault)
        and added.words == words
        and identical(after.upcoming, before.upcoming + [added])
        and identical(after.held, before.held)
    }
    :cancel(id) => {
      after.last_id == before.last_id
        and identical(after.upcoming, before.upcoming.filter(each => each.id != id))
        and if before.held?.id == id {
          after.held is none
        } else {
          identical(after.held, before.held)
        }
    }
    :fault(:steady_weather(_) | :made_up_weather(_)) => {
      after.last_id == before.last_id
        and identical(after.upcoming, before.upcoming)
        and after.held is none
    }
    :reset(_) => after.last_id == 0 and after.upcoming.is_empty() and after.held is none
    :advance(_) | :wait(_) => after.last_id == before.last_id
    else => identical(after, before)
  }
}

// `after` is what an accepted command makes of the log, when it leaves the plant as `plant`.
pub spec fn is_logged(
  command: Command,
  words: Str,
  plant: Plant,
  before: EventLog,
  after: EventLog,
) -> Bool {
  if command is :reset(_) { return after.count == 0 }
  if command is :advance(_) | :wait(_) { return true }  // See `Simulator.pass_minute`.
  if command is not :fault(_) and not is_operator_command(command) {
    return identical(after, before)
  }

  after.continues(before, plant.now)
    and after.count == before.count + 1
    and match after.history[before.count].happening {
      :operator(logged, _) => is_operator_command(command) and logged == words
      :fault(logged, refusal) => command is :fault(_) and logged == words and refusal is none
      :change(_) => false
    }
}

pub spec fn has_places(fault: Fault, plant: Plant) -> Bool {
  match fault {
    :leak(name, stretch_name, _) => {
      find(plant, name) is some(found) and found.stretch_named(stretch_name) is not none
    }
    :trip(name, _) => find(plant, name) is not none
    :steady_weather(_) | :made_up_weather(_) => true
  }
}

pub spec fn is_fault_accepted(fault: Fault, plant: Plant) -> Bool {
  match fault {
    :leak(_, _, _) => has_places(fault, plant)
    :trip(name, _) => find(plant, name) is some(found) and found.pump is not :stopped(_)
    :steady_weather(air) => are_stops_safe(plant, Weather.steady(air))
    :made_up_weather(seed) => are_stops_safe(plant, Weather.made_up(seed))
  }
}

pub spec fn is_fault_done(fault: Fault, before: Plant, after: Plant) -> Bool {
  match fault {
    :leak(name, stretch_name, rate) => {
      found = find(before, name) else return false
      stretch = found.stretch_named(stretch_name) else return false
      changes_loop(before, after, name, found.with_leak(stretch, rate))
    }
    :trip(name, minutes) => {
      find(after, name)?.pump is some(:tripped(restart))
        and restart == before.now + minutes
        and changes_loop(before, after, name, find(before, name)?.with_pump(:tripped(restart)))
    }
    :steady_weather(air) => changes_weather(before, after, Weather.steady(air))
    :made_up_weather(seed) => changes_weather(before, after, Weather.made_up(seed))
  }
}

// These are logged as an operator's, and their replies have any warnings.
pub spec fn is_operator_command(command: Command) -> Bool {
  command is :pump(_, _) | :stop(_, _) | :start(_) | :boiler(_) | :cables(_, _, _)
}

pub spec fn is_paused_after(command: Command, was_paused: Bool) -> Bool {
  if command is :pause { true } else if command is :resume { false } else { was_paused }
}

spec fn find(plant: Plant, name: Str) -> WaterLoop? { plant.loops[try plant.loop_named(name)] }

// This is none if there's no such stretch.
spec fn with_cables(found: WaterLoop, stretch_name: Text?, cable: Cable) -> WaterLoop? {
  name = stretch_name else return found.with_cables(none, cable)
  found.with_cables(try found.stretch_named(name), cable)
}

pub spec fn are_stops_safe(plant: Plant, weather: Weather) -> Bool {
  every each in plant.loops { each.is_stop_safe(weather, plant.now) }
}

// The named loop has become `changed`, and all else is as it was.
spec fn changes_loop(before: Plant, after: Plant, name: Str, changed: WaterLoop?) -> Bool {
  before.loop_named(name) is some(index)
    and changed is some(expected)
    and identical(after.loops, before.loops.with_item_at(index, expected))
    and identical((after.now, after.weather, after.tank), (before.now, before.weather, before.tank))
}

spec fn changes_weather(before: Plant, after: Plant, weather: Weather) -> Bool {
  identical(after.weather, weather)
    and identical((after.now, after.tank, after.loops), (before.now, before.tank, before.loops))
}
