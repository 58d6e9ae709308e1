// The whole plant, and the rules that involve more than one of its parts.
import ./cable { Cable }
import ./calendar { Minute, Span }
import ./freezing
import ./refusal { Refusal }
import ./standing
import ./tank { Setpoint, Tank }
import ./units { degree }
import ./village
import ./water { Slug }
import ./water_loop { Flow, LeakRate, Pump, WaterLoop }
import ./weather { Weather }

const starting_temperature = 8 * degree

pub type Plant {
  pub readonly now: Minute = 0,
  pub readonly weather: Weather,
  pub readonly tank: Tank,
  pub readonly loops: List<WaterLoop>,
}
  // Every stop that was accepted is still safe, whatever has been commanded since.
  claim every each in @loops {
    each.is_restart_ahead(@now) and each.is_stop_safe(@weather, @now)
  }
  // A loop that an operator has stopped never has ice.
  claim every each in @loops {
    if each.pump is :stopped(_) { not each.is_frozen() }
  }
  // What leaves the tank is what enters the loops, and what they return all reaches it.
  claim @tank.sent_ml == @loops.sum(each => each.meters.entered)
  claim @tank.returned_ml == @loops.sum(each => each.meters.returned)
  // So the lake refills exactly what was drawn and leaked.
  claim @tank.refilled_ml == @loops.sum(each => each.meters.drawn + each.meters.leaked)
  // Only a start or another stop can end a stop before its restart.
  claim every method except [start_pump, stop_pump] { @keeps_stops_then_runs(old self, none) }
  // Only switching a cable can set, move or remove its timer.
  claim every method except [set_cables] { @keeps_timers(old self) }

// Every cable is as it was in `before`, except that its timer has counted the clock's minutes.
pub spec fn Plant.keeps_timers(self, before: Plant) -> Bool {
  @now >= before.now and @loops.size == before.loops.size and every i, each in @loops {
    each.stretches.size == before.loops[i].stretches.size and every at, stretch in each.stretches {
      stretch.cable.has_counted(before.loops[i].stretches[at].cable, @now - before.now)
    }
  }
}

// Each stop in `before` still holds if its restart is to come, and has ended with no ice if that's
// now. The pump may then have tripped at once. The loop at `other_than` is left out.
pub spec fn Plant.keeps_stops_until_restart(self, before: Plant, other_than: Size?) -> Bool {
  @now >= before.now and @loops.size == before.loops.size and every i, each in @loops {
    if other_than != i and before.loops[i].pump is :stopped(restart) and @now <= restart {
      not each.is_frozen()
        and if @now < restart {
          each.pump == Pump.stopped(restart)
        } else {
          each.pump is not :stopped(_)
        }
    }
  }
}

// The same, and a pump whose restart is now is running. A tick can't promise this much, since a
// scheduled trip may fall due in that minute.
pub spec fn Plant.keeps_stops_then_runs(self, before: Plant, other_than: Size?) -> Bool {
  @keeps_stops_until_restart(before, other_than) and every i, each in @loops {
    if other_than != i and before.loops[i].pump == Pump.stopped(@now) { each.pump is :running }
  }
}

// No time has passed, the same loops have ice, and the same pumps are stopped until the same times.
pub spec fn Plant.has_same_ice_and_stops(self, before: Plant) -> Bool {
  @now == before.now and @loops.size == before.loops.size and every i, each in @loops {
    each.is_frozen() == before.loops[i].is_frozen()
      and if each.pump is :stopped(_) or before.loops[i].pump is :stopped(_) {
        each.pump == before.loops[i].pump
      }
  }
}

pub fn Plant.new(take weather: Weather) -> Plant {
  Plant {
    weather,
    tank: Tank.new(starting_temperature),
    loops: village.layouts.map(layout => WaterLoop.new(layout, starting_temperature)),
  }
}

pub spec fn Plant.loop_named(self, name: Str) -> Size? {
  @loops.find_where(each => each.name == name)
}

pub fn Plant.find_loop(self, name: Str) -> Size fails Refusal {
  claim if @loop_named(name) is some(index) {
    succeeds and result == index
  } else {
    fails :no_such_loop
  }

  @loops.find_where(each => each.name == name) else fail Refusal.no_such_loop
}

// A tripped pump doesn't count.
pub fn Plant.has_stopped_pump(self) -> Bool { @loops.any(each => each.pump is :stopped(_)) }

// The plant once that many minutes have run, and nothing else has happened.
pub spec fn Plant.after_minutes(self, minutes: Int) -> Plant {
  decreases minutes

  if minutes <= 0 { return self }
  @after_minutes(minutes - 1).after_a_minute()
}

// Nothing calls this, but README.md relies on it. Warnings are proved of `after_minutes` in one
// piece, so this is why they come true however the time is split among ticks, ADVANCE and WAIT.
pub proof fn minutes_add_up(plant: Plant, first: Int, second: Int) {
  require first >= 0, second >= 0
  claim identical(
    plant.after_minutes(first).after_minutes(second),
    plant.after_minutes(first + second),
  )
  decreases second

  if second > 0 { minutes_add_up(plant, first, second - 1) }
}

// Only `after_minutes` calls this, since a spec can't call a method that edits.
fn Plant.after_a_minute(self) -> Plant {
  var later = copy self
  later.run_minute()
  later
}

pub fn Plant.advance(edit self, minutes: Span) {
  // So all that `run_minute` claims holds for each of these minutes.
  claim identical(self, (old self).after_minutes(minutes))
  claim @now == old @now + minutes

  // In a loop whose pump is off throughout, the first ice forms just when and where the estimate
  // said.
  claim every i, before in old @loops {
    if standing.is_off_until(before, @now) {
      standing.is_as_estimated(
        @loops[i],
        freezing.first_ice(before.stretches, @weather, old @now),
        minutes,
      )
    }
  } by {
    if standing.is_off_until(before, @now) {
      standing.ends_as_estimated(before, @loops[i], @weather, old @now, @now)
    }
  }

  for done in 0..minutes {
    invariant identical(self, (old self).after_minutes(done))
    invariant every i, before in old @loops {
      if standing.is_off_until(before, @now) {
        standing.is_on_course(before, @loops[i], @weather, old @now, @now)
      }
    }

    spec last = self
    @run_minute()
    prove every i, before in old @loops {
      if standing.is_off_until(before, @now) {
        standing.is_on_course(before, @loops[i], @weather, old @now, @now)
      }
    } by {
      if standing.is_off_until(before, @now) {
        standing.stays_on_course(
          before,
          last.loops[i],
          @loops[i],
          @weather,
          old @now,
          last.now,
          @now,
        )
      }
    }
  }
}

fn Plant.run_minute(edit self) {
  claim @now == old @now + 1 and @loops.size == old @loops.size

  // Every loop is run, whatever its state, and in this minute's weather.
  claim every i, each in @loops {
    each.has_moved_if_able((old @loops)[i], @weather, old @now)
      and each.has_kept_settings((old @loops)[i], old @now)
  }

  // The boiler runs once, after the returns have mixed in.
  claim @tank.has_fired_once(old @tank)

  // A stopped pump restarts at the stated minute, in a loop that has no ice.
  claim every i, each in @loops {
    if (old @loops)[i].pump is :stopped(restart) {
      not each.is_frozen()
        and each.pump == if @now < restart { Pump.stopped(restart) } else { Pump.running }
    }
  }

  var sent_ml = 0, returned = Slug { ml: 0, heat: 0 }
  for edit each in @loops {
    sent_ml += each.moving_ml()
    each.run_minute(@now, @weather, @tank.heat)
    returned = returned.mixed_with(each.last_return)
  }

  @tank.exchange(sent_ml, returned)
  @tank.fire_boiler()
  @now += 1
}

pub fn Plant.set_boiler(edit self, setpoint: Setpoint?) { @tank.set_boiler(setpoint) }

pub fn Plant.set_flow(edit self, index: Size, flow: Flow) { @loops[index].set_flow(flow) }

// Stops a pump, which restarts by itself after `minutes`. If it's stopped already, this replaces
// its restart.
pub fn Plant.stop_pump(edit self, index: Size, minutes: Span) fails Refusal {
  // A stop is refused exactly if the pump has tripped, or there would be ice by the restart.
  claim succeeds
    == (old @loops[index].pump is not :tripped(_) and every stretch in old @loops[index].stretches {
      freezing.can_stand(stretch, @weather, @now, @now + minutes)
    })

  claim if succeeds {
    @loops[index].pump is :stopped(restart) and restart == @now + minutes
  }

  claim @keeps_stops_then_runs(old self, index)
  claim if fails { identical(self, old self) }

  if @loops[index].pump is :tripped(_) { fail Refusal.pump_tripped }
  var changed = copy @loops[index]
  changed.set_pump(:stopped(@now + minutes))
  changed.check_stop(@weather, @now)
  @loops[index] = changed
}

pub fn Plant.start_pump(edit self, index: Size) fails Refusal {
  claim @keeps_stops_then_runs(old self, index)
  claim if fails { identical(self, old self) }

  if @loops[index].pump is :tripped(_) { fail Refusal.pump_tripped }
  @loops[index].set_pump(:running)
}

pub fn Plant.trip_pump(edit self, index: Size, minutes: Span) fails Refusal {
  claim if fails { identical(self, old self) }

  if @loops[index].pump is :stopped(_) { fail Refusal.pump_stopped }
  @loops[index].set_pump(:tripped(@now + minutes))
}

// A stop may rely on a cable, which then has to stay on for as long as it's needed.
pub fn Plant.set_cables(edit self, index: Size, only: Size?, cable: Cable) fails Refusal {
  claim succeeds == (old @loops)[index].with_cables(only, cable).is_stop_safe(@weather, @now)
  claim if fails { identical(self, old self) }

  var changed = copy @loops[index]
  changed.set_cables(only, cable)
  changed.check_stop(@weather, @now)
  @loops[index] = changed
}

// A stop relies on the forecast too.
pub fn Plant.set_weather(edit self, take weather: Weather) fails Refusal {
  claim succeeds == every each in @loops { each.is_stop_safe(weather, @now) }
  claim if fails { identical(self, old self) }

  for each in @loops { each.check_stop(weather, @now) }
  @weather = weather
}

pub fn Plant.spring_leak(edit self, index: Size, stretch: Size, rate: LeakRate) {
  @loops[index].spring_leak(stretch, rate)
}
