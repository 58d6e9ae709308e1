// The state that all connections share, and what each command does to it. A change runs on a draft,
// so if it fails or panics, the state stays as it was and the other connections carry on.
import shared_state { SharedState }
import ./calendar { Span }
import ./changes
import ./events { EventLog }
import ./faults { Fault }
import ./plant { Plant }
import ./promises
import ./protocol { Command }
import ./refusal { Refusal }
import ./schedule { Schedule, Scheduled }
import ./warnings
import ./weather { Weather }
import ./passing

pub shared port Shared = SharedState<Simulator>

// Its fields are read-only so that no other module can reach the plant except by a command or a
// tick.
pub type Simulator {
  pub readonly plant: Plant,
  pub readonly schedule: Schedule = Schedule.new(),
  pub readonly log: EventLog = EventLog.new(),
  pub readonly is_paused: Bool,
}
  // No fault is left behind by the clock, unless it's held.
  claim @schedule.has_none_due_by(@plant.now)
  // The log never says that a loop has ice when it hasn't, or that it's clear when it isn't.
  claim every i, each in @plant.loops {
    @log.freezes(i) == @log.thaws(i) + if each.is_frozen() { 1 } else { 0 }
  }
  claim every method except [run] { @plant.keeps_stops_until_restart(old @plant, none) }
  claim every method except [run] { @plant.keeps_timers(old @plant) }

pub fn Simulator.new(seed: Int, is_paused: Bool) -> Simulator {
  Simulator { plant: Plant.new(Weather.made_up(seed)), is_paused }
}

pub fn Simulator.tick(edit self) {
  claim @is_paused == old @is_paused
  claim if @is_paused {
    identical(self, old self)
  } else {
    identical(self, (old self).after_minutes(1))
      and promises.is_done(:advance(1), old @plant, @plant, old @schedule)
  }

  if not @is_paused { @pass_minute() }
}

// The exercise once that many minutes have passed, and nothing has been typed.
spec fn Simulator.after_minutes(self, minutes: Int) -> Simulator {
  decreases minutes

  if minutes <= 0 { return self }
  @after_minutes(minutes - 1).after_a_minute()
}

// Only `after_minutes` calls this, since a spec can't call a method that edits.
fn Simulator.after_a_minute(self) -> Simulator {
  var later = copy self
  later.pass_minute()
  later
}

// Nothing but time has passed since `before`. So all that `pass_minute` claims holds for each of
// those minutes.
spec fn Simulator.follows(self, before: Simulator) -> Bool {
  identical(self, before.after_minutes(@plant.now - before.plant.now))
    and passing.only_runs(before.plant, @plant, before.schedule)
    and @plant.keeps_stops_until_restart(before.plant, none)
    and @plant.keeps_timers(before.plant)
    and if passing.is_quiet_until(@plant.now, before.plant, before.schedule) {
      identical(@schedule, before.schedule)
    }
}

fn Simulator.advance(edit self, minutes: Span) {
  claim @follows(old self) and @plant.now == old @plant.now + minutes

  for done in 0..minutes {
    invariant @follows(old self) and @plant.now == old @plant.now + done

    @pass_minute()
  }
}

// It's the first minute since `before` to bring an event, or that many have passed without one.
spec fn Simulator.has_waited(self, before: Simulator, minutes: Span) -> Bool {
  passed = @plant.now - before.plant.now
  1 <= passed <= minutes
    and (passed == minutes or @log.count > before.log.count)
    and every earlier in 0..passed { before.after_minutes(earlier).log.count == before.log.count }
}

fn Simulator.wait(edit self, minutes: Span) {
  claim @follows(old self) and @has_waited(old self, minutes)

  seen = @log.count
  for done in 0..minutes {
    invariant @follows(old self) and @plant.now == old @plant.now + done
    invariant every earlier in 0..=done { (old self).after_minutes(earlier).log.count == seen }

    @pass_minute()
    if @log.count > seen { return }
  }
}

// However time passes, it does so here.
fn Simulator.pass_minute(edit self) {
  claim @plant.now == old @plant.now + 1 and @log.count >= old @log.count

  // The plant runs for a minute, and then is as if that minute's faults were typed in order.
  spec ran = (old @plant).after_minutes(1)
  spec due = passing.faults_due(ran, old @schedule)
  claim identical(@plant, passing.after_typing(ran, due))
  claim identical(
    @schedule.upcoming,
    (old @schedule.upcoming).filter(each => each.minute != @plant.now),
  )

  // No weather is lost to a stop, unless later weather takes its place.
  claim passing.latest_weather_wins(due, @plant, old @schedule.held, @schedule.held)

  claim if passing.is_quiet_until(@plant.now, old @plant, old @schedule) {
    identical(@plant, (old @plant).after_minutes(1))
      and identical(@plant.weather, old @plant.weather)
      and identical(@schedule, old @schedule)
  }

  // Each freeze and thaw is logged once, in its own minute, and no other is.
  claim @log.continues(old @log, @plant.now)
  claim every i, each in @plant.loops {
    @log.freezes(i) == (old @log).freezes(i) + changes.freezes_between((old @plant).loops[i], each)
      and @log.thaws(i) == (old @log).thaws(i) + changes.thaws_between((old @plant).loops[i], each)
  }

  found = changes.watch_minute(edit @plant)
  @log.record_changes(@plant.now, found)
  taken = @schedule.take_due(@plant.now, @plant.has_stopped_pump())
  carry_out(taken, edit @plant, edit @schedule, edit @log)
}

fn carry_out(due: [Scheduled], edit plant: Plant, edit schedule: Schedule, edit log: EventLog) {
  proved require schedule.upcoming.size + due.size <= 100
  claim identical(plant, passing.after_typing(old plant, due))
  claim passing.latest_weather_wins(due, plant, old schedule.held, schedule.held)

  claim identical(schedule.upcoming, old schedule.upcoming)
    and schedule.last_id == old schedule.last_id
  claim plant.has_same_ice_and_stops(old plant) and plant.keeps_timers(old plant)
  claim log.continues(old log, plant.now) and log.count == old log.count + due.size
  claim every i: Int {
    log.freezes(i) == (old log).freezes(i) and log.thaws(i) == (old log).thaws(i)
  }

  for each in due {
    refusal = inflict_or_hold(each, edit plant, edit schedule)
    log.record(plant.now, :fault(each.words, refusal))
  }
}

fn inflict_or_hold(due: Scheduled, edit plant: Plant, edit schedule: Schedule) -> Refusal? {
  proved require schedule.upcoming.size < 100
  claim identical(plant, faults.typed(old plant, due.fault))
  claim plant.has_same_ice_and_stops(old plant) and plant.keeps_timers(old plant)
  claim identical(schedule.upcoming, old schedule.upcoming)
    and schedule.last_id == old schedule.last_id
  claim if passing.weather_of(due.fault) is some(weather) {
    passing.has_come_or_is_held(due, weather, plant, schedule.held)
  }

  claim if not due.fault.is_weather() {
    identical((plant.weather, schedule.held), (old plant.weather, old schedule.held))
      and every weather: Weather {
        promises.are_stops_safe(plant, weather) == promises.are_stops_safe(old plant, weather)
      }
  }

  inflict_and_drop_held(due.fault, edit plant, edit schedule) catch refusal {
    if due.fault.is_weather() { schedule.hold(due) }
    return refusal
  }

  none
}

// Weather that's accepted, whether it was typed or scheduled, removes any that's held.
fn inflict_and_drop_held(fault: Fault, edit plant: Plant, edit schedule: Schedule) fails Refusal {
  faults.inflict(edit plant, fault)
  if fault.is_weather() { schedule.drop_held() }
}

// Returns the lines of the reply. `words` are how the command appears in the log.
pub fn Simulator.run(edit self, command: Command, words: Str) -> List<Text> {
  claim succeeds == promises.is_accepted(command, old @plant, old @schedule)
  claim if succeeds { promises.is_done(command, old @plant, @plant, old @schedule) }
  claim if succeeds { promises.is_schedule_done(command, old @schedule, @schedule) }
  claim @is_paused == promises.is_paused_after(command, old @is_paused)
  claim if fails { identical(self, old self) }

  // Unless time passes, the log gains one event for an operator's command or a fault, and no other.
  claim if succeeds { promises.is_logged(command, words, @plant, old @log, @log) }

  // A fault does the same whether it's typed or scheduled, and however time passes.
  claim if command is :fault(fault) { identical(@plant, faults.typed(old @plant, fault)) }
  claim if command is :advance(_) | :wait(_) { @follows(old self) }
  claim if command is :wait(minutes) { @has_waited(old self, minutes) }

  // An operator is warned about the plant as the command has left it.
  claim if succeeds and promises.is_operator_command(command) {
    result == warnings.find(@plant).map(warning => warning.line())
  }

  // A stop holds until its restart, unless the command is a reset, or starts or stops that very
  // loop.
  claim match command {
    :reset(_) => true
    :start(name) | :stop(name, _) =>
      @plant.keeps_stops_then_runs(old @plant, (old @plant).loop_named(name))
    :advance(_) | :wait(_) => @plant.keeps_stops_until_restart(old @plant, none)
    else => @plant.keeps_stops_then_runs(old @plant, none)
  }

  // A timer counts the clock's minutes, and no other command or fault disturbs it.
  claim if command is not :cables(_, _, _) | :reset(_) { @plant.keeps_timers(old @plant) }

  match command {
    :pump(name, flow) => @plant.set_flow(@plant.find_loop(name), flow)
    :stop(name, minutes) => @plant.stop_pump(@plant.find_loop(name), minutes)
    :start(name) => @plant.start_pump(@plant.find_loop(name))
    :boiler(setpoint) => @plant.set_boiler(setpoint)
    :cables(name, stretch_name, cable) => {
      index = @plant.find_loop(name)
      only = stretch_name.map(each => @plant.loops[index].find_stretch(each))
      @plant.set_cables(index, only, cable)
    }
    :fault(fault) => {
      inflict_and_drop_held(fault, edit @plant, edit @schedule)
      @log.record(@plant.now, :fault(words, none))
    }
    :at(minute, fault, fault_words) => {
      faults.check_names(@plant, fault)
      return [@schedule.add(@plant.now, minute, fault, fault_words).line()]
    }
    :cancel(id) => @schedule.cancel(id)
    :advance(minutes) => {
      @advance(minutes)
      return [minute_reached_line(@plant)]
    }
    :wait(minutes) => {
      seen = @log.count
      @wait(minutes)
      return [minute_reached_line(@plant)] + @log.since(seen).map(event => event.line(@plant))
    }
    :pause => @is_paused = true
    :resume => @is_paused = false
    :reset(seed) => self = Simulator.new(seed, @is_paused)
  }

  if not command.is_operators() { return [] }
  found = warnings.find(@plant)
  @log.record(@plant.now, :operator(words, found.map(warning => warning.loop_name)))
  found.map(warning => warning.line())
}

fn minute_reached_line(plant: Plant) -> Text { "clock minute={plant.now}" }
