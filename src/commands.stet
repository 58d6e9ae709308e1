// The state that all connections share, and what each command does to it. A change runs on a draft,
// so if it fails or panics, the state stays as it was and the other connections carry on.
import shared_state { SharedState }
import ./calendar { Span }
import ./changes
import ./events { EventLog }
import ./faults { Fault }
import ./plant { Plant }
import ./promises
import ./protocol { Command }
import ./refusal { Refusal }
import ./schedule { Schedule }
import ./warnings
import ./weather { Weather }

pub shared port Shared = SharedState<Simulator>

// Its fields are read-only so that no other module can reach the plant except by a command or a
// tick.
pub type Simulator {
  pub readonly plant: Plant,
  pub readonly schedule: Schedule = Schedule.new(),
  pub readonly log: EventLog = EventLog.new(),
  pub readonly is_paused: Bool,
}
  claim every method except [run] { @plant.keeps_stops(old @plant, none) }

pub fn Simulator.new(seed: Int, is_paused: Bool) -> Simulator {
  Simulator { plant: Plant.new(Weather.made_up(seed)), is_paused }
}

pub fn Simulator.tick(edit self) {
  claim @is_paused == old @is_paused
  claim if @is_paused {
    identical(@plant, old @plant)
  } else {
    promises.is_done(:advance(1), old @plant, @plant)
  }

  if not @is_paused { @pass_minute() }
}

fn Simulator.advance(edit self, minutes: Span) {
  for _ in 0..minutes { @pass_minute() }
}

// Ends early, at the first minute that brings an event.
fn Simulator.wait(edit self, minutes: Span) {
  seen = @log.count
  for _ in 0..minutes {
    @pass_minute()
    if @log.count > seen { return }
  }
}

// However time passes, it does so here.
fn Simulator.pass_minute(edit self) {
  for change in changes.watch_minute(edit @plant) { @log.record(@plant.now, :change(change)) }
  for due in @schedule.take_due(@plant.now) {
    refusal = try_to_inflict(edit @plant, due.fault)
    @log.record(@plant.now, :fault(due.words, refusal))
  }
}

fn try_to_inflict(edit plant: Plant, fault: Fault) -> Refusal? {
  faults.inflict(edit plant, fault) catch refusal { return refusal }
  none
}

// Returns the lines of the reply. `words` are how the command appears in the log.
pub fn Simulator.run(edit self, command: Command, words: Str) -> List<Text> {
  claim succeeds == promises.is_accepted(command, old @plant)
  claim if succeeds { promises.is_done(command, old @plant, @plant) }
  claim @is_paused == promises.is_paused_after(command, old @is_paused)
  claim if fails { identical(self, old self) }

  // An operator is warned about the plant as the command has left it.
  claim if succeeds and promises.is_warned(command) {
    result == warnings.find(@plant).map(warning => warning.line())
  }

  // A stop holds until its restart, unless the command is a reset, or starts or stops that very
  // loop.
  claim match command {
    :reset(_) => true
    :start(name) | :stop(name, _) => @plant.keeps_stops(old @plant, (old @plant).loop_named(name))
    else => @plant.keeps_stops(old @plant, none)
  }

  match command {
    :pump(name, flow) => @plant.set_flow(@plant.find_loop(name), flow)
    :stop(name, minutes) => @plant.stop_pump(@plant.find_loop(name), minutes)
    :start(name) => @plant.start_pump(@plant.find_loop(name))
    :boiler(setpoint) => @plant.set_boiler(setpoint)
    :cables(name, stretch_name, is_on) => {
      index = @plant.find_loop(name)
      only = stretch_name.map(each => @plant.loops[index].find_stretch(each))
      @plant.set_cables(index, only, is_on)
    }
    :fault(fault) => {
      faults.inflict(edit @plant, fault)
      @log.record(@plant.now, :fault(words, none))
    }
    :at(minute, fault, fault_words) => {
      faults.check_names(@plant, fault)
      return [@schedule.add(@plant.now, minute, fault, fault_words).line()]
    }
    :cancel(id) => @schedule.cancel(id)
    :advance(minutes) => {
      @advance(minutes)
      return [clock_line(@plant)]
    }
    :wait(minutes) => {
      seen = @log.count
      @wait(minutes)
      return [clock_line(@plant)] + @log.since(seen).map(event => event.line(@plant))
    }
    :pause => @is_paused = true
    :resume => @is_paused = false
    :reset(seed) => self = Simulator.new(seed, @is_paused)
  }

  if not command.is_operators() { return [] }
  found = warnings.find(@plant)
  @log.record(@plant.now, :operator(words, found.map(warning => warning.loop_name)))
  found.map(warning => warning.line())
}

fn clock_line(plant: Plant) -> Text { "clock minute={plant.now}" }
