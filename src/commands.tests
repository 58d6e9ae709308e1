// Random exercises, made of the steps in steps.tests. The first test checks the liters, the stops,
// the blocking by ice, refusals and the estimate. The others compare the warnings, the schedule,
// the log and the timers with slow models, which use none of the code for those.
import ./calendar { Span }
import ./events { Event }
import ./fixtures { LoopName, ridge, shore, steady, town }
import ./freezing
import ./steps { AnyStep, HalfHours, Length, Place, Sky, Step, command_for, fault_for, weather_for }
import ./tank { Setpoint }
import ./units { degree }
import ./water_loop { Flow, WaterLoop }
import ./weather { Air }

type Passing = ticks | advance | wait

// Lets that many minutes pass at most, and returns the reply's events, if it has any.
fn Simulator.pass(edit self, how: Passing, minutes: Span) -> List<Text> {
  match how {
    :ticks => for _ in 0..minutes { @tick() }
    :advance => _ = @run(:advance(minutes), "")
    :wait => return copy @run(:wait(minutes), "")[1..]
  }

  []
}

fn expect_books_to_balance(plant: Plant) {
  for each in plant.loops {
    expect each.meters.entered == each.meters.drawn + each.meters.leaked + each.meters.returned
    for stretch in each.stretches {
      expect stretch.slugs.sum(slug => slug.ml) == stretch.pipe.capacity_ml()
      expect stretch.slugs.size <= 52
    }
  }

  expect plant.tank.sent_ml == plant.loops.sum(each => each.meters.entered)
  expect plant.tank.refilled_ml == plant.loops.sum(each => each.meters.drawn + each.meters.leaked)
  expect plant.tank.heat >= 0
}

// Runs on for a while, and watches each loop from one minute to the next.
fn expect_loops_to_behave(edit plant: Plant, minutes: Int) {
  for _ in 0..minutes {
    before = plant.loops.map(each => (each.pump, each.is_frozen(), each.meters.entered))
    plant.advance(1)
    for i, each in plant.loops {
      (pump, was_frozen, entered) = before[i]
      expect (each.meters.entered > entered) == (pump is :running and not was_frozen)
      if pump is :stopped(_) { expect not each.is_frozen() }
    }
  }
}

fn expect_estimate_to_come_true(plant: Plant, index: Size) {
  ice = freezing.first_ice(plant.loops[index].stretches, plant.weather, plant.now) else return
  var trial = copy plant
  if trial.loops[index].pump is :stopped(_) { trial.start_pump(index) }
  trial.trip_pump(index, freezing.horizon)
  if ice.minutes > 1 { trial.advance(ice.minutes - 1) }
  if ice.minutes > 0 {
    expect not trial.loops[index].is_frozen()
    trial.advance(1)
  }

  expect trial.loops[index].stretches[ice.stretch].is_frozen()
}

// A Simulator has no `==`, since its log has a history that only proofs can see.
fn state_of(simulator: Simulator) -> (Plant, Schedule, Int, List<Event>, Bool) {
  (
    simulator.plant,
    simulator.schedule,
    simulator.log.count,
    simulator.log.latest,
    simulator.is_paused,
  )
}

test "no exercise breaks a rule" (air: Air, steps: [AnyStep; 8], watched: LoopName) {
  set_time_limit(120s)
  var simulator = Simulator { plant: Plant.new(Weather.steady(air)), is_paused: true }
  for step in steps {
    before = copy simulator
    _ = simulator.run(command_for(step), "") catch _ {
      expect state_of(simulator) == state_of(before)
    }

    expect_loops_to_behave(edit simulator.plant, 30)
    expect_books_to_balance(simulator.plant)
  }

  expect_estimate_to_come_true(simulator.plant, Int(watched))
}

// The warning that a loop is due, found the slow way: by letting the clock tick, and watching it.
fn warning_by_waiting(plant: Plant, index: Size) -> Text? {
  watched = plant.loops[index]
  last_minute = match watched.pump {
    :running => plant.now + 1_440
    :stopped(restart) | :tripped(restart) => restart + 1_440
  }

  var waiting = Simulator { plant, is_paused: false }
  while waiting.plant.now < last_minute {
    had_ice = not icy_stretches(waiting.plant.loops[index]).is_empty()
    waiting.tick()
    if had_ice { continue }
    for stretch in waiting.plant.loops[index].stretches {
      if stretch.coldest() >= 0 { continue }
      minutes = waiting.plant.now - plant.now
      return "warning loop={watched.name} freezes_in_min={minutes} freezes_at={stretch.pipe.name}"
    }
  }

  none
}

test "after any exercise, an operator is warned of just the ice that comes" (
  air: Air,
  steps: [AnyStep; 5],
  setpoint: Setpoint?,
) {
  set_time_limit(120s)
  var simulator = Simulator { plant: Plant.new(Weather.steady(air)), is_paused: true }
  for step in steps {
    _ = simulator.run(command_for(step), "") catch _ {}
    simulator.plant.advance(30)
  }

  reply = simulator.run(:boiler(setpoint), "")
  expect reply
    == [town, ridge, shore].filter_map(index => warning_by_waiting(simulator.plant, index))
}

type FiveHoursAtMost = Int where 1 <= it <= 300

// The exercises above seldom thaw a loop. Here the shore has just frozen, and gets some heat.
test "a loop that has ice is warned of just its next freeze" (
  flow: Flow,
  trip: FiveHoursAtMost,
  timer: FiveHoursAtMost,
) {
  set_time_limit(120s)
  var plant = Plant.new(steady(-45 * degree, 20))
  plant.trip_pump(shore, 2_000)
  while not plant.loops[shore].is_frozen() { plant.advance(1) }
  plant.trip_pump(shore, trip)
  plant.set_flow(shore, flow)

  var simulator = Simulator { plant, is_paused: true }
  reply = simulator.run(:cables("shore", none, :timed(timer)), "")
  expect reply
    == [town, ridge, shore].filter_map(index => warning_by_waiting(simulator.plant, index))
}

data PlannedFault { minute: Int, fault: Fault, words: Text }

// An instructor who sits by the clock, types each fault when its minute comes, and writes down what
// can be seen. This uses the simulator only to type into, and has no schedule or log but its own.
type ByHand {
  typed_into: Simulator,
  to_type: List<PlannedFault> = [],
  to_retype: PlannedFault? = none,  // weather that was refused in its own minute
  notes: List<Text> = [],
}

fn ByHand.note(edit self, what: Str) {
  @notes.push("event n={@notes.size + 1} minute={@typed_into.plant.now} kind={what}")
}

fn icy_stretches(watched: WaterLoop) -> List<Text> {
  watched.stretches.filter(stretch => stretch.coldest() < 0).map(stretch => stretch.pipe.name)
}

fn ByHand.sit_for_a_minute(edit self) {
  earlier = copy @typed_into.plant.loops
  @typed_into.plant.advance(1)
  now = @typed_into.plant.now
  for i, before in earlier {
    for stretch in before.stretches {
      if before.pump is :stopped(_) and stretch.leak?.repair_minutes_left == 1 {
        @note("mended loop={before.name} at={stretch.pipe.name}")
      }
    }

    if before.pump.restart() == now { @note("restarted loop={before.name}") }
    match (icy_stretches(before), icy_stretches(@typed_into.plant.loops[i])) {
      ([], [first, ..]) => @note("frozen loop={before.name} at={first}")
      ([_, ..], []) => @note("thawed loop={before.name}")
      else => {}
    }
  }

  stops = @typed_into.plant.loops.count(each => each.pump is :stopped(_))
  if stops == 0 and @to_retype.take() is some(refused) {
    expect @type_in(refused.fault, refused.words) == "ok"
    @note("fault result=ok command={refused.words}")
  }

  for planned in @to_type.filter(each => each.minute == now) {
    outcome = @type_in(planned.fault, planned.words)
    @note("fault result={outcome} command={planned.words}")
    if outcome == "would_freeze" { @to_retype = planned }
  }
}

// Returns "ok", or the name of the error.
fn ByHand.type_in(edit self, fault: Fault, words: Str) -> Text {
  _ = @typed_into.run(:fault(fault), words) catch refusal { return refusal.name }
  if fault is :steady_weather(_) | :made_up_weather(_) { @to_retype = none }
  "ok"
}

// The faults that are still to be typed, in that order.
fn ByHand.still_to_type(self) -> List<PlannedFault> {
  var left = @to_type.filter(each => each.minute > @typed_into.plant.now)
  if @to_retype is some(refused) { left.push(refused) }
  left.sorted_by(each => each.minute)
}

// One exercise that's run twice: with the simulator's schedule and log, and by hand.
type BothWays { simulator: Simulator, by_hand: ByHand }

fn BothWays.new(start: Simulator) -> BothWays {
  BothWays { simulator: start, by_hand: ByHand { typed_into: start } }
}

// Each fault gets words of its own, to know it by.
fn BothWays.schedule(edit self, minute: Int, fault: Fault) {
  words = "fault {@by_hand.to_type.size}"
  _ = @simulator.run(:at(minute, fault, words), "")
  @by_hand.to_type.push(PlannedFault { minute, fault, words })
}

fn BothWays.cancel_first(edit self) {
  first = @simulator.schedule.waiting().first() else return
  _ = @simulator.run(:cancel(first.id), "")
  @by_hand.to_type.retain(each => each.words != first.words)
  if @by_hand.to_retype?.words == first.words { @by_hand.to_retype = none }
}

fn BothWays.type_in(edit self, fault: Fault) {
  _ = @simulator.run(:fault(fault), "typed") catch _ {}
  if @by_hand.type_in(fault, "typed") == "ok" { @by_hand.note("fault result=ok command=typed") }
}

// Lets that many minutes pass at most, and shows `watch` the plant after each.
fn BothWays.pass(edit self, how: Passing, minutes: Span, watch: fn(Plant)) {
  replied = @simulator.pass(how, minutes)
  seen = @by_hand.notes.size
  for _ in 0..minutes {
    @by_hand.sit_for_a_minute()
    watch(@by_hand.typed_into.plant)
    if how is :wait and @by_hand.notes.size > seen { break }
  }

  if how is :wait { expect replied == @by_hand.notes[seen..] }
}

fn BothWays.expect_agreement(self) {
  expect @simulator.plant == @by_hand.typed_into.plant
  expect @simulator.log.latest.map(event => event.line(@simulator.plant)) == @by_hand.notes
  expect @simulator.schedule.waiting().map(each => (Int(each.minute), each.words))
    == @by_hand.still_to_type().map(each => (each.minute, each.words))
}

// Among these, a loop often freezes and thaws again.
type FaultStep = Step<HalfHours<16>> where it is :leak(_, _, _) | :trip(_, _) | :weather(_) | :thaw

test "a scheduled exercise goes just as one that's typed and written down by hand" (
  planned: [(HalfHours<16>, FaultStep); 8],
  stopped: LoopName,
  stop_length: HalfHours<16>,
  passings: [Passing; 12],
) {
  set_time_limit(120s)
  cold = steady(-45 * degree, 40)
  var simulator = Simulator { plant: Plant.new(cold), is_paused: false }
  simulator.plant.spring_leak(Int(stopped), 0, 5)
  simulator.plant.stop_pump(Int(stopped), stop_length.minutes()) catch :would_freeze(_, _, _) {}
  restart = simulator.plant.loops[Int(stopped)].pump.restart() else 0

  var exercise = BothWays.new(simulator)
  for (time, step) in planned { exercise.schedule(time.minutes(), fault_for(step)) }
  for how in passings {
    exercise.pass(how, 100, plant => {
      if plant.now <= restart { expect not plant.loops[Int(stopped)].is_frozen() }
    })

    exercise.expect_agreement()
  }
}

// These move the end of the last stop, which held weather waits for.
type PumpStep = Step<HalfHours<8>> where it is :stop(_, _) | :start(_) | :trip(_, _)

// This goes straight to the plant, since an operator's warnings are slow to find.
fn work_pump(edit plant: Plant, step: PumpStep) {
  match step {
    :stop(which, length) => plant.stop_pump(Int(which), length.minutes())
    :start(which) => plant.start_pump(Int(which))
    :trip(which, length) => plant.trip_pump(Int(which), length.minutes())
    else => panic("this step isn't for a pump")
  } catch _ {}
}

// The shore's pump is stopped for four hours, which is too long for a storm or a gale.
fn stopped_in_a_lull() -> Simulator {
  var plant = Plant.new(steady(-10 * degree, 0))
  plant.stop_pump(shore, 240) catch _ { panic("it's mild enough") }
  Simulator { plant, is_paused: false }
}

test "whatever a trainee does with the pumps, the latest scheduled weather comes in the end" (
  skies: [(HalfHours<8>, Sky); 3],
  rounds: [(PumpStep, Passing); 6],
) {
  set_time_limit(120s)
  var worked = stopped_in_a_lull(), left_alone = copy worked
  left_alone.plant.start_pump(shore)
  for (time, sky) in skies {
    _ = worked.run(:at(time.minutes(), weather_for(sky), sky.name), "")
    _ = left_alone.run(:at(time.minutes(), weather_for(sky), sky.name), "")
  }

  for (step, how) in rounds {
    work_pump(edit worked.plant, step)
    _ = worked.pass(how, 30)
  }

  _ = worked.pass(:advance, 240)
  _ = left_alone.pass(:advance, 240)
  expect worked.plant.weather == left_alone.plant.weather
}

// All that can delay, hasten or remove held weather. Don't make it optional, or nearly every step
// that's drawn is `:cancel_first`.
type StormStep = Step<HalfHours<8>>
  where it is :stop(_, _) | :start(_) | :trip(_, _) | :sky(_) | :cancel_first

test "storms that meet stops come just as if they were typed again by hand" (
  skies: [(HalfHours<8>, Sky); 4],
  rounds: [(Passing, StormStep); 12],
) {
  set_time_limit(120s)
  var exercise = BothWays.new(stopped_in_a_lull())
  for (time, sky) in skies { exercise.schedule(time.minutes(), weather_for(sky)) }
  for (how, step) in rounds {
    exercise.pass(how, 30, _ => {})
    match step {
      :sky(sky) => exercise.type_in(weather_for(sky))
      :cancel_first => exercise.cancel_first()
      else => {
        work_pump(edit exercise.simulator.plant, step)
        work_pump(edit exercise.by_hand.typed_into.plant, step)
      }
    }

    exercise.expect_agreement()
  }
}

// Timers are short, so that they often run out, or are replaced just before they would.
type Delay = Int where 1 <= it <= 90

// An operator who has no timers, but notes when to switch each cable off, and does so by hand.
type Timekeeper { typed_into: Simulator, off_at: Map<(Text, Text), Int> = Map() }

fn Timekeeper.type_in(edit self, command: Command) {
  :cables(name, only, cable) = command else {
    _ = @typed_into.run(command, "")
    return
  }

  edit plant = @typed_into.plant
  index = plant.find_loop(name)
  for at, stretch_name in plant.loops[index].stretches.map(stretch => stretch.pipe.name) {
    if only is some(named) and named != stretch_name { continue }
    plant.set_cables(index, at, if cable is :off { :off } else { :on })
    place = (name, stretch_name)
    _ = @off_at.swap_remove(place)
    if cable is :timed(minutes) { @off_at[place] = plant.now + minutes }
  }
}

fn Timekeeper.sit_for_a_minute(edit self) {
  edit plant = @typed_into.plant
  plant.advance(1)
  for (name, stretch_name), minute in @off_at {
    if minute != plant.now { continue }
    index = plant.find_loop(name)
    plant.set_cables(index, plant.loops[index].find_stretch(stretch_name), :off)
  }
}

fn expect_same_but_for_timers(timed: Plant, by_hand: Plant) {
  expect timed.tank == by_hand.tank
  for i, each in timed.loops {
    expect each.meters == by_hand.loops[i].meters
    for at, stretch in each.stretches {
      other = by_hand.loops[i].stretches[at]
      expect stretch.cable.is_on() == other.cable.is_on()
      expect stretch.slugs == other.slugs and stretch.cable_joules == other.cable_joules
    }
  }
}

test "timed cables heat and cost just as those that are switched off by hand" (
  air: Air,
  rounds: [(LoopName, Place?, Delay, AnyStep, Passing, Delay); 5],
) {
  set_time_limit(120s)
  var simulator = Simulator { plant: Plant.new(Weather.steady(air)), is_paused: false }
  var by_hand = Timekeeper { typed_into: simulator }
  for (which, place, delay, step, how, minutes) in rounds {
    timer: AnyStep = :cables(which, place, :timed(delay))
    for command in [command_for(timer), command_for(step)] {
      _ = simulator.run(command, "") catch _ { continue }
      if command is not :advance(_) { by_hand.type_in(command) }
    }

    _ = simulator.pass(how, minutes)
    while by_hand.typed_into.plant.now < simulator.plant.now { by_hand.sit_for_a_minute() }
    expect_same_but_for_timers(simulator.plant, by_hand.typed_into.plant)
  }
}
