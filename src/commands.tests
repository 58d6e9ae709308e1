// Random exercises, with every rule in NOTES.md checked after each command.
import ./cable { Cable }
import ./calendar { Span }
import ./events { Event }
import ./freezing
import ./tank { Setpoint }
import ./water_loop { Flow, LeakRate, WaterLoop }
import ./weather { Air }

// Every loop has these two stretches.
type Place = feed | back
type LoopName = town | ridge | shore

type Step =
  | pump(LoopName, Flow)
  | stop(LoopName, Span)
  | start(LoopName)
  | boiler(Setpoint?)
  | cables(LoopName, Place?, Cable)
  | leak(LoopName, Place, LeakRate)
  | trip(LoopName, Span)
  | advance(u8)
  | weather(Air)
  | seed(Int)

table stretch_name(place: Place) -> Str {
  :feed => "feed"
  :back => "return"
}

fn command_for(step: Step) -> Command {
  match step {
    :pump(which, flow) => :pump(which.name, flow)
    :stop(which, minutes) => :stop(which.name, minutes)
    :start(which) => :start(which.name)
    :boiler(setpoint) => :boiler(setpoint)
    :cables(which, none, cable) => :cables(which.name, none, cable)
    :cables(which, some(place), cable) => :cables(which.name, stretch_name(place), cable)
    :leak(which, place, rate) => :fault(:leak(which.name, stretch_name(place), rate))
    :trip(which, minutes) => :fault(:trip(which.name, minutes))
    :advance(minutes) => :advance(Int(minutes) + 1)
    :weather(air) => :fault(:steady_weather(air))
    :seed(seed) => :fault(:made_up_weather(seed))
  }
}

fn expect_books_to_balance(plant: Plant) {
  for each in plant.loops {
    expect each.meters.entered == each.meters.drawn + each.meters.leaked + each.meters.returned
    for stretch in each.stretches {
      expect stretch.slugs.sum(slug => slug.ml) == stretch.pipe.capacity_ml()
      expect stretch.slugs.size <= 52
    }
  }

  expect plant.tank.sent_ml == plant.loops.sum(each => each.meters.entered)
  expect plant.tank.refilled_ml == plant.loops.sum(each => each.meters.drawn + each.meters.leaked)
  expect plant.tank.heat >= 0
}

// Runs on for a while, and watches each loop from one minute to the next.
fn expect_loops_to_behave(edit plant: Plant, minutes: Int) {
  for _ in 0..minutes {
    before = plant.loops.map(each => (each.pump, each.is_frozen(), each.meters.entered))
    plant.advance(1)
    for i, each in plant.loops {
      (pump, was_frozen, entered) = before[i]
      expect (each.meters.entered > entered) == (pump is :running and not was_frozen)
      if pump is :stopped(_) { expect not each.is_frozen() }
    }
  }
}

fn expect_estimate_to_come_true(plant: Plant, index: Size) {
  ice = freezing.first_ice(plant.loops[index].stretches, plant.weather, plant.now) else return
  var trial = copy plant
  if trial.loops[index].pump is :stopped(_) { trial.start_pump(index) }
  trial.trip_pump(index, freezing.horizon)
  if ice.minutes > 1 { trial.advance(ice.minutes - 1) }
  if ice.minutes > 0 {
    expect not trial.loops[index].is_frozen()
    trial.advance(1)
  }

  expect trial.loops[index].stretches[ice.stretch].is_frozen()
}

// A Simulator has no `==`, since its log has a history that only proofs can see.
fn state_of(simulator: Simulator) -> (Plant, Schedule, Int, List<Event>, Bool) {
  (
    simulator.plant,
    simulator.schedule,
    simulator.log.count,
    simulator.log.latest,
    simulator.is_paused,
  )
}

test "no exercise breaks a rule" (air: Air, steps: [Step; 8], watched: LoopName) {
  set_time_limit(120s)
  var simulator = Simulator { plant: Plant.new(Weather.steady(air)), is_paused: true }
  for step in steps {
    before = copy simulator
    _ = simulator.run(command_for(step), "") catch _ {
      expect state_of(simulator) == state_of(before)
    }

    expect_loops_to_behave(edit simulator.plant, 30)
    expect_books_to_balance(simulator.plant)
  }

  expect_estimate_to_come_true(simulator.plant, Int(watched))
}

// The warning that a loop is due, found the slow way: by letting the clock tick, and watching it.
fn warning_by_waiting(plant: Plant, index: Size) -> Text? {
  watched = plant.loops[index]
  last_minute = match watched.pump {
    :running => plant.now + 1_440
    :stopped(restart) | :tripped(restart) => restart + 1_440
  }

  var waiting = Simulator { plant, is_paused: false }
  while waiting.plant.now < last_minute {
    had_ice = not icy_stretches(waiting.plant.loops[index]).is_empty()
    waiting.tick()
    if had_ice { continue }
    for stretch in waiting.plant.loops[index].stretches {
      if stretch.coldest() >= 0 { continue }
      minutes = waiting.plant.now - plant.now
      return "warning loop={watched.name} freezes_in_min={minutes} freezes_at={stretch.pipe.name}"
    }
  }

  none
}

test "after any exercise, an operator is warned of just the ice that comes" (
  air: Air,
  steps: [Step; 5],
  setpoint: Setpoint?,
) {
  set_time_limit(120s)
  var simulator = Simulator { plant: Plant.new(Weather.steady(air)), is_paused: true }
  for step in steps {
    _ = simulator.run(command_for(step), "") catch _ {}
    simulator.plant.advance(30)
  }

  reply = simulator.run(:boiler(setpoint), "")
  expect reply == [0, 1, 2].filter_map(index => warning_by_waiting(simulator.plant, index))
}

type FiveHoursAtMost = Int where 1 <= it <= 300

// The exercises above seldom thaw a loop. Here the shore has just frozen, and gets some heat.
test "a loop that has ice is warned of just its next freeze" (
  flow: Flow,
  trip: FiveHoursAtMost,
  timer: FiveHoursAtMost,
) {
  set_time_limit(120s)
  shore = Int(LoopName.shore)
  var plant = Plant.new(Weather.steady(Air { temperature: -45_000_000, wind_kph: 20 }))
  plant.trip_pump(shore, 2_000)
  while not plant.loops[shore].is_frozen() { plant.advance(1) }
  plant.trip_pump(shore, trip)
  plant.set_flow(shore, flow)

  var simulator = Simulator { plant, is_paused: true }
  reply = simulator.run(:cables("shore", none, :timed(timer)), "")
  expect reply == [0, 1, 2].filter_map(index => warning_by_waiting(simulator.plant, index))
}

data PlannedFault { minute: Int, fault: Fault, words: Text }

// An instructor who sits by the clock, types each fault when its minute comes, and writes down what
// can be seen. This uses the simulator only to type into, and has no schedule or log but its own.
type ByHand {
  typed_into: Simulator,
  to_type: List<PlannedFault> = [],
  to_retype: PlannedFault? = none,  // weather that was refused in its own minute
  notes: List<Text> = [],
}

fn ByHand.note(edit self, what: Str) {
  @notes.push("event n={@notes.size + 1} minute={@typed_into.plant.now} kind={what}")
}

fn icy_stretches(watched: WaterLoop) -> List<Text> {
  watched.stretches.filter(stretch => stretch.coldest() < 0).map(stretch => stretch.pipe.name)
}

fn ByHand.sit_for_a_minute(edit self) {
  earlier = copy @typed_into.plant.loops
  @typed_into.plant.advance(1)
  now = @typed_into.plant.now
  for i, before in earlier {
    for stretch in before.stretches {
      if before.pump is :stopped(_) and stretch.leak?.repair_minutes_left == 1 {
        @note("mended loop={before.name} at={stretch.pipe.name}")
      }
    }

    if before.pump.restart() == now { @note("restarted loop={before.name}") }
    match (icy_stretches(before), icy_stretches(@typed_into.plant.loops[i])) {
      ([], [first, ..]) => @note("frozen loop={before.name} at={first}")
      ([_, ..], []) => @note("thawed loop={before.name}")
      else => {}
    }
  }

  stops = @typed_into.plant.loops.count(each => each.pump is :stopped(_))
  if stops == 0 and @to_retype.take() is some(refused) {
    expect @type_in(refused.fault, refused.words) == "ok"
    @note("fault result=ok command={refused.words}")
  }

  for planned in @to_type.filter(each => each.minute == now) {
    outcome = @type_in(planned.fault, planned.words)
    @note("fault result={outcome} command={planned.words}")
    if outcome == "would_freeze" { @to_retype = planned }
  }
}

// Returns "ok", or the name of the error.
fn ByHand.type_in(edit self, fault: Fault, words: Str) -> Text {
  _ = @typed_into.run(:fault(fault), words) catch refusal { return refusal.name }
  if fault is :steady_weather(_) | :made_up_weather(_) { @to_retype = none }
  "ok"
}

// The faults that are still to be typed, in that order.
fn ByHand.still_to_type(self) -> List<PlannedFault> {
  var left = @to_type.filter(each => each.minute > @typed_into.plant.now)
  if @to_retype is some(refused) { left.push(refused) }
  left.sorted_by(each => each.minute)
}

// One exercise that's run twice: with the simulator's schedule and log, and by hand.
type BothWays { simulator: Simulator, by_hand: ByHand }

fn BothWays.new(start: Simulator) -> BothWays {
  BothWays { simulator: start, by_hand: ByHand { typed_into: start } }
}

// Each fault gets words of its own, to know it by.
fn BothWays.schedule(edit self, minute: Int, fault: Fault) {
  words = "fault {@by_hand.to_type.size}"
  _ = @simulator.run(:at(minute, fault, words), "")
  @by_hand.to_type.push(PlannedFault { minute, fault, words })
}

fn BothWays.cancel_first(edit self) {
  first = @simulator.schedule.waiting().first() else return
  _ = @simulator.run(:cancel(first.id), "")
  @by_hand.to_type.retain(each => each.words != first.words)
  if @by_hand.to_retype?.words == first.words { @by_hand.to_retype = none }
}

fn BothWays.type_in(edit self, fault: Fault) {
  _ = @simulator.run(:fault(fault), "typed") catch _ {}
  if @by_hand.type_in(fault, "typed") == "ok" { @by_hand.note("fault result=ok command=typed") }
}

// Lets that many minutes pass at most, and shows `watch` the plant after each.
fn BothWays.pass(edit self, how: Passing, minutes: Span, watch: fn(Plant)) {
  replied = @simulator.pass(how, minutes)
  seen = @by_hand.notes.size
  for _ in 0..minutes {
    @by_hand.sit_for_a_minute()
    watch(@by_hand.typed_into.plant)
    if how is :wait and @by_hand.notes.size > seen { break }
  }

  if how is :wait { expect replied == @by_hand.notes[seen..] }
}

fn BothWays.expect_agreement(self) {
  expect @simulator.plant == @by_hand.typed_into.plant
  expect @simulator.log.latest.map(event => event.line(@simulator.plant)) == @by_hand.notes
  expect @simulator.schedule.waiting().map(each => (Int(each.minute), each.words))
    == @by_hand.still_to_type().map(each => (each.minute, each.words))
}

// Faults fall on the half hour, so that they often tie with each other and with restarts.
type HalfHours = Int where 1 <= it <= 16
type Mishap = leak(LoopName, Place, LeakRate) | trip(LoopName, HalfHours) | weather(Air) | thaw
type Passing = ticks | advance | wait

fn fault_for(mishap: Mishap) -> Fault {
  match mishap {
    :leak(which, place, rate) => :leak(which.name, stretch_name(place), rate)
    :trip(which, length) => :trip(which.name, length * 30)
    :weather(air) => :steady_weather(air)
    :thaw => :steady_weather(Air { temperature: 30_000_000, wind_kph: 100 })
  }
}

// Lets that many minutes pass at most, and returns the reply's events, if it has any.
fn Simulator.pass(edit self, how: Passing, minutes: Span) -> List<Text> {
  match how {
    :ticks => for _ in 0..minutes { @tick() }
    :advance => _ = @run(:advance(minutes), "")
    :wait => return copy @run(:wait(minutes), "")[1..]
  }

  []
}

test "a scheduled exercise goes just as one that's typed and written down by hand" (
  mishaps: [(HalfHours, Mishap); 8],
  stopped: LoopName,
  stop_length: HalfHours,
  passings: [Passing; 12],
) {
  set_time_limit(120s)
  cold = Weather.steady(Air { temperature: -45_000_000, wind_kph: 40 })
  var simulator = Simulator { plant: Plant.new(cold), is_paused: false }
  simulator.plant.spring_leak(Int(stopped), 0, 5)
  simulator.plant.stop_pump(Int(stopped), stop_length * 30) catch :would_freeze(_, _, _) {}
  restart = simulator.plant.loops[Int(stopped)].pump.restart() else 0

  var exercise = BothWays.new(simulator)
  for (half_hours, mishap) in mishaps { exercise.schedule(half_hours * 30, fault_for(mishap)) }
  for how in passings {
    exercise.pass(how, 100, plant => {
      if plant.now <= restart { expect not plant.loops[Int(stopped)].is_frozen() }
    })

    exercise.expect_agreement()
  }
}

type Sky = storm | gale | winter | lull
type Beat = Int where 1 <= it <= 8  // Each is half an hour, as for the faults above.

table weather_for(sky: Sky) -> Fault {
  :storm  => :steady_weather(Air { temperature: -60_000_000, wind_kph: 100 })
  :gale   => :steady_weather(Air { temperature: -55_000_000, wind_kph: 60 })
  :winter => :made_up_weather(1)
  :lull   => :steady_weather(Air { temperature: -10_000_000, wind_kph: 0 })
}

type PumpWork = stop(LoopName, Beat) | start(LoopName) | trip(LoopName, Beat)

// This goes straight to the plant, since an operator's warnings are slow to find.
fn work_pump(edit plant: Plant, work: PumpWork) {
  match work {
    :stop(which, length) => plant.stop_pump(Int(which), length * 30)
    :start(which) => plant.start_pump(Int(which))
    :trip(which, length) => plant.trip_pump(Int(which), length * 30)
  } catch _ {}
}

// The shore's pump is stopped for four hours, which is too long for a storm or a gale.
fn stopped_in_a_lull() -> Simulator {
  var plant = Plant.new(Weather.steady(Air { temperature: -10_000_000, wind_kph: 0 }))
  plant.stop_pump(Int(LoopName.shore), 240) catch _ { panic("it's mild enough") }
  Simulator { plant, is_paused: false }
}

test "whatever a trainee does with the pumps, the latest scheduled weather comes in the end" (
  skies: [(Beat, Sky); 3],
  rounds: [(PumpWork, Passing); 6],
) {
  set_time_limit(120s)
  var worked = stopped_in_a_lull(), left_alone = copy worked
  left_alone.plant.start_pump(Int(LoopName.shore))
  for (beat, sky) in skies {
    _ = worked.run(:at(beat * 30, weather_for(sky), sky.name), "")
    _ = left_alone.run(:at(beat * 30, weather_for(sky), sky.name), "")
  }

  for (work, how) in rounds {
    work_pump(edit worked.plant, work)
    _ = worked.pass(how, 30)
  }

  _ = worked.pass(:advance, 240)
  _ = left_alone.pass(:advance, 240)
  expect worked.plant.weather == left_alone.plant.weather
}

type Meddling = pump(PumpWork) | weather(Sky) | cancel_first

test "storms that meet stops come just as if they were typed again by hand" (
  skies: [(Beat, Sky); 4],
  rounds: [(Passing, Meddling?); 12],
) {
  set_time_limit(120s)
  var exercise = BothWays.new(stopped_in_a_lull())
  for (beat, sky) in skies { exercise.schedule(beat * 30, weather_for(sky)) }
  for (how, meddling) in rounds {
    exercise.pass(how, 30, _ => {})
    match meddling {
      some(:pump(work)) => {
        work_pump(edit exercise.simulator.plant, work)
        work_pump(edit exercise.by_hand.typed_into.plant, work)
      }
      some(:weather(sky)) => exercise.type_in(weather_for(sky))
      some(:cancel_first) => exercise.cancel_first()
      none => {}
    }

    exercise.expect_agreement()
  }
}

// Timers are short, so that they often run out, or are replaced just before they would.
type Delay = Int where 1 <= it <= 90

// An operator who has no timers, but notes when to switch each cable off, and does so by hand.
type Timekeeper { typed_into: Simulator, off_at: Map<(Text, Text), Int> = Map() }

fn Timekeeper.type_in(edit self, command: Command) {
  :cables(name, only, cable) = command else {
    _ = @typed_into.run(command, "")
    return
  }

  edit plant = @typed_into.plant
  index = plant.find_loop(name)
  for at, stretch_name in plant.loops[index].stretches.map(stretch => stretch.pipe.name) {
    if only is some(named) and named != stretch_name { continue }
    plant.set_cables(index, at, if cable is :off { :off } else { :on })
    place = (name, stretch_name)
    _ = @off_at.swap_remove(place)
    if cable is :timed(minutes) { @off_at[place] = plant.now + minutes }
  }
}

fn Timekeeper.sit_for_a_minute(edit self) {
  edit plant = @typed_into.plant
  plant.advance(1)
  for (name, stretch_name), minute in @off_at {
    if minute != plant.now { continue }
    index = plant.find_loop(name)
    plant.set_cables(index, plant.loops[index].find_stretch(stretch_name), :off)
  }
}

fn expect_same_but_for_timers(timed: Plant, by_hand: Plant) {
  expect timed.tank == by_hand.tank
  for i, each in timed.loops {
    expect each.meters == by_hand.loops[i].meters
    for at, stretch in each.stretches {
      other = by_hand.loops[i].stretches[at]
      expect stretch.cable.is_on() == other.cable.is_on()
      expect stretch.slugs == other.slugs and stretch.cable_joules == other.cable_joules
    }
  }
}

test "timed cables heat and cost just as those that are switched off by hand" (
  air: Air,
  rounds: [(LoopName, Place?, Delay, Step, Passing, Delay); 5],
) {
  set_time_limit(120s)
  var simulator = Simulator { plant: Plant.new(Weather.steady(air)), is_paused: false }
  var by_hand = Timekeeper { typed_into: simulator }
  for (which, place, delay, step, how, minutes) in rounds {
    for command in [command_for(:cables(which, place, :timed(delay))), command_for(step)] {
      _ = simulator.run(command, "") catch _ { continue }
      if command is not :advance(_) { by_hand.type_in(command) }
    }

    _ = simulator.pass(how, minutes)
    while by_hand.typed_into.plant.now < simulator.plant.now { by_hand.sit_for_a_minute() }
    expect_same_but_for_timers(simulator.plant, by_hand.typed_into.plant)
  }
}
