// Random exercises, with every rule in NOTES.md checked after each command.
import ./calendar { Span }
import ./freezing
import ./tank { Setpoint }
import ./water_loop { Flow, LeakRate, WaterLoop }
import ./weather { Air }

// Every loop has these two stretches.
type Place = feed | back
type LoopName = town | ridge | shore

type Step =
  | pump(LoopName, Flow)
  | stop(LoopName, Span)
  | start(LoopName)
  | boiler(Setpoint?)
  | cables(LoopName, Place?, Bool)
  | leak(LoopName, Place, LeakRate)
  | trip(LoopName, Span)
  | advance(u8)
  | weather(Air)
  | seed(Int)

table stretch_name(place: Place) -> Str {
  :feed => "feed"
  :back => "return"
}

fn command_for(step: Step) -> Command {
  match step {
    :pump(which, flow) => :pump(which.name, flow)
    :stop(which, minutes) => :stop(which.name, minutes)
    :start(which) => :start(which.name)
    :boiler(setpoint) => :boiler(setpoint)
    :cables(which, none, is_on) => :cables(which.name, none, is_on)
    :cables(which, some(place), is_on) => :cables(which.name, stretch_name(place), is_on)
    :leak(which, place, rate) => :fault(:leak(which.name, stretch_name(place), rate))
    :trip(which, minutes) => :fault(:trip(which.name, minutes))
    :advance(minutes) => :advance(Int(minutes) + 1)
    :weather(air) => :fault(:steady_weather(air))
    :seed(seed) => :fault(:made_up_weather(seed))
  }
}

fn expect_books_to_balance(plant: Plant) {
  for each in plant.loops {
    expect each.meters.entered == each.meters.drawn + each.meters.leaked + each.meters.returned
    for stretch in each.stretches {
      expect stretch.slugs.sum(slug => slug.ml) == stretch.pipe.capacity_ml()
      expect stretch.slugs.size <= 52
    }
  }

  expect plant.tank.sent_ml == plant.loops.sum(each => each.meters.entered)
  expect plant.tank.refilled_ml == plant.loops.sum(each => each.meters.drawn + each.meters.leaked)
  expect plant.tank.heat >= 0
}

// Runs on for a while, and watches each loop from one minute to the next.
fn expect_loops_to_behave(edit plant: Plant, minutes: Int) {
  for _ in 0..minutes {
    before = plant.loops.map(each => (each.pump, each.is_frozen(), each.meters.entered))
    plant.advance(1)
    for i, each in plant.loops {
      (pump, was_frozen, entered) = before[i]
      expect (each.meters.entered > entered) == (pump is :running and not was_frozen)
      if pump is :stopped(_) { expect not each.is_frozen() }
    }
  }
}

fn expect_estimate_to_come_true(plant: Plant, index: Size) {
  ice = freezing.first_ice(plant.loops[index].stretches, plant.weather, plant.now) else return
  var trial = copy plant
  if trial.loops[index].pump is :stopped(_) { trial.start_pump(index) }
  trial.trip_pump(index, freezing.horizon)
  if ice.minutes > 1 { trial.advance(ice.minutes - 1) }
  if ice.minutes > 0 {
    expect not trial.loops[index].is_frozen()
    trial.advance(1)
  }

  expect trial.loops[index].stretches[ice.stretch].is_frozen()
}

test "no exercise breaks a rule" (air: Air, steps: [Step; 8], watched: LoopName) {
  set_time_limit(120s)
  var simulator = Simulator { plant: Plant.new(Weather.steady(air)), is_paused: true }
  for step in steps {
    before = copy simulator
    _ = simulator.run(command_for(step), "") catch _ { expect simulator == before }
    expect_loops_to_behave(edit simulator.plant, 30)
    expect_books_to_balance(simulator.plant)
  }

  expect_estimate_to_come_true(simulator.plant, Int(watched))
}

// The warning that a loop is due, found the slow way: by letting the clock tick, and watching it.
fn warning_by_waiting(plant: Plant, index: Size) -> Text? {
  watched = plant.loops[index]
  if watched.is_frozen() { return none }
  last_minute = match watched.pump {
    :running => plant.now + 1_440
    :stopped(restart) | :tripped(restart) => restart + 1_440
  }

  var waiting = Simulator { plant, is_paused: false }
  while waiting.plant.now < last_minute {
    waiting.tick()
    for stretch in waiting.plant.loops[index].stretches {
      if stretch.coldest() >= 0 { continue }
      minutes = waiting.plant.now - plant.now
      return "warning loop={watched.name} freezes_in_min={minutes} freezes_at={stretch.pipe.name}"
    }
  }

  none
}

test "after any exercise, an operator is warned of just the ice that comes" (
  air: Air,
  steps: [Step; 5],
  setpoint: Setpoint?,
) {
  set_time_limit(120s)
  var simulator = Simulator { plant: Plant.new(Weather.steady(air)), is_paused: true }
  for step in steps {
    _ = simulator.run(command_for(step), "") catch _ {}
    simulator.plant.advance(30)
  }

  reply = simulator.run(:boiler(setpoint), "")
  expect reply == [0, 1, 2].filter_map(index => warning_by_waiting(simulator.plant, index))
}
