// One loop: a pump, the stretches that it pushes water through, and the meters on them.
import ./cable { Cable }
import ./calendar { Minute }
import ./freezing
import ./refusal { Refusal }
import ./stretch { Stretch }
import ./units { liter }
import ./village { Layout }
import ./water { Heat, Slug }
import ./weather { Air, Weather }

// In liters a minute. It can't be 0, since that would be a stop without a restart.
pub type Flow = Int where 10 <= it <= 400

// In liters a minute, up to all that a pump can send.
pub type LeakRate = Int where 1 <= it <= 400

pub type Pump =
  | running
  | stopped(restart: Minute)  // by an operator, and only if that's safe
  | tripped(restart: Minute)  // by a fault, which no start or stop can cut short

pub fn Pump.restart(self) -> Minute? {
  match self {
    :running => none
    :stopped(restart) | :tripped(restart) => restart
  }
}

// Running totals, in milliliters.
pub data Meters { entered: Int = 0, drawn: Int = 0, leaked: Int = 0, returned: Int = 0 }

pub type WaterLoop {
  pub readonly name: Text,
  pub readonly stretches: List<Stretch>,
  pub readonly pump: Pump = :running,
  pub readonly flow: Flow = 120,
  pub readonly meters: Meters = Meters {},
  pub readonly last_return: Slug = Slug { ml: 0, heat: 0 },  // what came back in the last minute
  pub readonly frozen_minutes: Int = 0,
}
  // The liters entering always equal those drawn, leaked and returned.
  claim @meters.entered == @meters.drawn + @meters.leaked + @meters.returned

pub fn WaterLoop.new(layout: Layout, heat: Heat) -> WaterLoop {
  WaterLoop { name: layout.name, stretches: layout.pipes.map(pipe => Stretch.new(pipe, heat)) }
}

pub spec fn WaterLoop.stretch_named(self, name: Str) -> Size? {
  @stretches.find_where(stretch => stretch.pipe.name == name)
}

pub fn WaterLoop.find_stretch(self, name: Str) -> Size fails Refusal {
  claim if @stretch_named(name) is some(index) {
    succeeds and result == index
  } else {
    fails :no_such_stretch
  }

  @stretches.find_where(stretch => stretch.pipe.name == name) else fail Refusal.no_such_stretch
}

pub fn WaterLoop.is_frozen(self) -> Bool {
  claim result == any stretch in @stretches {
    any slug in stretch.slugs { slug.heat < 0 }
  }

  @stretches.any(stretch => stretch.is_frozen())
}

pub spec fn WaterLoop.with_flow(self, flow: Flow) -> WaterLoop { WaterLoop { ..self, flow } }

pub fn WaterLoop.set_flow(edit self, flow: Flow) { @flow = flow }

pub spec fn WaterLoop.with_pump(self, pump: Pump) -> WaterLoop { WaterLoop { ..self, pump } }

pub fn WaterLoop.set_pump(edit self, pump: Pump) { @pump = pump }

// If the pump is stopped, every stretch will be liquid up to and including its restart.
pub spec fn WaterLoop.is_stop_safe(self, weather: Weather, now: Minute) -> Bool {
  if @pump is :stopped(restart) {
    every stretch in @stretches { freezing.can_stand(stretch, weather, now, restart) }
  } else {
    true
  }
}

// If the pump is stopped, its restart is still to come, and the prediction can see that far.
pub spec fn WaterLoop.is_restart_ahead(self, now: Minute) -> Bool {
  if @pump is :stopped(restart) { now < restart <= now + freezing.horizon } else { true }
}

// Fails if the pump is stopped, and there would be ice by its restart. Ice in the very minute of
// the restart counts, since it would block it.
pub fn WaterLoop.check_stop(self, weather: Weather, now: Minute) fails Refusal {
  proved require @is_restart_ahead(now)
  claim succeeds == @is_stop_safe(weather, now)

  :stopped(restart) = @pump else return
  ice = freezing.first_ice(@stretches, weather, now) else return
  if ice.minutes <= restart - now {
    fail Refusal.would_freeze(@name, @stretches[ice.stretch].pipe.name, ice.minutes)
  }
}

pub spec fn WaterLoop.with_cables(self, only: Size?, cable: Cable) -> WaterLoop {
  index = only
    else return WaterLoop { ..self, stretches: @stretches.map(each => each.with_cable(cable)) }
  stretch = @stretches.get(index) else return self
  WaterLoop { ..self, stretches: @stretches.with_item_at(index, stretch.with_cable(cable)) }
}

// Switches one stretch's cable, or with no stretch, all of them.
pub fn WaterLoop.set_cables(edit self, only: Size?, cable: Cable) {
  claim identical(self, (old self).with_cables(only, cable))

  for index in 0..@stretches.size {
    if only is none or only == index { @stretches[index].set_cable(cable) }
  }
}

pub spec fn WaterLoop.with_leak(self, index: Size, rate: LeakRate) -> WaterLoop {
  stretch = @stretches.get(index) else return self
  WaterLoop { ..self, stretches: @stretches.with_item_at(index, stretch.with_leak(rate * 1_000)) }
}

pub fn WaterLoop.spring_leak(edit self, stretch: Size, rate: LeakRate) {
  @stretches[stretch].spring_leak(rate * liter)
}

// How much the pump will send in the coming minute.
pub fn WaterLoop.moving_ml(self) -> Size {
  if @pump is :running and not @is_frozen() { @flow * liter } else { 0 }
}

pub spec data Shares { leaked: Int, drawn: Int, left: Int }

// Where `ml` of water goes. At each stretch's outlet, the leak takes its share before the homes do,
// and neither gets more than arrives.
pub spec fn shares(stretches: [Stretch], ml: Size, now: Minute) -> Shares {
  last = stretches.last() else return Shares { leaked: 0, drawn: 0, left: ml }
  before = shares(stretches[..stretches.size - 1], ml, now)
  leaked = min(before.left, last.leak?.ml_per_minute else 0)
  drawn = min(before.left - leaked, village.specified_demand_ml(last.pipe, now))
  Shares {
    leaked: before.leaked + leaked,
    drawn: before.drawn + drawn,
    left: before.left - leaked - drawn,
  }
}

// If the pump sends its flow in the minute that starts at `now`, some of it enters each stretch.
pub spec fn WaterLoop.feeds_every_stretch(self, now: Minute) -> Bool {
  every at in 0..@stretches.size { shares(@stretches[..at], @flow * liter, now).left > 0 }
}

// Whether leaks and homes would leave some of that minute's flow to reach the last stretch.
pub fn WaterLoop.flow_reaches_every_stretch(self, now: Minute) -> Bool {
  claim result == @feeds_every_stretch(now)

  var left_ml = @flow * liter
  for at, stretch in @stretches {
    invariant max(left_ml, 0) == shares(@stretches[..at], @flow * liter, now).left

    if left_ml <= 0 { return false }
    left_ml -= stretch.leak_ml_per_minute() + village.demand_ml(stretch.pipe, now)
  }

  true
}

// A frozen stretch blocks its whole loop, and so does a pump that isn't running. Otherwise, the
// pump's whole flow enters, and the leaks and the homes take their shares.
pub spec fn WaterLoop.has_moved_if_able(
  self,
  before: WaterLoop,
  weather: Weather,
  now: Minute,
) -> Bool {
  if before.is_frozen() or before.pump is not :running {
    @meters == before.meters
      and @last_return.ml == 0
      and @stretches.size == before.stretches.size
      and every i, stretch in @stretches { stretch.has_stood(before.stretches[i], weather.at(now)) }
  } else {
    expected = shares(before.stretches, before.flow * liter, now)
    @meters.entered == before.meters.entered + before.flow * liter
      and @meters.leaked == before.meters.leaked + expected.leaked
      and @meters.drawn == before.meters.drawn + expected.drawn
  }
}

// A stop or a trip lasts until its restart, and never begins by itself. Nothing else that a command
// sets changes with time, except that cables' timers run, and that the crew works on every leak
// during a stop, and only then.
pub spec fn WaterLoop.has_kept_settings(self, before: WaterLoop, now: Minute) -> Bool {
  is_held = before.pump is :stopped(restart) | :tripped(restart) and now + 1 < restart
  @pump == (if is_held { before.pump } else { Pump.running })
    and @name == before.name
    and @flow == before.flow
    and @stretches.size == before.stretches.size
    and every i, earlier in before.stretches {
      identical(@stretches[i].pipe, earlier.pipe)
        and @stretches[i].cable == earlier.cable.after_a_minute()
        and @stretches[i].leak
          == if before.pump is :stopped(_) { earlier.leak_after_repair() } else { earlier.leak }
    }
}

// Runs the minute that starts at `now`: the water moves if it can, and then it cools.
pub fn WaterLoop.run_minute(edit self, now: Minute, weather: Weather, supply: Heat) {
  claim @has_moved_if_able(old self, weather, now)
  claim @has_kept_settings(old self, now)

  // No ice is ever pushed out of a loop.
  claim if supply >= 0 { @last_return.heat >= 0 }

  // The meter counts the water that really comes back.
  claim @meters.returned == old @meters.returned + @last_return.ml

  // A safe stop stays safe, and leaves no ice.
  claim if old @pump is :stopped(restart)
      and now < restart
      and (old self).is_stop_safe(weather, now) {
    not @is_frozen() and @is_stop_safe(weather, now + 1)
  }

  if @is_frozen() { @frozen_minutes += 1 }
  ml = @moving_ml()
  @last_return = circulate(edit @stretches, edit @meters, Slug { ml, heat: supply }, now)
  expose(edit @stretches, weather.at(now), is_crew_working: @pump is :stopped(_))
  prove if @pump is :stopped(restart) and now < restart and (old self).is_stop_safe(weather, now) {
    every stretch in @stretches { freezing.can_stand(stretch, weather, now + 1, restart) }
  }

  if @pump.restart() is some(restart) and restart <= now + 1 { @pump = :running }
}

fn expose(edit stretches: List<Stretch>, air: Air, is_crew_working: Bool) {
  claim stretches.size == old stretches.size
  claim every i, stretch in stretches { stretch.has_stood((old stretches)[i], air) }
  claim every i, earlier in old stretches {
    stretches[i].leak == if is_crew_working { earlier.leak_after_repair() } else { earlier.leak }
  }

  for edit stretch in stretches {
    stretch.expose(air)
    if is_crew_working { stretch.repair_for_a_minute() }
  }
}

// Pushes water in, and returns what comes back. At each stretch's outlet, a leak takes its share
// first, and then the homes draw theirs.
fn circulate(
  edit stretches: List<Stretch>,
  edit meters: Meters,
  supply: Slug,
  now: Minute,
) -> Slug {
  proved require supply.ml == 0 or every stretch in stretches { not stretch.is_frozen() }
  claim result.ml <= supply.ml and meters.entered == old meters.entered + supply.ml
  claim meters.leaked == old meters.leaked + shares(old stretches, supply.ml, now).leaked
  claim meters.drawn == old meters.drawn + shares(old stretches, supply.ml, now).drawn
  claim meters.returned == old meters.returned + result.ml
  claim meters.drawn + meters.leaked + result.ml == old meters.drawn + old meters.leaked + supply.ml
  claim if supply.ml == 0 { identical(stretches, old stretches) and meters == old meters }
  claim if supply.heat >= 0 { result.heat >= 0 }

  meters.entered += supply.ml
  var moving = supply
  for at, edit stretch in stretches {
    spec done = shares((old stretches)[..at], supply.ml, now)

    // The water and the leaks' meter are as `shares` says for the stretches so far.
    invariant moving.ml == done.left and meters.leaked == old meters.leaked + done.leaked

    // This saves the prover a long search.
    invariant moving.ml <= supply.ml and if supply.heat >= 0 { moving.heat >= 0 }

    moving = stretch.pass(moving)
    meters.leaked += moving.take_up_to(stretch.leak_ml_per_minute())
    meters.drawn += moving.take_up_to(village.demand_ml(stretch.pipe, now))
  }

  meters.returned += moving.ml
  moving
}
