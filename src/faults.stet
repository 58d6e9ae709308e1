// The faults that an instructor can inflict on the plant.
import ./calendar { Span }
import ./plant { Plant }
import ./promises
import ./refusal { Refusal }
import ./water_loop { LeakRate }
import ./weather { Air, Weather }

pub type Fault =
  | leak(loop_name: Text, stretch_name: Text, rate: LeakRate)
  | trip(loop_name: Text, minutes: Span)
  | steady_weather(Air)
  | made_up_weather(seed: Int)

pub fn Fault.is_weather(self) -> Bool { self is :steady_weather(_) | :made_up_weather(_) }

// Fails if the fault names a place that the plant doesn't have.
pub fn check_names(plant: Plant, fault: Fault) fails Refusal {
  claim succeeds == promises.has_places(fault, plant)

  match fault {
    :leak(name, stretch_name, _) =>
      _ = plant.loops[plant.find_loop(name)].find_stretch(stretch_name)
    :trip(name, _) => _ = plant.find_loop(name)
    :steady_weather(_) | :made_up_weather(_) => {}
  }
}

pub fn inflict(edit plant: Plant, fault: Fault) fails Refusal {
  claim succeeds == promises.is_fault_accepted(fault, old plant)
  claim if succeeds { promises.is_fault_done(fault, old plant, plant) }
  claim if fails { identical(plant, old plant) }
  claim plant.has_same_ice_and_stops(old plant) and plant.keeps_timers(old plant)

  match fault {
    :leak(name, stretch_name, rate) => {
      index = plant.find_loop(name)
      plant.spring_leak(index, plant.loops[index].find_stretch(stretch_name), rate)
    }
    :trip(name, minutes) => plant.trip_pump(plant.find_loop(name), minutes)
    :steady_weather(air) => plant.set_weather(Weather.steady(air))
    :made_up_weather(seed) => plant.set_weather(Weather.made_up(seed))
  }
}

// What typing the fault makes of the plant, whether or not it's refused. Only claims call this,
// since a spec can't call a function that edits.
pub fn typed(plant: Plant, fault: Fault) -> Plant {
  var changed = copy plant
  inflict(edit changed, fault) catch _ {}
  changed
}
