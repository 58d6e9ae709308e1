// Finds the loops that are heading for ice, by running a copy of the whole plant ahead.
import ./calendar { Minute }
import ./freezing { Ice }
import ./plant { Plant }
import ./water_loop { WaterLoop }

// The loop at `index` has no ice now, or in any of that many coming minutes, if only time passes.
spec fn stays_free_of_ice(plant: Plant, index: Size, minutes: Int) -> Bool {
  every passed in 0..=minutes {
    plant.after_minutes(passed).loops.get(index)?.is_frozen() == false
  }
}

// A day, or if the pump is off, until a day after its restart.
spec fn span(plant: Plant, index: Size) -> Int {
  match plant.loops[index].pump {
    :running => 1_440
    :stopped(restart) | :tripped(restart) => restart + 1_440 - plant.now
  }
}

// The loop has no ice before that minute. Then it has some in that stretch, and in no earlier one.
spec fn comes_true(plant: Plant, index: Size, ice: Ice) -> Bool {
  stretches = plant.after_minutes(ice.minutes).loops.get(index)?.stretches else return false
  stays_free_of_ice(plant, index, ice.minutes - 1)
    and ice.stretch < stretches.size
    and stretches[ice.stretch].is_frozen()
    and every earlier in 0..ice.stretch { not stretches[earlier].is_frozen() }
}

pub data Warning { loop_name: Text, stretch_name: Text, minutes: Int }

pub fn Warning.line(self) -> Text {
  "warning loop={@loop_name} freezes_in_min={@minutes} freezes_at={@stretch_name}"
}

// One for each loop that's heading for ice, in the plant's order.
pub fn find(plant: Plant) -> List<Warning> {
  // All the ice that's found is reported, under its own loop's name, and nothing else is.
  claim every i, first in coming_ice(plant) {
    if first is some(ice) { result.has(warning_of(plant.loops[i], ice)) }
  }

  claim every warning in result {
    any i, first in coming_ice(plant) {
      first is some(ice) and warning == warning_of(plant.loops[i], ice)
    }
  }

  var warnings = List<Warning>()
  for i, first in coming_ice(plant) {
    if first is some(ice) { warnings.push(warning_of(plant.loops[i], ice)) }
  }

  warnings
}

fn warning_of(warned: WaterLoop, ice: Ice) -> Warning {
  stretch_name = warned.stretches[ice.stretch].pipe.name
  Warning { loop_name: warned.name, stretch_name, minutes: ice.minutes }
}

// For each loop, its first ice if no more commands come. That's none if it has ice already, or has
// none within its span. The loops share a tank, so one rehearsal serves them all.
fn coming_ice(plant: Plant) -> List<Ice?> {
  claim result.size == plant.loops.size

  // A warning comes true, within the span of a loop that has no ice now.
  claim every i, first in result {
    if first is some(ice) {
      1 <= ice.minutes <= span(plant, i) and comes_true(plant, i, ice)
    }
  }

  // Silence can be trusted.
  claim every i, first in result {
    if first is none and not plant.loops[i].is_frozen() {
      stays_free_of_ice(plant, i, span(plant, i))
    }
  }

  spans = plant.loops.map(each => minutes_to_watch(each, plant.now))
  var rehearsal = copy plant
  var found: List<Ice?> = plant.loops.map(_ => none)
  for passed in 0..(spans.max() else 0) {
    invariant identical(rehearsal, plant.after_minutes(passed))
    invariant found.size == plant.loops.size and rehearsal.loops.size == plant.loops.size
    invariant every i, first in found {
      if first is some(ice) {
        1 <= ice.minutes <= spans[i] and comes_true(plant, i, ice)
      } else {
        plant.loops[i].is_frozen() or stays_free_of_ice(plant, i, min(passed, spans[i]))
      }
    }

    rehearsal.advance(1)
    for i, edit first in found {
      if first is none and passed < spans[i] { first = ice_in(rehearsal.loops[i], passed + 1) }
    }
  }

  found
}

fn ice_in(watched: WaterLoop, minutes: Int) -> Ice? {
  Ice { stretch: try watched.stretches.find_where(stretch => stretch.is_frozen()), minutes }
}

// Water that's almost frozen at a restart goes on cooling until it's flushed out, so the day is
// counted from then.
fn minutes_to_watch(watched: WaterLoop, now: Minute) -> Int {
  if watched.is_frozen() { return 0 }
  (watched.pump.restart() else now) - now + calendar.minutes_per_day
}
