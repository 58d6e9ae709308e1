// Finds the loops that are heading for ice, by running a copy of the whole plant ahead.
import ./calendar { Minute }
import ./freezing { Ice }
import ./plant { Plant }
import ./water_loop { WaterLoop }

// Whether the loop at `index` has ice after that many minutes, if only time passes.
spec fn has_ice_after(plant: Plant, index: Size, minutes: Int) -> Bool? {
  plant.after_minutes(minutes).loops.get(index)?.is_frozen()
}

// The loop doesn't go from no ice to some in any of that many coming minutes.
spec fn has_no_freeze(plant: Plant, index: Size, minutes: Int) -> Bool {
  every passed in 1..=minutes {
    has_ice_after(plant, index, passed) == false or has_ice_after(plant, index, passed - 1) == true
  }
}

// Nothing calls this, but README.md relies on it, in saying that silence can be trusted. A loop
// that has no ice now has none at all for its whole span, or if it's warned, before its warning's
// minute.
pub proof fn stays_free_of_ice(plant: Plant, index: Size, minutes: Int) {
  require has_ice_after(plant, index, 0) == false, has_no_freeze(plant, index, minutes)
  claim every passed in 0..=minutes { has_ice_after(plant, index, passed) == false }
  decreases minutes

  if minutes > 0 { stays_free_of_ice(plant, index, minutes - 1) }
}

// A day, or if the pump is off, until a day after its restart.
spec fn span(plant: Plant, index: Size) -> Int {
  match plant.loops[index].pump {
    :running => 1_440
    :stopped(restart) | :tripped(restart) => restart + 1_440 - plant.now
  }
}

// The loop's next freeze is in that minute. Then it has ice in that stretch, and in no earlier one.
spec fn is_next_freeze(plant: Plant, index: Size, ice: Ice) -> Bool {
  stretches = plant.after_minutes(ice.minutes).loops.get(index)?.stretches else return false
  has_no_freeze(plant, index, ice.minutes - 1)
    and has_ice_after(plant, index, ice.minutes - 1) == false
    and ice.stretch < stretches.size
    and stretches[ice.stretch].is_frozen()
    and every earlier in 0..ice.stretch { not stretches[earlier].is_frozen() }
}

pub data Warning { loop_name: Text, stretch_name: Text, minutes: Int }

pub fn Warning.line(self) -> Text {
  "warning loop={@loop_name} freezes_in_min={@minutes} freezes_at={@stretch_name}"
}

// One for each loop that's heading for ice, in the plant's order.
pub fn find(plant: Plant) -> List<Warning> {
  // All the ice that's found is reported, under its own loop's name, and nothing else is.
  claim every i, first in coming_ice(plant) {
    if first is some(ice) { result.has(warning_of(plant.loops[i], ice)) }
  }

  claim every warning in result {
    any i, first in coming_ice(plant) {
      first is some(ice) and warning == warning_of(plant.loops[i], ice)
    }
  }

  var warnings = List<Warning>()
  for i, first in coming_ice(plant) {
    if first is some(ice) { warnings.push(warning_of(plant.loops[i], ice)) }
  }

  warnings
}

fn warning_of(warned: WaterLoop, ice: Ice) -> Warning {
  stretch_name = warned.stretches[ice.stretch].pipe.name
  Warning { loop_name: warned.name, stretch_name, minutes: ice.minutes }
}

// For each loop, its next freeze within its span if no more commands come. A loop that has ice
// already has to thaw first. The loops share a tank, so one rehearsal serves them all.
fn coming_ice(plant: Plant) -> List<Ice?> {
  claim result.size == plant.loops.size

  // A warning comes true, within its loop's span.
  claim every i, first in result {
    if first is some(ice) {
      1 <= ice.minutes <= span(plant, i) and is_next_freeze(plant, i, ice)
    }
  }

  // Silence can be trusted, whether or not the loop has ice now.
  claim every i, first in result {
    if first is none { has_no_freeze(plant, i, span(plant, i)) }
  }

  spans = plant.loops.map(each => minutes_to_watch(each, plant.now))
  var rehearsal = copy plant
  var found: List<Ice?> = plant.loops.map(_ => none)
  for passed in 0..(spans.max() else 0) {
    invariant identical(rehearsal, plant.after_minutes(passed))
    invariant every i, first in found {
      if first is some(ice) {
        1 <= ice.minutes <= spans[i] and is_next_freeze(plant, i, ice)
      } else {
        has_no_freeze(plant, i, min(passed, spans[i]))
      }
    }

    had_ice = rehearsal.loops.map(each => each.is_frozen())
    rehearsal.advance(1)
    for i, edit first in found {
      if first is none and passed < spans[i] and not had_ice[i] {
        first = ice_in(rehearsal.loops[i], passed + 1)
      }
    }
  }

  found
}

fn ice_in(watched: WaterLoop, minutes: Int) -> Ice? {
  Ice { stretch: try watched.stretches.find_where(stretch => stretch.is_frozen()), minutes }
}

// Water that's almost frozen at a restart goes on cooling until it's flushed out, so the day is
// counted from then.
fn minutes_to_watch(watched: WaterLoop, now: Minute) -> Int {
  (watched.pump.restart() else now) - now + calendar.minutes_per_day
}
