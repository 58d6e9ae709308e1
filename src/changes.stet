// What the loops do by themselves as time passes, found by comparing each minute with the last.
import ./plant { Plant }
import ./water_loop { WaterLoop }

// A loop's changes in one minute come in this order.
pub type Kind = mended(stretch: Size) | restarted | frozen(stretch: Size) | thawed

pub data Change { loop_index: Size, kind: Kind }

// All that's compared. It's much cheaper to keep than a copy of the loop.
data Outline { has_leak: List<Bool>, is_running: Bool, is_frozen: Bool }

// Runs the plant for a minute, and returns what changed, loop by loop.
pub fn watch_minute(edit plant: Plant) -> List<Change> {
  claim identical(plant, (old plant).after_minutes(1)) and plant.now == old plant.now + 1
  claim plant.keeps_stops(old plant, none) and identical(plant.weather, old plant.weather)

  before = plant.loops.map(outline)
  plant.advance(1)

  var found = List<Change>()
  for loop_index, after in plant.loops {
    found.append(between(before[loop_index], after).map(kind => Change { loop_index, kind }))
  }

  found
}

fn outline(watched: WaterLoop) -> Outline {
  Outline {
    has_leak: watched.stretches.map(stretch => stretch.leak is not none),
    is_running: watched.pump is :running,
    is_frozen: watched.is_frozen(),
  }
}

fn between(before: Outline, after: WaterLoop) -> List<Kind> {
  var kinds = List<Kind>()
  for index, stretch in after.stretches {
    if before.has_leak[index] and stretch.leak is none { kinds.push(:mended(index)) }
  }

  if not before.is_running and after.pump is :running { kinds.push(:restarted) }
  if after.stretches.find_where(stretch => stretch.is_frozen()) is some(index) {
    if not before.is_frozen { kinds.push(:frozen(index)) }
  } else if before.is_frozen {
    kinds.push(:thawed)
  }

  kinds
}

pub fn Change.details(self, plant: Plant) -> Text {
  changed = plant.loops[@loop_index]
  start = "{@kind.name} loop={changed.name}"
  match @kind {
    :mended(index) | :frozen(index) => "{start} at={changed.stretches[index].pipe.name}"
    :restarted | :thawed => start
  }
}
