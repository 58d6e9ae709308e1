// What the loops do by themselves as time passes, found by comparing each minute with the last.
import ./plant { Plant }
import ./water_loop { WaterLoop }

// A loop's changes in one minute come in this order.
pub type Kind = mended(stretch: Size) | restarted | frozen(stretch: Size) | thawed

pub data Change { loop_index: Size, kind: Kind }

pub spec fn Change.is_freeze_of(self, loop_index: Int) -> Bool {
  @loop_index == loop_index and @kind is :frozen(_)
}

pub spec fn Change.is_thaw_of(self, loop_index: Int) -> Bool {
  @loop_index == loop_index and @kind is :thawed
}

// 1 if the loop has gone from no ice to some, and otherwise 0.
pub spec fn freezes_between(before: WaterLoop, after: WaterLoop) -> Int {
  if not before.is_frozen() and after.is_frozen() { 1 } else { 0 }
}

pub spec fn thaws_between(before: WaterLoop, after: WaterLoop) -> Int {
  if before.is_frozen() and not after.is_frozen() { 1 } else { 0 }
}

// All that's compared. It's much cheaper to keep than a copy of the loop.
data Outline { has_leak: List<Bool>, is_running: Bool, is_frozen: Bool }

// Runs the plant for a minute, and returns what changed, loop by loop.
pub fn watch_minute(edit plant: Plant) -> List<Change> {
  claim identical(plant, (old plant).after_minutes(1)) and plant.now == old plant.now + 1
  claim plant.keeps_stops_then_runs(old plant, none) and identical(plant.weather, old plant.weather)
  claim plant.keeps_timers(old plant)
  claim every i, after in plant.loops {
    result.count(change => change.is_freeze_of(i)) == freezes_between((old plant).loops[i], after)
      and result.count(change => change.is_thaw_of(i)) == thaws_between((old plant).loops[i], after)
  }

  before = plant.loops.map(outline)
  plant.advance(1)

  var found = List<Change>()
  for loop_index, after in plant.loops {
    invariant every i, each in plant.loops {
      found.count(change => change.is_freeze_of(i))
          == (if i < loop_index { freezes_between((old plant).loops[i], each) } else { 0 })
        and found.count(change => change.is_thaw_of(i))
          == (if i < loop_index { thaws_between((old plant).loops[i], each) } else { 0 })
    }

    found.append(between(loop_index, before[loop_index], after))
  }

  found
}

fn outline(watched: WaterLoop) -> Outline {
  Outline {
    has_leak: watched.stretches.map(stretch => stretch.leak is not none),
    is_running: watched.pump is :running,
    is_frozen: watched.is_frozen(),
  }
}

fn between(loop_index: Size, before: Outline, after: WaterLoop) -> List<Change> {
  spec freezes = if not before.is_frozen and after.is_frozen() { 1 } else { 0 }
  spec thaws = if before.is_frozen and not after.is_frozen() { 1 } else { 0 }
  claim every i: Int {
    result.count(change => change.is_freeze_of(i)) == (if i == loop_index { freezes } else { 0 })
      and result.count(change => change.is_thaw_of(i)) == (if i == loop_index { thaws } else { 0 })
  }

  var found = List<Change>()
  for index, stretch in after.stretches {
    invariant every change in found { change.kind is :mended(_) }

    if before.has_leak[index] and stretch.leak is none {
      found.push(Change { loop_index, kind: :mended(index) })
    }
  }

  if not before.is_running and after.pump is :running {
    found.push(Change { loop_index, kind: :restarted })
  }

  if after.stretches.find_where(stretch => stretch.is_frozen()) is some(index) {
    if not before.is_frozen { found.push(Change { loop_index, kind: :frozen(index) }) }
  } else if before.is_frozen {
    found.push(Change { loop_index, kind: :thawed })
  }

  found
}

pub fn Change.details(self, plant: Plant) -> Text {
  changed = plant.loops[@loop_index]
  start = "{@kind.name} loop={changed.name}"
  match @kind {
    :mended(index) | :frozen(index) => "{start} at={changed.stretches[index].pipe.name}"
    :restarted | :thawed => start
  }
}
