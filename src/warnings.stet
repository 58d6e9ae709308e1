// Finds the loops that are heading for ice, by running a copy of the whole plant ahead.
import ./calendar { Minute }
import ./freezing { Ice }
import ./plant { Plant }
import ./water_loop { WaterLoop }

// One line for each loop that's heading for ice, in the plant's order.
pub fn lines(plant: Plant) -> List<Text> {
  var warnings = List<Text>()
  for i, first in coming_ice(plant) {
    if first is some(ice) { warnings.push(line(plant.loops[i], ice)) }
  }

  warnings
}

fn line(warned: WaterLoop, ice: Ice) -> Text {
  place = warned.stretches[ice.stretch].pipe.name
  "warning loop={warned.name} freezes_in_min={ice.minutes} freezes_at={place}"
}

// For each loop, its first ice if no more commands come. That's none if it has ice already, or has
// none within its span. The loops share a tank, so one rehearsal serves them all.
fn coming_ice(plant: Plant) -> List<Ice?> {
  spans = plant.loops.map(each => minutes_to_watch(each, plant.now))
  var rehearsal = copy plant
  var found: List<Ice?> = plant.loops.map(_ => none)
  for minutes in 1..=(spans.max() else 0) {
    rehearsal.advance(1)
    for i, each in rehearsal.loops {
      if found[i] is not none or minutes > spans[i] { continue }
      stretch = each.stretches.find_where(stretch => stretch.is_frozen()) else continue
      found[i] = Ice { stretch, minutes }
    }
  }

  found
}

// Water that's almost frozen at a restart goes on cooling until it's flushed out, so the day is
// counted from then.
fn minutes_to_watch(watched: WaterLoop, now: Minute) -> Int {
  if watched.is_frozen() { return 0 }
  (watched.pump.restart() else now) - now + calendar.minutes_per_day
}
