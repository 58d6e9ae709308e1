import ./fixtures { steady }
import ./units { degree }

// Flows and leaks are small, so that they and the homes often come close to each other.
type SmallFlow = Int where 10 <= it <= 30
type SmallLeak = Int where 1 <= it <= 15
type Hour = Int where 0 <= it <= 23

// Runs a minute, and compares each stretch with what standing for that minute would make of it.
fn enters_every_stretch(take plant: Plant, index: Size) -> Bool {
  var stood = copy plant.loops[index].stretches
  for edit stretch in stood { stretch.expose(plant.weather.at(plant.now)) }
  plant.advance(1)
  every at in 0..stood.size { plant.loops[index].stretches[at].slugs != stood[at].slugs }
}

test "a running loop is shown as moving just when water then enters every stretch" (
  flow: SmallFlow,
  leaks: [SmallLeak?; 5],
  hour: Hour,
  is_just_before: Bool,
) {
  set_time_limit(120s)
  var plant = Plant.new(steady(-5 * degree, 0))
  plant.advance((hour + 1) * 60 - if is_just_before { 1 } else { 0 })
  for index in 0..plant.loops.size {
    plant.set_flow(index, flow)
    for at in 0..plant.loops[index].stretches.size {
      if leaks[at] is some(rate) { plant.spring_leak(index, at, rate) }
    }

    water = if enters_every_stretch(plant, index) { "moving" } else { "partly_still" }
    expect loop_line(plant, plant.loops[index]).contains(" water={water} ")
  }
}
