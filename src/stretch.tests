import ./fixtures { bitter, sample_pipe }
import ./units { degree }

test "warm water reaches the outlet only after it has pushed out all the cold" {
  var stretch = Stretch.new(sample_pipe, 2 * degree)
  warm = Slug { ml: 100_000, heat: 10 * degree }
  for _ in 0..7 {
    expect stretch.pass(warm) == Slug { ml: 100_000, heat: 2 * degree }
  }

  expect stretch.pass(warm).heat == 3_176 * degree / 1_000  // 85.3 liters of cold and 14.7 of warm
  expect stretch.pass(warm) == warm
}

test "moving water is coldest at the outlet" {
  var stretch = Stretch.new(sample_pipe, 8 * degree)
  for _ in 0..20 {
    _ = stretch.pass(Slug { ml: 100_000, heat: 8 * degree })
    stretch.expose(bitter)
  }

  expect stretch.slugs.size == 8
  expect stretch.slugs.map(slug => slug.heat).is_sorted()
  expect stretch.coldest() == stretch.slugs[0].heat
}

// Cooling from 8 °C to 0 °C takes ln(48 / 40) / 0.000456 = 399.8 minutes.
test "standing water freezes" {
  var stretch = Stretch.new(sample_pipe, 8 * degree)
  for _ in 0..399 { stretch.expose(bitter) }
  expect not stretch.is_frozen()
  stretch.expose(bitter)
  expect stretch.is_frozen()
}

test "a trickle doesn't pile up slugs" {
  var stretch = Stretch.new(sample_pipe, 8 * degree)
  for _ in 0..20_000 { _ = stretch.pass(Slug { ml: 50, heat: 8 * degree }) }
  expect stretch.slugs.size <= slugs_per_stretch + 2
}

type Push = Int where 0 <= it <= 2_000_000

fn total_heat(slugs: [Slug]) -> Int { slugs.sum(slug => slug.ml * slug.heat) }

test "moving and mixing lose no water, and no heat beyond rounding" (pushes: List<(Push, Heat)>) {
  var stretch = Stretch.new(sample_pipe, 8 * degree)
  for (ml, heat) in pushes {
    before = total_heat(stretch.slugs) + ml * heat
    roundings = stretch.slugs.size + 2
    outgoing = stretch.pass(Slug { ml, heat })
    expect outgoing.ml == ml
    expect stretch.slugs.sum(slug => slug.ml) == 785_300
    after = total_heat(stretch.slugs) + outgoing.ml * outgoing.heat
    expect (after - before).abs() <= roundings * (ml + 785_300 / slugs_per_stretch)
  }
}

test "a cable thaws a stretch, draws its full power meanwhile, and never overheats it" {
  var stretch = Stretch.new(sample_pipe, -degree)
  stretch.set_cable(:on)
  for _ in 0..60 { stretch.expose(bitter) }
  expect not stretch.is_frozen()
  expect 7_199_000 < stretch.cable_joules <= 7_200_000  // 2 kW for an hour

  for _ in 0..2_000 { stretch.expose(bitter) }
  expect stretch.coldest() == 10 * degree
}

test "a timed cable heats for just its minutes, and then is off" {
  minutes = each(1, 2, 60)
  var timed = Stretch.new(sample_pipe, 2 * degree), by_hand = copy timed
  timed.set_cable(:timed(minutes))
  by_hand.set_cable(:on)
  for passed in 0..minutes {
    expect timed.cable.off_in_minutes() == minutes - passed
    timed.expose(bitter)
    by_hand.expose(bitter)
  }

  by_hand.set_cable(:off)
  expect timed == by_hand
}
