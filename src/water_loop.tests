import ./fixtures { bitter_weather, steady }
import ./pipe { Pipe }
import ./units { degree }

const sheltered = Pipe {
  name: "a",
  laying: :buried,
  meters: 100,
  bore_mm: 100,
  loss_mw: 200,
  homes: 10,
}

const exposed = Pipe { ..sheltered, name: "b", laying: :bridge, loss_mw: 1_000 }

const sample_layout = Layout {
  name: "sample",
  pipes: [sheltered, exposed, Pipe { ..sheltered, name: "c" }],
}

fn mild_weather() -> Weather { steady(10 * degree, 0) }

const midnight = 0

fn frozen_sample() -> WaterLoop {
  var water_loop = WaterLoop.new(sample_layout, 8 * degree)
  water_loop.set_flow(10)
  while not water_loop.is_frozen() {
    water_loop.run_minute(midnight, bitter_weather(), 1 * degree)
  }

  water_loop
}

test "the homes draw more in the morning, and the rest returns" {
  (now, drawn) = each((midnight, 30 * 30), (7 * 60, 30 * 300))
  var water_loop = WaterLoop.new(sample_layout, 8 * degree)
  water_loop.run_minute(now, bitter_weather(), 8 * degree)
  expect water_loop.meters == Meters { entered: 120_000, drawn, returned: 120_000 - drawn }
  expect water_loop.last_return == Slug { ml: 120_000 - drawn, heat: 8 * degree }
}

test "the homes can't draw more than the pump sends" {
  var water_loop =
    WaterLoop.new(Layout { name: "crowded", pipes: [Pipe { ..sheltered, homes: 900 }] }, 0)
  water_loop.set_flow(10)
  water_loop.run_minute(midnight, mild_weather(), 8 * degree)
  expect water_loop.meters == Meters { entered: 10_000, drawn: 10_000 }
}

test "a leak takes its share before the homes at its outlet" {
  var water_loop = WaterLoop.new(sample_layout, 8 * degree)
  water_loop.set_flow(10)
  water_loop.spring_leak(1, 6)
  water_loop.run_minute(7 * 60, mild_weather(), 8 * degree)  // Each stretch's homes want 3 liters.
  expect water_loop.meters == Meters { entered: 10_000, leaked: 6_000, drawn: 3_000 + 1_000 }
}

// A pipe in steady flow leaves its water exp(-loss * length / flow) of the way from the air.
test "the return settles at the temperature that the textbook gives" {
  pipe = Pipe { ..exposed, meters: 1_000, loss_mw: 250, homes: 0 }
  var water_loop = WaterLoop.new(Layout { name: "plain", pipes: [pipe] }, 8 * degree)
  for _ in 0..200 {
    water_loop.run_minute(midnight, bitter_weather(), 8 * degree)
  }

  expected = -40.0 + 48.0 * (-0.25 * 1_000.0 / (2.0 * 4_186.0)).exp()
  expect (F64(water_loop.last_return.heat) / 1e6 - expected).abs() < 0.02
}

test "one frozen stretch blocks the whole loop until it thaws" {
  var water_loop = frozen_sample()
  expect water_loop.stretches.map(stretch => stretch.is_frozen()) == [false, true, false]
  meters = water_loop.meters
  for _ in 0..10 {
    water_loop.run_minute(midnight, bitter_weather(), 30 * degree)
  }

  while water_loop.is_frozen() { water_loop.run_minute(midnight, mild_weather(), 30 * degree) }
  expect water_loop.meters == meters
  expect water_loop.frozen_minutes > 40  // Ice melts at 10 °C a quarter as fast as it forms at -40.

  water_loop.run_minute(midnight, mild_weather(), 30 * degree)
  expect water_loop.meters.entered == meters.entered + 10_000
}

test "a leak that takes everything leaves the water beyond it standing, to freeze" {
  var water_loop = WaterLoop.new(sample_layout, 8 * degree)
  water_loop.spring_leak(0, 400)
  for _ in 0..60 {
    water_loop.run_minute(midnight, bitter_weather(), 8 * degree)
  }

  expect water_loop.meters == Meters { entered: 7_200_000, leaked: 7_200_000 }
  for _ in 0..60 {
    water_loop.run_minute(midnight, bitter_weather(), 8 * degree)
  }

  expect water_loop.stretches.map(stretch => stretch.is_frozen()) == [false, true, false]
}
