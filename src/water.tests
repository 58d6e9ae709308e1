import ./fixtures { bitter }

const exposure = Exposure { surroundings: bitter.temperature, loss_ppm: 1_000 }

fn after(minutes: Int, start: Heat) -> Heat {
  var heat = start
  for _ in 0..minutes { heat = after_a_minute(heat, exposure) }
  heat
}

test "water cools along an exponential curve" {
  minutes = each(1, 60, 180)
  expected = -40.0 + 48.0 * (-0.001 * F64(minutes)).exp()
  expect (F64(after(minutes, 8 * degree)) / 1e6 - expected).abs() < 0.005
}

// It loses 0.04 degrees' worth a minute, so freezing solid takes 79.8 / 0.04 minutes.
test "water stays at 0 °C until it's solid, and then cools to its surroundings" {
  expect not has_ice(0) and has_ice(after(1, 0))
  expect temperature(after(1_995, 0)) == 0
  expect temperature(after(1_996, 0)) < 0
  expect units.celsius(temperature(after(20_000, 0))) == "-40.00"
}

test "a mix has the mean temperature, weighted by volume" {
  warm = Slug { ml: 1_000, heat: 8 * degree }
  empty = Slug { ml: 0, heat: 0 }
  expect warm.mixed_with(Slug { ml: 3_000, heat: 4 * degree })
    == Slug { ml: 4_000, heat: 5 * degree }
  expect warm.mixed_with(empty) == warm and empty.mixed_with(warm) == warm
  expect empty.mixed_with(empty) == empty
}

expect [1, 0, -1, -latent_heat / 2, -latent_heat - degree].map(heat => ice_percent(heat))
  == [0, 0, 1, 50, 100]
