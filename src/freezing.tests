import ./calendar { Span }
import ./fixtures { bitter_weather, sample_pipe, steady }
import ./units { degree }
import ./water { Slug }

// Cooling from 8 °C to 0 °C takes ln(48 / 40) / 0.000456 = 399.8 minutes.
expect minutes_to_ice(Stretch.new(sample_pipe, 8 * degree), bitter_weather(), 0) == 400
expect minutes_to_ice(Stretch.new(sample_pipe, 0), bitter_weather(), 0) == 1
expect minutes_to_ice(Stretch.new(sample_pipe, -1), bitter_weather(), 0) == 0
expect first_ice([], bitter_weather(), 0) is none

test "no ice is predicted in a thaw, or under a cable" {
  var stretch = Stretch.new(sample_pipe, 0)
  expect minutes_to_ice(stretch, steady(0, 100), 0) is none
  stretch.set_cable(:on)
  expect minutes_to_ice(stretch, bitter_weather(), 0) is none
}

// At 10 °C when its cable goes off, the water lasts for ln(50 / 40) / 0.000456 = 489.3 minutes.
test "the prediction knows when a cable will go off" {
  (minutes, expected) = each<(Span, Int?)>((1, 491), (9_590, 10_080), (9_591, none), (10_080, none))
  var stretch = Stretch.new(sample_pipe, 10 * degree)
  stretch.set_cable(:timed(minutes))
  expect minutes_to_ice(stretch, bitter_weather(), 0) == expected
}

test "the first ice is in the first of the stretches that freeze soonest" {
  stretches = [9, 8, 8].map(celsius => Stretch.new(sample_pipe, celsius * degree))
  expect first_ice(stretches, bitter_weather(), 0) == Ice { stretch: 1, minutes: 400 }
}

test "ice forms when predicted, in changing weather and uneven water" {
  weather = Weather.made_up(3)
  start = each(0, 59, 100_000, 400_001, 525_590, 10_000_000_000_000)
  var stretch = Stretch.new(sample_pipe, 8 * degree)
  for celsius in [12, 3, 9] {
    _ = stretch.pass(Slug { ml: 100_000, heat: celsius * degree })
  }

  stretch.set_cable(each<Cable>(:off, :timed(1), :timed(700)))
  predicted = minutes_to_ice(stretch, weather, start)

  var minutes = 0
  while minutes < horizon and not stretch.is_frozen() {
    stretch.expose(weather.at(start + minutes))
    minutes += 1
  }

  expect predicted == if stretch.is_frozen() { minutes } else { none }
}
