// Predicts where and when ice would form in water that stands still.
import ./calendar { Minute }
import ./stretch { Stretch }
import ./water
import ./weather { Weather }

// How far ahead the prediction looks, which is as long as the longest stop.
pub const horizon = calendar.minutes_per_week

// The first ice: which stretch it forms in, and in how many minutes. That's 0 if it's there
// already.
pub data Ice { stretch: Size, minutes: Int }

// Returns none if no ice forms within the horizon. Of stretches that tie, it names the first.
pub fn first_ice(stretches: [Stretch], weather: Weather, now: Minute) -> Ice? {
  var first: Ice? = none
  for index, stretch in stretches {
    minutes = minutes_to_ice(stretch, weather, now) else continue
    if first is some(earlier) and earlier.minutes <= minutes { continue }
    first = Ice { stretch: index, minutes }
  }

  first
}

// The coldest slug stays the coldest, so it's the only one to follow.
pub fn minutes_to_ice(stretch: Stretch, weather: Weather, now: Minute) -> Int? {
  var heat = stretch.coldest(), minutes = 0
  while not water.has_ice(heat) {
    if minutes == horizon { return none }
    exposure = stretch.pipe.exposure(weather.at(now + minutes), stretch.is_cable_on)
    heat = water.after_a_minute(heat, exposure)
    minutes += 1
  }

  minutes
}
