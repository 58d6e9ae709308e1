// Predicts where and when ice would form in water that stands still.
import ./cable { Cable }
import ./calendar { Minute }
import ./stretch { Stretch }
import ./pipe { Pipe }
import ./water { Heat }
import ./weather { Weather }

// How far ahead the prediction looks, which is as long as the longest stop.
pub const horizon = calendar.minutes_per_week

// The first ice: which stretch it forms in, and in how many minutes. That's 0 if it's there
// already.
pub data Ice { stretch: Size, minutes: Int }

// Water that stands in this pipe has no ice at any minute from `now` to `until`, inclusive.
// `cable` is as it is at `now`, and may run out on the way.
pub spec fn stays_liquid(
  heat: Heat,
  pipe: Pipe,
  cable: Cable,
  weather: Weather,
  now: Minute,
  until: Minute,
) -> Bool {
  decreases until - now

  if heat < 0 { return false }
  if now >= until { return true }
  next = water.after_a_minute(heat, pipe.exposure(weather.at(now), cable.is_on()))
  stays_liquid(next, pipe, cable.after_a_minute(), weather, now + 1, until)
}

// The same, for every slug in a stretch.
pub spec fn can_stand(stretch: Stretch, weather: Weather, now: Minute, until: Minute) -> Bool {
  every slug in stretch.slugs {
    stays_liquid(slug.heat, stretch.pipe, stretch.cable, weather, now, until)
  }
}

// The prediction agrees with what the plant does: standing for a minute uses up exactly that
// minute.
pub proof fn standing_uses_up_a_minute(
  before: Stretch,
  after: Stretch,
  weather: Weather,
  now: Minute,
  until: Minute,
) {
  require now < until, after.has_stood(before, weather.at(now))
  claim can_stand(before, weather, now, until)
    == (not before.is_frozen() and can_stand(after, weather, now + 1, until))
}

proof fn warmer_lasts_as_long(
  colder: Heat,
  warmer: Heat,
  pipe: Pipe,
  cable: Cable,
  weather: Weather,
  now: Minute,
  until: Minute,
) {
  require colder <= warmer, stays_liquid(colder, pipe, cable, weather, now, until)
  claim stays_liquid(warmer, pipe, cable, weather, now, until)
  decreases until - now

  if now < until {
    exposure = pipe.exposure(weather.at(now), cable.is_on())
    water.keeps_order(colder, warmer, exposure)  // This is why the coldest slug is enough.
    warmer_lasts_as_long(
      water.after_a_minute(colder, exposure),
      water.after_a_minute(warmer, exposure),
      pipe,
      cable.after_a_minute(),
      weather,
      now + 1,
      until,
    )
  }
}

proof fn coldest_decides(
  stretch: Stretch,
  coldest: Heat,
  weather: Weather,
  now: Minute,
  until: Minute,
) {
  require every slug in stretch.slugs { coldest <= slug.heat }
  require any slug in stretch.slugs { coldest == slug.heat }
  claim can_stand(stretch, weather, now, until)
    == stays_liquid(coldest, stretch.pipe, stretch.cable, weather, now, until)

  if stays_liquid(coldest, stretch.pipe, stretch.cable, weather, now, until) {
    prove every slug in stretch.slugs {
      stays_liquid(slug.heat, stretch.pipe, stretch.cable, weather, now, until)
    } by {
      warmer_lasts_as_long(coldest, slug.heat, stretch.pipe, stretch.cable, weather, now, until)
    }
  }
}

pub spec fn ice_free_minutes(first: Ice?) -> Int {
  if first is some(ice) { ice.minutes } else { horizon + 1 }
}

// Returns none if no ice forms within the horizon. Of stretches that tie, it names the first.
pub fn first_ice(stretches: [Stretch], weather: Weather, now: Minute) -> Ice? {
  // Every stretch is liquid until then.
  claim every stretch in stretches {
    every until: Minute {
      if now <= until < now + ice_free_minutes(result) { can_stand(stretch, weather, now, until) }
    }
  }

  // And from then on, the one that's named isn't.
  claim if result is some(ice) {
    ice.stretch < stretches.size and 0 <= ice.minutes <= horizon and every until: Minute {
      if now + ice.minutes <= until <= now + horizon {
        not can_stand(stretches[ice.stretch], weather, now, until)
      }
    }
  }

  var first: Ice? = none
  for index, stretch in stretches {
    minutes = minutes_to_ice(stretch, weather, now) else continue
    if first is some(earlier) and earlier.minutes <= minutes { continue }
    first = Ice { stretch: index, minutes }
  }

  first
}

// The coldest slug stays the coldest, so it's the only one to follow.
pub fn minutes_to_ice(stretch: Stretch, weather: Weather, now: Minute) -> Int? {
  claim if result is some(minutes) { 0 <= minutes <= horizon }
  claim every until: Minute {
    if now <= until <= now + horizon {
      can_stand(stretch, weather, now, until) == (until - now < (result else horizon + 1))
    }
  }

  var heat = stretch.coldest(), cable = stretch.cable, minutes = 0
  prove every until: Minute {
    can_stand(stretch, weather, now, until)
      == stays_liquid(heat, stretch.pipe, stretch.cable, weather, now, until)
  } by {
    coldest_decides(stretch, heat, weather, now, until)
  }

  while not water.has_ice(heat) {
    invariant every until: Minute {
      if now <= until {
        can_stand(stretch, weather, now, until)
          == (until < now + minutes
            or stays_liquid(heat, stretch.pipe, cable, weather, now + minutes, until))
      }
    }

    if minutes == horizon { return none }
    exposure = stretch.pipe.exposure(weather.at(now + minutes), cable.is_on())
    heat = water.after_a_minute(heat, exposure)
    cable = cable.after_a_minute()
    minutes += 1
  }

  minutes
}
