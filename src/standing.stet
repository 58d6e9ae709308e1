// Why the estimate comes true over many minutes. Nothing here runs: `Plant.advance` claims it.
import ./calendar { Minute }
import ./freezing { Ice, can_stand }
import ./stretch { Stretch }
import ./water_loop { WaterLoop }
import ./weather { Weather }

pub spec fn is_off_until(before: WaterLoop, until: Minute) -> Bool {
  before.pump is :stopped(restart) | :tripped(restart) and until <= restart
}

// `after` is the loop `minutes` after the estimate was made. It has no ice before the estimated
// time, and at that time it has ice in the estimated place.
pub spec fn is_as_estimated(after: WaterLoop, estimate: Ice?, minutes: Int) -> Bool {
  if minutes < freezing.ice_free_minutes(estimate) { return not after.is_frozen() }
  ice = estimate else return true
  minutes > ice.minutes or after.stretches.get(ice.stretch)?.is_frozen() == true
}

// The prediction that was made at `start` is that of the minutes since, followed by the one that
// would be made `now`.
spec fn agrees(
  before: Stretch,
  after: Stretch,
  weather: Weather,
  start: Minute,
  now: Minute,
) -> Bool {
  opaque
  start <= now and every until: Minute {
    if until >= now {
      can_stand(before, weather, start, until)
        == ((now == start or can_stand(before, weather, start, now - 1))
          and can_stand(after, weather, now, until))
    }
  }
}

// The same, for every stretch of a loop whose pump has been off since `start`.
pub spec fn is_on_course(
  before: WaterLoop,
  after: WaterLoop,
  weather: Weather,
  start: Minute,
  now: Minute,
) -> Bool {
  (after.pump == before.pump or before.pump.restart() == now)
    and after.stretches.size == before.stretches.size
    and every i, stretch in before.stretches {
      agrees(stretch, after.stretches[i], weather, start, now)
    }
}

proof fn still_agrees(
  before: Stretch,
  last: Stretch,
  after: Stretch,
  weather: Weather,
  start: Minute,
  now: Minute,
  next: Minute,
) {
  require next == now + 1,
    agrees(before, last, weather, start, now),
    after.has_stood(last, weather.at(now))
  claim agrees(before, after, weather, start, next)

  prove can_stand(last, weather, now, now) == not last.is_frozen()
  prove every until: Minute {
    if until >= next {
      can_stand(last, weather, now, until)
        == (not last.is_frozen() and can_stand(after, weather, next, until))
    }
  } by {
    // Standing for a minute uses up exactly that minute of the prediction.
    if until >= next {
      freezing.standing_uses_up_a_minute(last, after, weather, now, until)
    }
  }
}

pub proof fn stays_on_course(
  before: WaterLoop,
  last: WaterLoop,
  after: WaterLoop,
  weather: Weather,
  start: Minute,
  now: Minute,
  next: Minute,
) {
  require next == now + 1,
    is_off_until(before, next),
    is_on_course(before, last, weather, start, now)
  require after.has_moved_if_able(last, weather, now), after.has_kept_settings(last, now)
  claim is_on_course(before, after, weather, start, next)

  prove every i, stretch in before.stretches {
    agrees(stretch, after.stretches[i], weather, start, next)
  } by {
    still_agrees(stretch, last.stretches[i], after.stretches[i], weather, start, now, next)
  }
}

pub proof fn ends_as_estimated(
  before: WaterLoop,
  after: WaterLoop,
  weather: Weather,
  start: Minute,
  now: Minute,
) {
  require start < now, is_on_course(before, after, weather, start, now)
  claim is_as_estimated(after, freezing.first_ice(before.stretches, weather, start), now - start)

  prove every i, stretch in after.stretches {
    can_stand(before.stretches[i], weather, start, now)
      == (can_stand(before.stretches[i], weather, start, now - 1) and not stretch.is_frozen())
  } by {
    prove can_stand(stretch, weather, now, now) == not stretch.is_frozen()
  }
}
