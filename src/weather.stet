// Made-up weather. It's all decided in advance, so a forecast is always right.
import math { tau }
import random
import ./calendar { Minute }
import ./units { degree }

const days_per_year = 365
const hours_per_front = 36

pub type AirTemperature = Int where -60 * degree <= it <= 30 * degree
pub type WindKph = Int where 0 <= it <= 100

pub data Air { temperature: AirTemperature, wind_kph: WindKph }

// The air in each hour from minute 0. After the last hour, it repeats.
pub type Weather { hours: Frozen<List<Air>> } where hours.value.size > 0

pub fn Weather.at(self, minute: Minute) -> Air {
  @hours.value[minute / calendar.minutes_per_hour % @hours.value.size]
}

pub fn Weather.steady(air: Air) -> Weather { Weather { hours: Frozen.of<List<Air>>([air]) } }

// A year of seasons, nights and passing fronts. The same seed always gives the same year.
pub fn Weather.made_up(seed: Int) -> Weather {
  var rng = random.new(seed)
  hour_count = days_per_year * 24
  chills = fronts(edit rng, hour_count)
  gusts = fronts(edit rng, hour_count)
  Weather {
    hours: Frozen.of(
      List.filled_by(hour_count, hour => made_up_air(hour, chills[hour], gusts[hour]))
    ),
  }
}

// A value from 0 to 1 for each hour, which drifts to a new random level with each front. The last
// front also takes the hours that are left over, and drifts back to where the year began.
fn fronts(edit rng: random.Rng, hour_count: Size) -> List<F64> {
  last = hour_count / hours_per_front - 1

  // The final two aren't used, but drawing fewer would change what each seed gives next.
  levels = List.filled_by(last + 3, _ => rng.float())
  List.filled_by(hour_count, hour => {
    front = min(hour / hours_per_front, last)
    start = front * hours_per_front
    (next, length) = if front < last {
      (front + 1, hours_per_front)
    } else {
      (0, hour_count - start)
    }

    progress = F64(hour - start) / F64(length)
    levels[front] + (levels[next] - levels[front]) * progress
  })
}

// It's coldest in the middle of January, and at four in the morning.
fn made_up_air(hour: Int, chill: F64, gust: F64) -> Air {
  winter = (tau * (F64(hour) / 24.0 - 15.0) / F64(days_per_year)).cos()
  night = (tau * F64(hour % 24 - 4) / 24.0).cos()
  front_swing = 20.0 + 8.0 * winter
  celsius = -8.0 - 20.0 * winter - 2.0 * night + front_swing * (0.5 - chill)
  tenths = (celsius * 10.0).round().to_int() else panic("the temperature is finite")
  wind_kph = (70.0 * gust * gust).round().to_int() else panic("the wind is finite")
  Air { temperature: tenths * (degree / 10), wind_kph }
}
