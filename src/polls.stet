// The answers to polls. Each line is a kind of reading, followed by `key=value` pairs.
import ./calendar { Minute }
import ./plant { Plant }
import ./protocol { Poll }
import ./units { celsius }

const forecast_hours = 24

pub fn answer(plant: Plant, poll: Poll) -> List<Text> {
  match poll {
    :status => [clock_line(plant), weather_line(plant, plant.now)]
    :forecast => forecast(plant)
  }
}

fn clock_line(plant: Plant) -> Text {
  now = plant.now
  "clock minute={now} day={calendar.day(now)} time={calendar.time_of_day(now)}"
}

fn weather_line(plant: Plant, minute: Minute) -> Text {
  air = plant.weather.at(minute)
  time = calendar.time_of_day(minute)
  "weather time={time} air_c={celsius(air.temperature)} wind_kph={air.wind_kph}"
}

// The weather at the start of each coming hour.
fn forecast(plant: Plant) -> List<Text> {
  this_hour = plant.now / calendar.minutes_per_hour
  List.filled_by(forecast_hours, i => {
    weather_line(plant, (this_hour + i + 1) * calendar.minutes_per_hour)
  })
}
