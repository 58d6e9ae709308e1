// What the unit tests share. They write every temperature as a multiple of `degree`.
import ./pipe { Pipe }
import ./units { degree }
import ./weather { Air, AirTemperature, Weather, WindKph }

// It holds 785.3 liters.
pub const sample_pipe = Pipe {
  name: "sample",
  laying: :raised,
  meters: 100,
  bore_mm: 100,
  loss_mw: 250,
}

pub const bitter = Air { temperature: -40 * degree, wind_kph: 0 }

pub fn bitter_weather() -> Weather { Weather.steady(bitter) }

pub fn steady(temperature: AirTemperature, wind_kph: WindKph) -> Weather {
  Weather.steady(Air { temperature, wind_kph })
}

// The loops, in the plant's order. This type is for drawing one.
pub type LoopName = town | ridge | shore

// Each loop's index in the plant.
pub const town = Int(LoopName.town)
pub const ridge = Int(LoopName.ridge)
pub const shore = Int(LoopName.shore)
