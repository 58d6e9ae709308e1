// The fixed facts about a stretch of pipe, and what the weather does to the water inside it.
import ./units { degree }
import ./water { Exposure }
import ./weather { Air }

// What a warming cable gives each meter. That can lose to a storm on a bridge.
const cable_mw = 20_000

pub type Laying = buried | raised | bridge

pub data Pipe {
  name: Text,
  laying: Laying,
  meters: Int where 1 <= it <= 10_000,
  bore_mm: Int where 50 <= it <= 300,
  // The heat that a meter loses in still air, in milliwatts for each degree of difference.
  loss_mw: Int where 0 <= it <= 1_000,
  homes: Size = 0,
}

// The area of the bore, with 355/113 for pi.
fn Pipe.ml_per_meter(self) -> Int { @bore_mm * @bore_mm * 355 / (4 * 113) }

pub fn Pipe.capacity_ml(self) -> Size { @meters * @ml_per_meter() }

// How far this much power in each meter moves the water's temperature in a minute.
fn Pipe.warming_by(self, milliwatts: Int) -> Int {
  milliwatts * 60 * degree / (@ml_per_meter() * water.joules_per_liter_degree)
}

pub fn Pipe.exposure(self, air: Air, is_cable_on: Bool) -> Exposure {
  claim never panics
  claim (result.cable_warming > 0) == is_cable_on

  // The ground is permafrost, which feels a quarter of the air's swings and none of the wind.
  (surroundings, wind_percent) = match @laying {
    :buried => (air.temperature / 4 - 2 * degree, 0)
    :raised => (air.temperature, air.wind_kph / 2)
    :bridge => (air.temperature, air.wind_kph)
  }

  Exposure {
    surroundings,
    loss_ppm: @warming_by(@loss_mw * (100 + wind_percent) / 100),
    cable_warming: if is_cable_on { @warming_by(cable_mw) } else { 0 },
  }
}
