// The plant's tank, which feeds every loop and mixes what returns, and the boiler that heats it.
import ./units { degree, liter }
import ./water { Heat, Slug }

const capacity_liters = 8_000
const lake_water: Heat = 1 * degree

const boiler_max_joules_per_minute = 150_000 * 60
const joules_per_degree = capacity_liters * water.joules_per_liter_degree

// Heating oil holds 38.5 MJ a liter, and the boiler gets 80% of that into the water.
const joules_per_fuel_ml = 30_800

pub type Setpoint = Int where 1 * degree <= it <= 30 * degree

pub type Tank {
  pub readonly heat: Heat,
  pub readonly setpoint: Setpoint?,  // none if the boiler is off
  pub readonly sent_ml: Int = 0,
  pub readonly returned_ml: Int = 0,
  pub readonly refilled_ml: Int = 0,
  last_minute_joules: Int = 0,
  total_joules: Int = 0,
}
  // The tank never has ice, even with the boiler off.
  claim @heat >= 0
  // The lake replaces exactly what was sent and didn't come back.
  claim @sent_ml == @returned_ml + @refilled_ml

pub fn Tank.new(setpoint: Setpoint) -> Tank { Tank { heat: setpoint, setpoint } }

pub spec fn Tank.with_setpoint(self, setpoint: Setpoint?) -> Tank { Tank { ..self, setpoint } }

pub fn Tank.set_boiler(edit self, setpoint: Setpoint?) { @setpoint = setpoint }

pub fn Tank.boiler_watts(self) -> Int { @last_minute_joules / 60 }

pub fn Tank.fuel_ml(self) -> Int { @total_joules / joules_per_fuel_ml }

// Mixes what the loops returned into what they left behind, and fills the tank up from the lake.
pub fn Tank.exchange(edit self, sent_ml: Int, returned: Slug) {
  require returned.ml <= sent_ml <= capacity_liters * liter
  proved require returned.heat >= 0

  claim @sent_ml == old @sent_ml + sent_ml and @returned_ml == old @returned_ml + returned.ml

  // The tank is full again, and has the mean heat of those three. Each mixing rounds once.
  spec total_heat = (capacity_liters * liter - sent_ml) * old @heat
    + returned.ml * returned.heat
    + (sent_ml - returned.ml) * lake_water
  claim (@heat * capacity_liters * liter - total_heat).abs() < 2 * capacity_liters * liter

  left_behind = Slug { ml: capacity_liters * liter - sent_ml, heat: @heat }
  refill = Slug { ml: sent_ml - returned.ml, heat: lake_water }
  @heat = left_behind.mixed_with(returned).mixed_with(refill).heat
  @sent_ml += sent_ml
  @returned_ml += returned.ml
  @refilled_ml += refill.ml
}

// The boiler has had one minute since `before`. It gave at most 150 kW and didn't overshoot, and if
// the tank is still below its setpoint, it gave all but a watt of that.
pub spec fn Tank.has_fired_once(self, before: Tank) -> Bool {
  joules = @total_joules - before.total_joules
  setpoint = before.setpoint else 0
  @setpoint == before.setpoint
    and @last_minute_joules == joules
    and 0 <= joules <= 150_000 * 60
    and (joules == 0 or @heat <= setpoint)
    and (@heat >= setpoint or joules >= 149_999 * 60)
}

// Burns what it takes to reach the setpoint, or as much as the boiler can in a minute.
pub fn Tank.fire_boiler(edit self) {
  claim @has_fired_once(old self)

  // It never cools the tank or overshoots, and shows at most 150 kW.
  claim old @heat <= @heat <= max(old @heat, @setpoint else 0)
  claim 0 <= @boiler_watts() <= 150_000

  // All the heat that the tank gains is counted.
  claim @last_minute_joules == (@heat - old @heat) * joules_per_degree / degree

  // It burns exactly when the tank is below its setpoint.
  claim (@total_joules > old @total_joules)
    == (@setpoint is some(setpoint) and old @heat < setpoint)

  shortfall = if @setpoint is some(setpoint) and setpoint > @heat { setpoint - @heat } else { 0 }
  warming = min(shortfall, boiler_max_joules_per_minute * degree / joules_per_degree)
  @heat += warming
  @last_minute_joules = warming * joules_per_degree / degree
  @total_joules += @last_minute_joules
}
