// Water, and how it warms, cools, freezes and mixes.
import ./units { degree, liter }
import ./weather { AirTemperature }

// Freezing gives up as much heat as cooling water by this much.
const latent_heat = 79_800_000

// It takes this much energy to warm a liter of water by one degree.
pub const joules_per_liter_degree = 4_186

// A warming cable regulates itself, and heats no water beyond this.
const cable_cutoff = 10 * degree

// The heat that water holds. From 0 up, it's the temperature of liquid water. Below 0 there's ice,
// which is solid at `-latent_heat`. The limits are those of the air.
pub type Heat = Int where -latent_heat - 30 * degree <= it <= 30 * degree

// A body of water that moves as one, and has one temperature.
pub data Slug { ml: Size, heat: Heat }

// What water is exposed to for a minute.
pub data Exposure {
  surroundings: AirTemperature,
  // The share of its difference from the surroundings that the water loses, in millionths.
  loss_ppm: Int where 0 <= it <= 100_000,
  // How much a warming cable can add.
  cable_warming: Int where 0 <= it <= degree = 0,
}

pub fn has_ice(heat: Heat) -> Bool { heat < 0 }

// Water stays at 0 °C while it freezes. Then the ice cools, twice as fast as water would.
pub fn temperature(heat: Heat) -> Int {
  if heat >= 0 { heat } else if heat >= -latent_heat { 0 } else { 2 * (heat + latent_heat) }
}

// Rounds up, so that only water with no ice at all shows 0.
pub fn ice_percent(heat: Heat) -> Int { (-heat * 100).ceil_div(latent_heat).clamp(0, 100) }

// Newton's law of cooling.
pub fn without_cable(heat: Heat, exposure: Exposure) -> Heat {
  heat + (exposure.surroundings - temperature(heat)) * exposure.loss_ppm / 1_000_000
}

pub fn after_a_minute(heat: Heat, exposure: Exposure) -> Heat {
  claim never panics

  // Water never cools past its surroundings, and a cable never takes it above 10 °C.
  claim result <= max(without_cable(heat, exposure), 10 * degree)
  claim temperature(result) >= min(temperature(heat), exposure.surroundings)
  claim temperature(result) <= max(max(temperature(heat), exposure.surroundings), 10 * degree)

  // A cable never cools water, and ice never melts unless a cable or its surroundings warm it.
  claim result >= without_cable(heat, exposure)
  claim if exposure.cable_warming == 0 and exposure.surroundings <= temperature(heat) {
    result <= heat
  }

  unheated = without_cable(heat, exposure)
  if unheated >= cable_cutoff {
    unheated
  } else {
    min(unheated + exposure.cable_warming, cable_cutoff)
  }
}

// Colder water never overtakes warmer water that's exposed alike.
pub proof fn keeps_order(colder: Heat, warmer: Heat, exposure: Exposure) {
  require colder <= warmer
  claim after_a_minute(colder, exposure) <= after_a_minute(warmer, exposure)
}

// The energy that the cable puts into these slugs in a minute.
pub fn cable_joules(slugs: [Slug], exposure: Exposure) -> Int {
  warming = slugs.sum(slug => {
    slug.ml * (after_a_minute(slug.heat, exposure) - without_cable(slug.heat, exposure))
  })

  warming * joules_per_liter_degree / (liter * degree)
}

pub fn Slug.mixed_with(self, other: Slug) -> Slug {
  claim result.ml == @ml + other.ml
  claim min(@heat, other.heat) <= result.heat <= max(@heat, other.heat)

  if other.ml == 0 { return self }
  ml = @ml + other.ml
  Slug { ml, heat: (@ml * @heat + other.ml * other.heat) / ml }
}

// Removes what's wanted, or all that there is, and returns how much that was.
pub fn Slug.take_up_to(edit self, wanted_ml: Size) -> Size {
  taken = min(@ml, wanted_ml)
  @ml -= taken
  taken
}
