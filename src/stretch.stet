// One stretch of a loop: a pipe that's always full, and the slugs of water inside it.
import ./cable { Cable }
import ./pipe { Pipe }
import ./water { Heat, Slug }
import ./weather { Air }

// The newest slug grows until it's this fraction of the stretch, or a trickle would fill the
// stretch with countless tiny ones.
const slugs_per_stretch = 50

// A crew needs this long with the pump stopped to mend a leak, in one stop or in several.
const repair_minutes = 180

pub data Leak { ml_per_minute: Size, repair_minutes_left: Int = repair_minutes }

pub type Stretch {
  pub readonly pipe: Pipe,
  pub readonly slugs: List<Slug>,  // from the outlet back to the inlet
  pub readonly cable: Cable = :off,
  pub readonly cable_joules: Int = 0,
  pub readonly leak: Leak? = none,
}
  // No water appears or vanishes inside a stretch.
  claim @slugs.sum(slug => slug.ml) == @pipe.capacity_ml()

pub fn Stretch.new(take pipe: Pipe, heat: Heat) -> Stretch {
  ml = pipe.capacity_ml()
  Stretch { pipe, slugs: [Slug { ml, heat }] }
}

pub fn Stretch.coldest(self) -> Heat {
  claim every slug in @slugs { result <= slug.heat }
  claim any slug in @slugs { result == slug.heat }

  (@slugs.min_by(slug => slug.heat) else panic("a stretch is never empty")).heat
}

// Any ice at all counts.
pub fn Stretch.is_frozen(self) -> Bool {
  claim result == any slug in @slugs { slug.heat < 0 }

  @slugs.any(slug => water.has_ice(slug.heat))
}

pub spec fn Stretch.with_cable(self, cable: Cable) -> Stretch { Stretch { ..self, cable } }

pub fn Stretch.set_cable(edit self, cable: Cable) { @cable = cable }

// Any earlier leak is replaced, and the crew has all of its three hours still to do.
pub spec fn Stretch.with_leak(self, ml_per_minute: Size) -> Stretch {
  Stretch { ..self, leak: Leak { ml_per_minute, repair_minutes_left: 180 } }
}

pub fn Stretch.spring_leak(edit self, ml_per_minute: Size) { @leak = Leak { ml_per_minute } }

pub fn Stretch.leak_ml_per_minute(self) -> Size { @leak?.ml_per_minute else 0 }

// The leak that's left after a minute's work on it.
pub spec fn Stretch.leak_after_repair(self) -> Leak? {
  leak = try @leak
  if leak.repair_minutes_left <= 1 { return none }
  Leak { ..leak, repair_minutes_left: leak.repair_minutes_left - 1 }
}

pub fn Stretch.repair_for_a_minute(edit self) {
  leak = @leak else return
  left = leak.repair_minutes_left - 1
  @leak = if left > 0 { Leak { ..leak, repair_minutes_left: left } } else { none }
}

// Pushes water in at the inlet, and returns what that pushes out of the outlet, mixed into one
// slug.
pub fn Stretch.pass(edit self, incoming: Slug) -> Slug {
  claim result.ml == incoming.ml
  claim if incoming.ml == 0 { identical(self, old self) and result == incoming }

  // Moving and mixing make no ice.
  claim if incoming.heat >= 0 and not (old self).is_frozen() {
    result.heat >= 0 and not @is_frozen()
  }

  if incoming.ml == 0 { return incoming }
  newest = @slugs.size - 1
  if @slugs[newest].ml * slugs_per_stretch < @pipe.capacity_ml() {
    @slugs[newest] = @slugs[newest].mixed_with(incoming)
  } else {
    @slugs.push(incoming)
  }

  var outgoing = Slug { ml: 0, heat: 0 }
  while outgoing.ml < incoming.ml {
    invariant @slugs.sum(slug => slug.ml) + outgoing.ml == @pipe.capacity_ml() + incoming.ml

    ml = min(@slugs[0].ml, incoming.ml - outgoing.ml)
    outgoing = outgoing.mixed_with(Slug { ml, heat: @slugs[0].heat })
    if ml == @slugs[0].ml { _ = @slugs.remove(0) } else { @slugs[0].ml -= ml }
  }

  outgoing
}

// The same slugs are in the same places, and each has been exposed to `air` for a minute.
pub spec fn Stretch.has_stood(self, before: Stretch, air: Air) -> Bool {
  identical(@pipe, before.pipe)
    and @cable == before.cable.after_a_minute()
    and @slugs.size == before.slugs.size
    and every i, slug in before.slugs {
      @slugs[i].ml == slug.ml
        and @slugs[i].heat
          == water.after_a_minute(slug.heat, @pipe.exposure(air, before.cable.is_on()))
    }
}

// Exposes every slug to the weather and the cable for a minute, which the cable's timer counts.
pub fn Stretch.expose(edit self, air: Air) {
  claim @has_stood(old self, air)

  // A cable that's off gives no heat and uses nothing. One with a timer is just like one without.
  spec plain = (old @pipe).exposure(air, old @cable is not :off)
  claim every i, slug in old @slugs { @slugs[i].heat == water.after_a_minute(slug.heat, plain) }
  claim @cable_joules - old @cable_joules
    == if old @cable is :off { 0 } else { water.cable_joules(old @slugs, plain) }

  exposure = @pipe.exposure(air, @cable.is_on())
  if @cable.is_on() { @cable_joules += water.cable_joules(@slugs, exposure) }
  for edit slug in @slugs { slug.heat = water.after_a_minute(slug.heat, exposure) }
  @cable = @cable.after_a_minute()
}
