// Why the plant refused a well-formed request.

pub type Refusal =
  | no_such_loop
  | no_such_stretch
  | pump_tripped  // It can be neither stopped nor started until its fault has passed.
  | pump_stopped  // A pump that an operator has stopped can't trip.
  | would_freeze(loop_name: Text, stretch_name: Text, minutes: Int)  // before the pump's restart
  | too_late  // A fault can only be scheduled for a minute that's still to come.
  | schedule_full
  | no_such_fault

// What the client is told, after "ERR".
pub fn Refusal.message(self) -> Text {
  if self is :would_freeze(loop_name, stretch_name, minutes) {
    return "{@name} loop={loop_name} ice_in_min={minutes} ice_at={stretch_name}"
  }

  @name
}
