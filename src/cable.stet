// The switch on a stretch's warming cable, and its timer.
import ./calendar { Span }

pub type Cable =
  | off
  | on                         // until it's switched off
  | timed(minutes_left: Span)  // on, including the coming minute

pub fn Cable.is_on(self) -> Bool { self is not :off }

pub fn Cable.off_in_minutes(self) -> Span? {
  if self is :timed(minutes_left) { minutes_left } else { none }
}

// It's what `before` becomes in that many minutes. A timed cable is on until its minutes are up,
// and off from then on. No other changes by itself.
pub spec fn Cable.has_counted(self, before: Cable, minutes: Int) -> Bool {
  :timed(set_for) = before else return self == before
  if minutes < set_for { self is :timed(left) and left == set_for - minutes } else { self is :off }
}

pub fn Cable.after_a_minute(self) -> Cable {
  claim result.has_counted(self, 1)

  :timed(minutes_left) = self else return self
  if minutes_left > 1 { :timed(minutes_left - 1) } else { :off }
}
