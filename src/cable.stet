// The switch on a stretch's warming cable, and its timer.
import ./calendar { Span }

pub type Cable =
  | off
  | on                         // until it's switched off
  | timed(minutes_left: Span)  // on, including the coming minute

pub fn Cable.is_on(self) -> Bool { self is not :off }

pub fn Cable.off_in_minutes(self) -> Span? {
  if self is :timed(minutes_left) { minutes_left } else { none }
}

pub fn Cable.after_a_minute(self) -> Cable {
  :timed(minutes_left) = self else return self
  if minutes_left > 1 { :timed(minutes_left - 1) } else { :off }
}
