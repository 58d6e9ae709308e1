// The whole plant, and the rules that involve more than one of its parts.
import ./calendar { Minute, Span }

pub type Plant { pub readonly now: Minute = 0 }

pub fn Plant.new() -> Plant { Plant {} }

pub fn Plant.advance(edit self, minutes: Span) { @now += minutes }
