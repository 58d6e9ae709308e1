// The whole plant, and the rules that involve more than one of its parts.
import ./calendar { Minute, Span }
import ./weather { Weather }

pub type Plant { pub readonly now: Minute = 0, pub readonly weather: Weather }

pub fn Plant.new(take weather: Weather) -> Plant { Plant { weather } }

pub fn Plant.advance(edit self, minutes: Span) { @now += minutes }

pub fn Plant.set_weather(edit self, take weather: Weather) { @weather = weather }
