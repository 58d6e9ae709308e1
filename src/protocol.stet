// Parses a line into a request. Every number's range is checked here.
import ./calendar { Span }
import ./units
import ./weather { Air, AirTemperature, WindKph }

// A poll only reads the plant.
pub type Poll = status | forecast

pub type Command = advance(Span) | steady_weather(Air) | made_up_weather(seed: Int)

pub type Request = poll(Poll) | command(Command) | quit

pub table Verb | usage: Str {
  status       | "STATUS"
  forecast     | "FORECAST"
  weather      | "WEATHER STEADY celsius(-60..30) wind_kph(0..100), or WEATHER SEED number"
  advance      | "ADVANCE minutes(1..10080)"
  quit         | "QUIT"
}

pub type ParseError = unknown_verb | bad_arguments(Verb)

pub fn parse(line: [u8]) -> Request fails ParseError {
  text = line.utf8_lossy().lower_ascii()
  words = text.words().list()
  verb = Verb.from_name(words.first() else "") else fail ParseError.unknown_verb
  parse_arguments(verb, words[1..]) else fail ParseError.bad_arguments(verb)
}

fn parse_arguments(verb: Verb, arguments: [Str]) -> Request? {
  match (verb, arguments) {
    (:status, []) => :poll(:status)
    (:forecast, []) => :poll(:forecast)
    (:advance, [minutes]) => :command(:advance(try Span.of(try minutes.to_int())))
    (:weather, ["seed", seed]) => :command(:made_up_weather(try seed.to_int()))
    (:weather, ["steady", celsius, wind]) => :command(:steady_weather(try parse_air(celsius, wind)))
    (:quit, []) => :quit
    else => none
  }
}

fn parse_air(celsius: Str, wind: Str) -> Air? {
  Air {
    temperature: try AirTemperature.of(try units.parse_celsius(celsius)),
    wind_kph: try WindKph.of(try wind.to_int()),
  }
}
