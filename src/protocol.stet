// Parses a line into a request. Every number's range is checked here.
import ./cable { Cable }
import ./calendar { Span }
import ./faults { Fault }
import ./tank { Setpoint }
import ./units
import ./water_loop { Flow, LeakRate }
import ./weather { Air, AirTemperature, WindKph }

// A poll changes nothing.
pub type Poll =
  | status
  | forecast
  | one_loop(loop_name: Text)
  | slugs(loop_name: Text, stretch_name: Text)
  | log(above: Int)
  | schedule

pub type Command =
  | pump(loop_name: Text, flow: Flow)
  | stop(loop_name: Text, minutes: Span)
  | start(loop_name: Text)
  | boiler(Setpoint?)
  | cables(loop_name: Text, stretch_name: Text?, cable: Cable)
  | fault(Fault)
  | at(minute: Int, fault: Fault, words: Text)
  | cancel(id: Int)
  | advance(Span)
  | wait(Span)
  | pause
  | resume
  | reset(seed: Int)

// Whether it's one of the operator's commands. The rest are the instructor's.
pub fn Command.is_operators(self) -> Bool {
  match self {
    :pump(_, _) | :stop(_, _) | :start(_) | :boiler(_) | :cables(_, _, _) => true
    :fault(_) | :at(_, _, _) | :cancel(_) => false
    :advance(_) | :wait(_) | :pause | :resume | :reset(_) => false
  }
}

pub type Request = poll(Poll) | command(Command) | help | quit

pub table Verb | usage: Str {
  status       | "STATUS"
  show         | "SHOW loop"
  slugs        | "SLUGS loop stretch"
  forecast     | "FORECAST"
  log          | "LOG [after_event_number(0 or more)]"
  pump         | "PUMP loop liters_per_minute(10..400)"
  stop         | "STOP loop minutes_until_restart(1..10080)"
  start        | "START loop"
  boiler       | "BOILER celsius(1..30), or BOILER OFF"
  cable        | "CABLE loop [stretch] ON|OFF, or CABLE loop [stretch] ON minutes(1..10080)"
  leak         | "LEAK loop stretch liters_per_minute(1..400)"
  trip         | "TRIP loop minutes(1..10080)"
  weather      | "WEATHER STEADY celsius(-60..30) wind_kph(0..100), or WEATHER SEED number"
  at           | "AT minute fault(a LEAK, TRIP or WEATHER command)"
  schedule     | "SCHEDULE"
  cancel       | "CANCEL id"
  advance      | "ADVANCE minutes(1..10080)"
  wait         | "WAIT minutes(1..10080)"
  pause        | "PAUSE"
  resume       | "RESUME"
  reset        | "RESET seed"
  help         | "HELP"
  quit         | "QUIT"
}

pub type ParseError = unknown_verb | bad_arguments(Verb)

pub fn parse(line: [u8]) -> Request fails ParseError {
  text = plain_words(line)
  words = text.words().list()
  verb = Verb.from_name(words.first() else "") else fail ParseError.unknown_verb
  parse_arguments(verb, words[1..]) else fail ParseError.bad_arguments(verb)
}

// The line's words in lower case, and singly spaced.
pub fn plain_words(line: [u8]) -> Text { line.utf8_lossy().lower_ascii().words().list().join(" ") }

fn parse_arguments(verb: Verb, arguments: [Str]) -> Request? {
  match (verb, arguments) {
    (:status, []) => :poll(:status)
    (:show, [name]) => :poll(:one_loop(name))
    (:slugs, [name, stretch]) => :poll(:slugs(name, stretch))
    (:forecast, []) => :poll(:forecast)
    (:log, []) => :poll(:log(0))
    (:log, [word]) if word.to_int() is some(number) and number >= 0 => :poll(:log(number))
    (:pump, [name, flow]) => :command(:pump(name, try Flow.of(try flow.to_int())))
    (:stop, [name, minutes]) => :command(:stop(name, try parse_span(minutes)))
    (:start, [name]) => :command(:start(name))
    (:boiler, ["off"]) => :command(:boiler(none))
    (:boiler, [celsius]) => :command(:boiler(try Setpoint.of(try units.parse_celsius(celsius))))
    (:cable, [name, switch]) => :command(:cables(name, none, try parse_switch(switch)))
    (:cable, [name, stretch, switch]) if parse_switch(switch) is some(cable) =>
      :command(:cables(name, stretch, cable))
    (:cable, [name, "on", minutes]) =>
      :command(:cables(name, none, :timed(try parse_span(minutes))))
    (:cable, [name, stretch, "on", minutes]) =>
      :command(:cables(name, stretch, :timed(try parse_span(minutes))))
    (:leak | :trip | :weather, _) => :command(:fault(try parse_fault(verb, arguments)))
    (:at, [minute, word, ..]) => {
      fault = try parse_fault(try Verb.from_name(word), arguments[2..])
      :command(:at(try minute.to_int(), fault, arguments[1..].join(" ")))
    }
    (:schedule, []) => :poll(:schedule)
    (:cancel, [id]) => :command(:cancel(try id.to_int()))
    (:advance, [minutes]) => :command(:advance(try parse_span(minutes)))
    (:wait, [minutes]) => :command(:wait(try parse_span(minutes)))
    (:pause, []) => :command(:pause)
    (:resume, []) => :command(:resume)
    (:reset, [seed]) => :command(:reset(try seed.to_int()))
    (:help, []) => :help
    (:quit, []) => :quit
    else => none
  }
}

fn parse_fault(verb: Verb, arguments: [Str]) -> Fault? {
  match (verb, arguments) {
    (:leak, [name, stretch, rate]) => :leak(name, stretch, try LeakRate.of(try rate.to_int()))
    (:trip, [name, minutes]) => :trip(name, try parse_span(minutes))
    (:weather, ["seed", seed]) => :made_up_weather(try seed.to_int())
    (:weather, ["steady", celsius, wind]) => :steady_weather(try parse_air(celsius, wind))
    else => none
  }
}

fn parse_span(minutes: Str) -> Span? { Span.of(try minutes.to_int()) }

table parse_switch(word: Str) -> Cable? {
  "on"  => :on
  "off" => :off
  else  => none
}

fn parse_air(celsius: Str, wind: Str) -> Air? {
  Air {
    temperature: try AirTemperature.of(try units.parse_celsius(celsius)),
    wind_kph: try WindKph.of(try wind.to_int()),
  }
}
