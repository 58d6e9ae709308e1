// Parses a line into a request. Every number's range is checked here.
import ./calendar { Span }

// A poll only reads the plant.
pub type Poll = status

pub type Command = advance(Span)

pub type Request = poll(Poll) | command(Command) | quit

pub table Verb | usage: Str {
  status       | "STATUS"
  advance      | "ADVANCE minutes(1..10080)"
  quit         | "QUIT"
}

pub type ParseError = unknown_verb | bad_arguments(Verb)

pub fn parse(line: [u8]) -> Request fails ParseError {
  text = line.utf8_lossy().lower_ascii()
  words = text.words().list()
  verb = Verb.from_name(words.first() else "") else fail ParseError.unknown_verb
  parse_arguments(verb, words[1..]) else fail ParseError.bad_arguments(verb)
}

fn parse_arguments(verb: Verb, arguments: [Str]) -> Request? {
  match (verb, arguments) {
    (:status, []) => :poll(:status)
    (:advance, [minutes]) => :command(:advance(try Span.of(try minutes.to_int())))
    (:quit, []) => :quit
    else => none
  }
}
