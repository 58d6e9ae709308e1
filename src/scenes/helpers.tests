// What the scenes share: ways to start the server, to talk to it, and to spell out its replies. A
// scene runs the real main on a simulated network and clock. This folder has a file for each
// subject, and a helper that only one subject needs is at the top of its file.
import tasks
import server/scenarios { write_bytes }
import ../main { with_options }

pub fn with_server(scenario: fn()) { with_options(["--paused"], scenario) }

// Runs the scenario in a plant that has had ten hours to settle.
pub fn at_minute_600(scenario: fn()) {
  with_server(() => {
    command(["RESET 1", "ADVANCE 600"])
    scenario()
  })
}

// Sends a line on the named connection, which stays open, and returns the reply.
pub fn send_as(connection: Str, line: Str) -> Text {
  write_bytes(connection, "{line}\n", 1s).bytes().utf8_lossy()
}

// The same, where it doesn't matter who sends it.
pub fn send(line: Str) -> Text { send_as("anyone", line) }

// Races the lines, each from a client of its own, and returns the reply to each.
pub fn send_at_once(lines: [Str]) -> List<Text> {
  simulate(only: [], () => tasks.map_index(lines.size, i => send_as("client-{i}", lines[i])))
}

// Sends each line, all of which have to be accepted.
pub fn command(lines: [Str]) {
  for line in lines { expect send(line).starts_with("OK ") }
}

// Polls, and returns the value of `key` in the first line of the reply that starts with `start`.
pub fn reading(poll: Str, start: Str, key: Str) -> Text {
  reply = send(poll)
  lines = reply.lines()
  line = lines.first_where(each => each.starts_with(start)) else panic("no {start} in {reply}")
  values = line.words().filter_map(word => word.strip_prefix("{key}="))
  values.first() else panic("no {key} in {line}")
}

pub fn number(poll: Str, start: Str, key: Str) -> F64 {
  reading(poll, start, key).to_float() else panic("{key} isn't a number")
}

// The reply that has these warnings, each of which is a loop, the minutes and a stretch.
pub fn warns(expected: [(Str, Int, Str)]) -> Text {
  var reply = "OK {expected.size}\n"
  for (name, minutes, place) in expected {
    reply.add("warning loop={name} freezes_in_min={minutes} freezes_at={place}\n")
  }

  reply
}

// The reply to a LOG that finds these events.
pub fn logs(events: [Str]) -> Text { "OK {events.size}\n{event_lines(events)}" }

// The reply to a WAIT that ends at that minute, with these events.
pub fn waits_until(minute: Int, events: [Str]) -> Text {
  "OK {events.size + 1}\nclock minute={minute}\n{event_lines(events)}"
}

// Here "3 914 thawed loop=shore" stands for `event n=3 minute=914 kind=thawed loop=shore`.
fn event_lines(events: [Str]) -> Text {
  var lines = ""
  for event in events {
    words = event.words().list()
    lines.add("event n={words[0]} minute={words[1]} kind={words[2..].join(" ")}\n")
  }

  lines
}
