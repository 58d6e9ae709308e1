// Checks the built server for what a simulation can't show: real sockets, many clients and speed.
// Each check sets up its own plant, so they can run in any order.
import exec
import net
import settings
import tasks
import unix
import server/listener { Connection }

fn check(holds: Bool, what: Str) {
  if not holds { panic("expected that {what}") }
}

// Reads a reply, which has to be a success, and returns the lines after its first.
fn receive(edit client: Connection) -> Text {
  first = client.read_line(1_000).utf8_lossy()
  count = first.strip_prefix("OK ")?.to_int() else panic("the server said {first}")
  var lines = ""
  for _ in 0..count { lines.add("{client.read_line(1_000).utf8_lossy()}\n") }
  lines
}

fn ask(port: net.Port, lines: [Str]) -> Text {
  socket = net.connect("127.0.0.1", port)
  var client = listener.wrap_outgoing(socket.id(), 60s), replies = ""
  for line in lines {
    client.send("{line}\n")
    replies.add(receive(edit client))
  }

  replies
}

fn reading(reply: Str, key: Str) -> F64 {
  value = reply.words().filter_map(word => word.strip_prefix("{key}=")).first()
  value?.to_float() else panic("no {key} in {reply}")
}

// The clock is paused first, since RESET leaves it as it is.
fn start_again(port: net.Port, seed: Int = 1) { _ = ask(port, ["PAUSE", "RESET {seed}"]) }

// The same as `ask`, but all the replies have to come within the limit.
fn ask_within(limit: Duration, port: net.Port, lines: [Str]) -> Text {
  started = Clock.monotonic()
  replies = ask(port, lines)
  check(Clock.monotonic() - started < limit, "{lines.join(", ")} takes less than {limit}")
  replies
}

fn check_quick(port: net.Port, line: Str, line_count: Int) {
  check(ask_within(2s, port, [line]).count("\n") == line_count, "{line} gives {line_count} lines")
}

// Slow pumps make the most slugs, and cables and a thaw make every prediction run its full length.
fn start_slow_plant(port: net.Port) {
  start_again(port)
  _ = ask(port, ["WEATHER STEADY 5 0"])
  for name in ["town", "ridge", "shore"] { _ = ask(port, ["PUMP {name} 10", "CABLE {name} ON"]) }
}

// The slow plant has had a week to fill with slugs, and now has a stop and a trip of a week.
fn start_longest_stop_and_trip(port: net.Port) {
  start_slow_plant(port)
  _ = ask(port, ["ADVANCE 10080", "STOP shore 10080", "TRIP town 10080"])
}

fn check_heaviest_commands(port: net.Port) {
  start_slow_plant(port)
  replies =
    ask_within(5s, port, ["ADVANCE 10080", "STOP shore 10080", "STATUS", "SLUGS ridge houses"])
  check(replies.contains("restart_in_min=10080"), "the longest stop is accepted")
}

// Each of these looks eight days ahead.
fn check_longest_warnings(port: net.Port) {
  start_longest_stop_and_trip(port)
  for line in ["PUMP ridge 10", "STOP shore 10080", "START ridge", "BOILER 8", "CABLE town ON"] {
    check(ask_within(1s, port, [line]) == "", "{line} gives no warning")
  }
}

// Every stretch has the longest timer, which runs out as the shore's stop does.
fn check_longest_timers(port: net.Port) {
  start_longest_stop_and_trip(port)
  replies = ask_within(5s, port, [
    "CABLE town ON 10080",
    "CABLE ridge ON 10080",
    "CABLE shore ON 10080",
    "SHOW town",
    "SHOW ridge",
    "SHOW shore",
    "ADVANCE 10080",
    "SHOW town",
    "SHOW ridge",
    "SHOW shore",
  ])
  (shown, later) = replies.cut_text("clock minute=")
  check(shown.count(" cable_off_in_min=10080\n") == 13, "every stretch has its timer")
  check(later?.count(" cable=off ") == 13, "every timer has run out")
}

// A change in the weather is the slowest fault, since it has to check every stop. Here a hundred
// come in one minute, during three stops of a week.
fn check_full_schedule_and_log(port: net.Port) {
  start_again(port)
  _ = ask(port, ["WEATHER STEADY 15 0"])
  _ = ask(port, List.filled(1_000, "LEAK town feed {"1".pad_start(240, '0')}"[..]))
  _ = ask(port, ["STOP town 10080", "STOP ridge 10080", "STOP shore 10080"])
  _ = ask(port, List.filled(100, "AT 15000 WEATHER STEADY 15 0"[..]))
  check_quick(port, "LOG", 1_000)
  check_quick(port, "SCHEDULE", 100)
  check_quick(port, "ADVANCE 10080", 1)

  _ = ask(port, ["STOP town 10080", "STOP ridge 10080", "STOP shore 10080"])
  check_quick(port, "WAIT 10080", 101)

  // At this speed, 100 minutes take a second.
  _ = ask(port, List.filled(100, "AT 15100 TRIP town 5"[..]))
  _ = ask(port, ["RESUME"])
  deadline = Clock.monotonic() + 5s
  while ask(port, ["SCHEDULE"]) != "" {
    check(Clock.monotonic() < deadline, "the clock keeps its pace with a full schedule and log")
    _ = tasks.sleep(20ms)
  }
}

// A hundred storms are refused in one minute, and the last is held for the rest of a week. Then
// each command looks eight days ahead at three loops that have ice.
fn check_held_storm_and_ice(port: net.Port) {
  start_again(port)
  _ = ask(port, ["WEATHER STEADY 15 0"])
  _ = ask(port, ["STOP town 10080", "STOP ridge 10080", "STOP shore 10080"])
  _ = ask(port, List.filled(100, "AT 1 WEATHER SEED 2"[..]))
  check_quick(port, "WAIT 10080", 101)
  check_quick(port, "SCHEDULE", 1)
  check_quick(port, "WAIT 10080", 5)

  _ = ask(port, ["TRIP town 10080", "TRIP ridge 10080", "TRIP shore 10080", "ADVANCE 5000"])
  _ = ask(port, ["TRIP town 10080", "TRIP ridge 10080", "TRIP shore 10080"])
  check(ask(port, ["STATUS"]).count(" water=frozen ") == 3, "every loop has ice")
  check_quick(port, "BOILER 8", 0)
  check_quick(port, "CABLE shore ON 9000", 1)
}

// Between them, the clients run two years of made-up weather.
fn check_many_clients(port: net.Port) {
  start_again(port)
  var clients = List<net.Conn>(), replies = List<Text>()
  for _ in 0..104 { clients.push(net.connect("127.0.0.1", port)) }
  for client in clients { client.add("ADVANCE 10080\n".bytes) }
  for client in clients {
    replies.push((client.next() else panic("no reply")).utf8_lossy())
  }

  for week in 1..=104 {
    check(replies.has("OK 1\nclock minute={week * 10_080}\n"), "one client ran week {week}")
  }

  meters = ask(port, ["SHOW town", "SHOW ridge", "SHOW shore"])
  check(meters.count("entered_l=125798400.000 ") == 3, "every pump ran throughout")
}

fn check_new_year(port: net.Port) {
  start_again(port, seed: 2)
  _ = ask(port, List.filled(51, "ADVANCE 10080"[..]))
  day_363 = ask(port, ["ADVANCE 8580", "STATUS"])
  check(day_363.contains("time=23:00 air_c=-18.40 wind_kph=12\n"), "day 363 ends as it always has")

  last_hour = ask(port, ["ADVANCE 2880", "STATUS"])
  check(-19.3 <= reading(last_hour, "air_c") <= -15.3, "the air ends the year near its start")
  check(4.0 <= reading(last_hour, "wind_kph") <= 14.0, "the wind ends the year near its start")

  new_year = ask(port, ["ADVANCE 60", "STATUS"])
  check(new_year.contains("time=00:00 air_c=-17.30 wind_kph=9\n"), "the year repeats")
}

fn check_clock_runs(port: net.Port) {
  start_again(port)
  _ = ask(port, ["RESUME"])
  deadline = Clock.monotonic() + 30s
  while ask(port, ["STATUS"]).contains(" day=1 time=00:") {
    check(Clock.monotonic() < deadline, "the clock runs by itself")
    _ = tasks.sleep(20ms)
  }
}

fn main() {
  program = Env.get("PROGRAM") else panic("PROGRAM isn't set")
  port = settings.port("PORT") else panic("PORT isn't set")
  command =
    exec.any_program(program, ["--listen", "127.0.0.1:{port}", "--paused", "--speed", "6000"])
  :started(server) = exec.start(command, exec.Start { output: :pipe, error: :inherit })
    else panic("the server didn't start")
  if Exec.stream(server, :output)?.next() is none { panic("the server didn't start") }

  check_heaviest_commands(port)
  check_longest_warnings(port)
  check_longest_timers(port)
  check_full_schedule_and_log(port)
  check_held_storm_and_ice(port)
  check_many_clients(port)
  check_new_year(port)
  check_clock_runs(port)

  // On Windows, :term is a kill.
  stopped = exec.stop(server, :term, 10s)
  if stopped is not :exited(0) and Process.system() is not :windows {
    panic("the server didn't stop cleanly")
  }
}
