// These tests run the real main on a simulated network and clock.
import sim
import tasks
import server/scenarios { checkpoint, send_sigterm, wait, write_bytes }
import ./scenes/helpers {
  at_minute_600, command, logs, reading, send, send_as, send_at_once, waits_until, warns,
  with_server,
}

// Every scene starts the server through this, since no other file can name `main`.
pub fn with_options(options: [Str], scenario: fn()) {
  scenarios.run(main, settings: ["--listen", "127.0.0.1:8090"] + options, scenario)
}

// The real server has room for as many clients as the machine does.
fn serve_one_client() -> u8 {
  with Shared = shared_state.new(Simulator.new(1, true)) {
    has_listened = listener.serve(
      "127.0.0.1",
      scenarios.port,
      listener.Options { ..talk.options, max_connections: 1 },
      _ => {},
      connection => talk.handle_connection(edit connection),
      talk.send_goodbye,
    )
    if has_listened { 0 } else { 1 }
  }
}

test "a full server turns a newcomer away, until a client has left" with scenarios {
  scenarios.run(serve_one_client, () => {
    expect send_as("ann", "ADVANCE 1").starts_with("OK ")
    refusal = write_bytes("bo", "ADVANCE 5\n", 1s)
    expect refusal.bytes() == "ERR server_full\n".bytes
    expect refusal.is_closed()

    expect send_as("ann", "QUIT").starts_with("OK ")
    scenarios.close("ann")
    expect send_as("cy", "ADVANCE 1") == "OK 1\nclock minute=2\n"
  })
}

test "a shutdown doesn't wait for an idle client" with scenarios {
  with_server(() => {
    expect send("STATUS").starts_with("OK ")
    since = checkpoint()
    send_sigterm()
    expect since.exit_codes() == [0]
    elapsed_ms = checkpoint().at - since.at
    expect elapsed_ms < 1000
  })
}

test "the clock runs by itself, at its speed, until it's paused" with scenarios {
  with_options(["--speed", "6"], () => {
    wait(55s)
    expect send("STATUS").contains("clock minute=5 day=1 time=00:05 state=running\n")
    command(["PAUSE"])
    wait(30s)
    expect send("STATUS").contains("clock minute=5 day=1 time=00:05 state=paused\n")
    command(["RESUME"])
    wait(20s)
    expect reading("STATUS", "clock", "minute") == "7"
  })
}

test "by default, a simulated minute passes each second" with scenarios {
  with_options([], () => {
    wait(100.5s)
    expect reading("STATUS", "clock", "minute") == "100"
  })
}

// Runs the clock at a minute a second beside `other_work`, and returns the minute that it reached.
fn minute_after(other_work: concurrent fn()) -> Int {
  with Shared = shared_state.new(Simulator.new(1, false)) {
    tasks.cancel_when(other_work, () => run_clock(60))
    shared_state.read(Shared, simulator => simulator.plant.now)
  }
}

test "the clock keeps its pace when other work makes its ticks late" {
  minute = minute_after(() => {
    for _ in 0..335 {  // 100.5 seconds in all
      sim.block_core(300ms)
      _ = tasks.sleep(0s)
    }
  })

  expect minute == 100
}

test "after a stall, the clock carries on without the minutes that it missed" {
  minute = minute_after(() => {
    _ = tasks.sleep(5.5s)
    sim.block_core(60s)
    _ = tasks.sleep(10.5s)
  })

  expect minute == 5 + 2 + 10  // The tick that was held up runs, and the next is due at once.
}

test "--seed chooses the weather" with scenarios {
  with_options(["--paused", "--seed", "7"], () => {
    forecast = send("FORECAST")
    command(["WEATHER SEED 7"])
    expect send("FORECAST") == forecast
  })
}

test "a bad option ends the program with 2, and a port that's taken with 1" with scenarios {
  (options, exit_code) = each(("--speed 0", 2), ("--speed 6001", 2), ("--speed 6000", 1))
  with_server(() => {
    expect scenarios.run_command("--listen 127.0.0.1:8090 {options}").exit_code == exit_code
  })
}

test "a reset starts the exercise again" with scenarios {
  with_server(() => {
    fresh = send("STATUS") + send("SHOW town")
    command(["LEAK town feed 5", "BOILER OFF", "WEATHER SEED 9", "ADVANCE 900", "RESET 1"])
    expect send("STATUS") + send("SHOW town") == fresh
  })
}

test "a reset leaves the clock paused or running, and takes its seed" with scenarios {
  (line, state) = each(("PAUSE", "paused"), ("RESUME", "running"))
  with_server(() => {
    first_year = send("FORECAST")
    command(["WEATHER SEED 7"])
    seventh_year = send("FORECAST")
    expect seventh_year != first_year

    command(["WEATHER SEED 1", line, "RESET 7"])
    expect reading("STATUS", "clock", "state") == state
    expect send("FORECAST") == seventh_year
    wait(10s)
    expect (reading("STATUS", "clock", "minute") == "0") == (state == "paused")
  })
}

test "README.md's session has a stop refused, and then a cable that it relies on" with scenarios {
  refusal = "ERR would_freeze loop=shore ice_in_min=208 ice_at=boardwalk\n"
  with_server(() => {
    command(["ADVANCE 600"])
    expect send("STOP shore 240") == refusal
    expect send("CABLE shore ON") == "OK 0\n"
    expect send("STOP shore 240") == "OK 0\n"
    expect send("CABLE shore OFF") == refusal
    command(["START shore", "CABLE shore OFF"])
    expect send("SHOW shore").count(" cable=off ") == 4
  })
}

test "faults are scheduled, listed by minute and then id, canceled and reset" with scenarios {
  trip = "fault id=1 minute=900 command=trip shore 300\n"
  leak = "fault id=2 minute=700 command=leak shore dock 30\n"
  storm = "fault id=3 minute=900 command=weather steady -45 40\n"
  at_minute_600(() => {
    expect send("AT 900 TRIP shore 300") == "OK 1\n{trip}"
    expect send("at 700  Leak Shore dock 30") == "OK 1\n{leak}"
    command(["AT 900 WEATHER STEADY -45 40"])
    expect send("SCHEDULE") == "OK 3\n{leak}{trip}{storm}"
    expect send("CANCEL 2") == "OK 0\n"
    for id in [2, 0, 4] { expect send("CANCEL {id}") == "ERR no_such_fault\n" }
    expect send("SCHEDULE") == "OK 2\n{trip}{storm}"
    expect reading("AT 601 TRIP town 5", "fault", "id") == "4"
    expect send("LOG") == "OK 0\n"

    command(["RESET 1"])
    expect send("SCHEDULE") == "OK 0\n"
    expect reading("AT 1 TRIP town 5", "fault", "id") == "1"
  })
}

test "a canceled fault never comes, and one that has come can't be canceled" with scenarios {
  at_minute_600(() => {
    command(["AT 601 TRIP town 5", "AT 601 TRIP ridge 5", "CANCEL 1", "ADVANCE 1"])
    expect send("CANCEL 2") == "ERR no_such_fault\n"
    expect send("LOG") == logs(["1 601 fault result=ok command=trip ridge 5"])
    expect reading("AT 602 TRIP town 5", "fault", "id") == "3"
  })
}

test "a scheduled trip freezes a loop just as a typed one does" with scenarios {
  at_minute_600(() => {
    command(["AT 700 TRIP shore 240"])
    expect send("PUMP town 120") == "OK 0\n"
    command(["ADVANCE 400", "CABLE shore ON", "ADVANCE 600"])
    expect reading("SHOW shore", "meters", "frozen_min") == "156"
    expect reading("SHOW shore", "loop", "cables_kwh") == "211.998"
    expect send("LOG") == logs([
      "1 600 operator warned=none command=pump town 120",
      "2 700 fault result=ok command=trip shore 240",
      "3 914 frozen loop=shore at=boardwalk",
      "4 940 restarted loop=shore",
      "5 1000 operator warned=none command=cable shore on",
      "6 1070 thawed loop=shore",
    ])
  })
}

test "a trip that would undermine a stop is logged and dropped, but a storm comes later"
    with scenarios {
  at_minute_600(() => {
    command(["STOP shore 180", "AT 650 TRIP shore 60", "AT 650 WEATHER STEADY -55 60"])
    command(["AT 780 TRIP shore 10", "ADVANCE 200"])
    expect reading("STATUS", "weather", "air_c") == "-55.00"
    expect send("SCHEDULE") == "OK 0\n"
    expect send("LOG 1") == logs([
      "2 650 fault result=pump_stopped command=trip shore 60",
      "3 650 fault result=would_freeze command=weather steady -55 60",
      "4 780 restarted loop=shore",
      "5 780 fault result=ok command=weather steady -55 60",
      "6 780 fault result=ok command=trip shore 10",
      "7 790 restarted loop=shore",
      "8 792 frozen loop=shore at=dock",
    ])
  })
}

test "polls, warnings and refusals know nothing of a fault that's waiting" with scenarios {
  at_minute_600(() => {
    before = send("STATUS\nFORECAST")
    command(["AT 610 WEATHER STEADY -55 60"])
    expect send("STATUS\nFORECAST") == before
    expect reading("STATUS", "loop name=shore", "ice_in_min") == "208"
    expect send("STOP shore 205") == warns([("shore", 210, "return")])

    command(["START shore", "ADVANCE 10"])
    expect reading("STATUS", "weather", "air_c") == "-55.00"
    expect send("SHOW shore").contains(" ice_in_min=83 ice_at=dock ")
  })
}

test "a bad AT is refused with its first error, and changes nothing" with scenarios {
  at_minute_600(() => {
    for minute in [600, 0, -1] { expect send("AT {minute} TRIP town 5") == "ERR too_late\n" }

    for minute in [600, 700] {
      expect send("AT {minute} TRIP moon 5") == "ERR no_such_loop\n"
      expect send("AT {minute} LEAK moon dock 5") == "ERR no_such_loop\n"
      expect send("AT {minute} LEAK town dock 5") == "ERR no_such_stretch\n"
      for fault in ["BOILER OFF", "TRIP town 0", "TRIP moon 0", "STATSU"] {
        expect send("AT {minute} {fault}").starts_with("ERR usage AT ")
      }
    }

    expect send("LOG -1").starts_with("ERR usage LOG ")
    expect send("STOP shore 240") == "ERR would_freeze loop=shore ice_in_min=208 ice_at=boardwalk\n"
    expect send("LOG\nSCHEDULE") == "OK 0\nOK 0\n"
    expect reading("AT {Int.max_value()} TRIP town 5", "fault", "id") == "1"
  })
}

test "the schedule holds 100 faults" with scenarios {
  at_minute_600(() => {
    expect send("AT 5000 TRIP town 5\n".repeat(100)).count("OK 1\n") == 100
    expect send("AT 5000 TRIP town 5") == "ERR schedule_full\n"
    expect send("AT 600 TRIP town 5") == "ERR too_late\n"
    command(["CANCEL 7"])
    expect reading("AT 5000 TRIP town 5", "fault", "id") == "101"
  })
}

test "the running clock carries out a minute's faults in order of id" with scenarios {
  with_server(() => {
    command(["AT 3 TRIP town 50", "AT 2 TRIP town 90", "AT 3 TRIP town 4", "RESUME"])
    wait(10s)
    expect send("LOG") == logs([
      "1 2 fault result=ok command=trip town 90",
      "2 3 fault result=ok command=trip town 50",
      "3 3 fault result=ok command=trip town 4",
      "4 7 restarted loop=town",
    ])
  })
}

test "a fault that's canceled as it falls due either comes or is canceled" with scenarios {
  lines = ["CANCEL 1", "ADVANCE 1"]
  with_server(() => {
    command(["AT 1 TRIP town 5"])
    replies = send_at_once(lines)
    outcome = replies[0] + send("LOG")
    expect outcome == "OK 0\nOK 0\n"
      or outcome == "ERR no_such_fault\n" + logs(["1 1 fault result=ok command=trip town 5"])
  })
}

const the_storm = "command=weather steady -55 60"

// Runs the scenario with a storm due at minute 700, in the way of a stop that lasts until 780.
fn before_the_storm(scenario: fn()) {
  at_minute_600(() => {
    command(["AT 700 WEATHER STEADY -55 60", "STOP shore 180"])
    scenario()
  })
}

test "a storm that a stop refuses is held until the restart" with scenarios {
  before_the_storm(() => {
    expect send("WAIT 1000") == waits_until(700, ["2 700 fault result=would_freeze {the_storm}"])
    expect send("SCHEDULE") == "OK 1\nfault id=1 minute=700 {the_storm}\n"
    expect send("WAIT 1000")
      == waits_until(780, ["3 780 restarted loop=shore", "4 780 fault result=ok {the_storm}"])
    expect send("SCHEDULE") == "OK 0\n"
    expect send("STATUS").contains(" air_c=-55.00 wind_kph=60\n")
  })
}

test "a held storm comes in the minute after a START" with scenarios {
  before_the_storm(() => {
    command(["ADVANCE 120"])
    expect send("START shore") == "OK 0\n"
    expect send("WAIT 1000") == waits_until(721, ["4 721 fault result=ok {the_storm}"])
  })
}

test "a storm is held while any pump is stopped" with scenarios {
  before_the_storm(() => {
    command(["STOP town 300", "ADVANCE 400"])
    expect send("LOG 3") == logs([
      "4 780 restarted loop=shore",
      "5 900 restarted loop=town",
      "6 900 fault result=ok {the_storm}",
    ])
  })
}

test "a tripped pump doesn't hold a storm" with scenarios {
  before_the_storm(() => {
    command(["TRIP town 300", "ADVANCE 180"])
    expect send("LOG 4") == logs(["5 780 fault result=ok {the_storm}"])
  })
}

test "a held storm comes before the faults that are due in that minute" with scenarios {
  before_the_storm(() => {
    command(["AT 780 WEATHER STEADY -20 0", "ADVANCE 300"])
    expect send("LOG 3") == logs([
      "4 780 fault result=ok {the_storm}",
      "5 780 fault result=ok command=weather steady -20 0",
    ])
  })
}

test "later weather that's accepted removes a held storm, unlogged" with scenarios {
  lines = each<List<Str>>(
    ["AT 750 WEATHER STEADY -20 0", "ADVANCE 300"],
    ["ADVANCE 150", "WEATHER STEADY -20 0", "ADVANCE 150"],
  )
  before_the_storm(() => {
    command(lines)
    expect send("LOG 2")
      == logs(["3 750 fault result=ok command=weather steady -20 0", "4 780 restarted loop=shore"])
    expect send("SCHEDULE") == "OK 0\n"
    expect send("STATUS").contains(" air_c=-20.00 wind_kph=0\n")
  })
}

test "a later storm that's held takes the first one's place, and can be canceled" with scenarios {
  before_the_storm(() => {
    command(["AT 750 WEATHER STEADY -60 100", "ADVANCE 150"])
    expect send("SCHEDULE") == "OK 1\nfault id=2 minute=750 command=weather steady -60 100\n"
    expect send("CANCEL 1") == "ERR no_such_fault\n"
    expect send("CANCEL 2") == "OK 0\n"
    command(["ADVANCE 150"])
    expect send("LOG 3") == logs(["4 780 restarted loop=shore"])
  })
}

test "a held storm counts toward the 100, until a reset" with scenarios {
  before_the_storm(() => {
    expect send("AT 5000 TRIP town 5\n".repeat(99)).count("OK 1\n") == 99
    command(["ADVANCE 100"])
    expect send("AT 5000 TRIP town 5") == "ERR schedule_full\n"
    expect send("SCHEDULE").starts_with("OK 100\nfault id=1 minute=700 {the_storm}\n")

    command(["RESET 1"])
    expect send("SCHEDULE") == "OK 0\n"
    expect send("WAIT 1000") == waits_until(1000, [])
  })
}

test "polls, warnings and refusals know nothing of a held storm" with scenarios {
  lines = "STATUS\nFORECAST\nSHOW shore\nSTOP shore 200\nSTOP shore 105"
  before_the_storm(() => {
    command(["ADVANCE 100"])
    while_held = send(lines)
    expect send("SCHEDULE") == "OK 1\nfault id=1 minute=700 {the_storm}\n"

    command(["RESET 1", "ADVANCE 600", "STOP shore 180", "ADVANCE 100"])
    expect send(lines) == while_held
  })
}

test "a held storm that's canceled as the pump restarts either comes or is canceled"
    with scenarios {
  lines = ["CANCEL 1", "ADVANCE 1"]
  before_the_storm(() => {
    command(["ADVANCE 179"])
    replies = send_at_once(lines)
    outcome = replies[0] + send("LOG 3")
    expect outcome == "OK 0\nOK 0\n"
      or outcome == "ERR no_such_fault\n" + logs(["4 780 fault result=ok {the_storm}"])
  })
}

// For each of the loop's stretches, its `cable` and then its `cable_off_in_min`, which ends its
// line.
fn cables_of(name: Str) -> List<Text> {
  send("SHOW {name}").lines().filter_map(line => {
    switch = try line.words().filter_map(word => word.strip_prefix("cable=")).first()
    "{switch} {try line.cut_text(" cable_off_in_min=").1}"
  })
}

fn four(cable: Text) -> List<Text> { List.filled(4, cable) }

test "a timed cable is on for its minutes, and then uses no more electricity" with scenarios {
  at_minute_600(() => {
    expect send("CABLE shore ON 120") == "OK 0\n"
    expect cables_of("shore") == four("on 120")
    command(["ADVANCE 119"])
    expect cables_of("shore") == four("on 1")
    for (minutes, return_c) in [(1, "9.17"), (600, "6.67")] {
      command(["ADVANCE {minutes}"])
      expect cables_of("shore") == four("off none")
      expect reading("SHOW shore", "loop", "return_c") == return_c
      expect reading("SHOW shore", "loop", "cables_kwh") == "42.399"
    }
  })
}

test "setting a timer is logged, but its running out isn't, and doesn't end a WAIT" with scenarios {
  at_minute_600(() => {
    expect send("cable Ridge creek on 30") == "OK 0\n"
    expect cables_of("ridge") == ["off none", "on 30", "off none", "off none", "off none"]
    expect send("WAIT 100") == waits_until(700, [])
    expect cables_of("ridge")[1] == "off none"
    expect reading("SHOW ridge", "loop", "cables_kwh") == "0.799"
    expect send("LOG") == logs(["1 600 operator warned=none command=cable ridge creek on 30"])
  })
}

test "the latest CABLE for a stretch replaces its timer, and no other's" with scenarios {
  at_minute_600(() => {
    command(["CABLE shore ON 60", "ADVANCE 20", "CABLE shore feed ON"])
    command(["CABLE shore boardwalk ON 10", "CABLE shore dock OFF"])
    expect cables_of("shore") == ["on none", "on 10", "off none", "on 40"]
    command(["ADVANCE 40"])
    expect cables_of("shore") == ["on none", "off none", "off none", "off none"]
    expect reading("SHOW shore", "loop", "cables_kwh") == "15.899"
    command(["CABLE shore feed ON 1", "ADVANCE 1"])
    expect cables_of("shore") == four("off none")
    expect reading("SHOW shore", "loop", "cables_kwh") == "15.966"
  })
}

test "two hours of cable thaw a loop" with scenarios {
  at_minute_600(() => {
    command(["AT 700 TRIP shore 240", "ADVANCE 400", "CABLE shore ON 120", "ADVANCE 600"])
    expect reading("SHOW shore", "loop", "water") == "moving"
    expect reading("SHOW shore", "meters", "frozen_min") == "156"
    expect reading("SHOW shore", "loop", "cables_kwh") == "42.399"
    expect send("LOG 3") == logs([
      "4 1000 operator warned=none command=cable shore on 120",
      "5 1070 thawed loop=shore",
    ])
  })
}

test "a timer runs out even if its loop is still frozen" with scenarios {
  at_minute_600(() => {
    command(["AT 700 TRIP shore 240", "ADVANCE 400", "CABLE shore ON 30", "ADVANCE 600"])
    expect reading("SHOW shore", "loop", "water") == "frozen"
    expect reading("SHOW shore", "meters", "frozen_min") == "686"
    expect reading("SHOW shore", "loop", "cables_kwh") == "10.599"
    expect send("LOG 4") == "OK 0\n"
  })
}

test "a bad timer is refused, and changes nothing" with scenarios {
  at_minute_600(() => {
    for rest in ["ON 0", "ON 10081", "dock ON 1.5", "OFF 60", "dock OFF 60", "60"] {
      expect send("CABLE shore {rest}").starts_with("ERR usage CABLE ")
    }

    expect send("CABLE moon ON 5") == "ERR no_such_loop\n"
    expect send("CABLE town dock ON 5") == "ERR no_such_stretch\n"
    expect cables_of("town") + cables_of("ridge") + cables_of("shore")
      == List.filled(13, "off none")
    expect send("LOG") == "OK 0\n"
  })
}

test "a reset leaves no timers" with scenarios {
  at_minute_600(() => {
    command(["CABLE town ON 10080"])
    expect cables_of("town") == four("on 10080")
    command(["RESET 1"])
    expect cables_of("town") == four("off none")
  })
}

test "the running clock counts a timer down, and a paused one doesn't" with scenarios {
  with_server(() => {
    command(["CABLE town ON 5"])
    wait(10s)
    expect cables_of("town") == four("on 5")
    command(["RESUME"])
    wait(10s)
    expect cables_of("town") == four("off none")
  })
}

test "the estimate counts on a timer's running out, and comes true" with scenarios {
  at_minute_600(() => {
    command(["CABLE shore ON 60"])
    expect send("SHOW shore").contains(" ice_in_min=313 ice_at=boardwalk ")
    command(["TRIP shore 400"])
    expect send("WAIT 1000") == waits_until(913, ["3 913 frozen loop=shore at=boardwalk"])
  })
}

test "a stop can't outlast the timer that it relies on, whichever comes first" with scenarios {
  refusal = "ERR would_freeze loop=shore ice_in_min=313 ice_at=boardwalk\n"
  at_minute_600(() => {
    command(["CABLE shore ON 60"])
    expect send("STOP shore 313") == refusal
    command(["CABLE shore ON", "STOP shore 313"])
    expect send("CABLE shore ON 60") == refusal
    expect cables_of("shore") == four("on none")

    command(["STOP shore 312", "CABLE shore ON 60"])
    expect send("CABLE shore dock ON 10")
      == "ERR would_freeze loop=shore ice_in_min=233 ice_at=dock\n"
    expect cables_of("shore") == four("on 60")
    expect send("WAIT 1000") == waits_until(912, ["6 912 restarted loop=shore"])
    expect cables_of("shore") == four("off none")
  })
}

test "of a stop and a timer that's too short for it, only the first is accepted" with scenarios {
  lines = ["STOP shore 600", "CABLE shore ON 60"]
  with_server(() => {
    command(["CABLE shore ON"])
    replies = send_at_once(lines)
    expect replies.count(reply => reply.starts_with("ERR would_freeze ")) == 1
    is_stopped = reading("SHOW shore", "loop", "pump") == "stopped"
    expect cables_of("shore") == four(if is_stopped { "on none" } else { "on 60" })
  })
}
