// These tests run the real main on a simulated network and clock.
import sim
import tasks
import server/scenarios { checkpoint, send_sigterm, wait, write_bytes }
import ./scenes/helpers {
  at_minute_600, command, logs, reading, send, send_as, send_at_once, waits_until, with_server,
}

// Every scene starts the server through this, since no other file can name `main`.
pub fn with_options(options: [Str], scenario: fn()) {
  scenarios.run(main, settings: ["--listen", "127.0.0.1:8090"] + options, scenario)
}

// The real server has room for as many clients as the machine does.
fn serve_one_client() -> u8 {
  with Shared = shared_state.new(Simulator.new(1, true)) {
    has_listened = listener.serve(
      "127.0.0.1",
      scenarios.port,
      listener.Options { ..talk.options, max_connections: 1 },
      _ => {},
      connection => talk.handle_connection(edit connection),
      talk.send_goodbye,
    )
    if has_listened { 0 } else { 1 }
  }
}

test "a full server turns a newcomer away, until a client has left" with scenarios {
  scenarios.run(serve_one_client, () => {
    expect send_as("ann", "ADVANCE 1").starts_with("OK ")
    refusal = write_bytes("bo", "ADVANCE 5\n", 1s)
    expect refusal.bytes() == "ERR server_full\n".bytes
    expect refusal.is_closed()

    expect send_as("ann", "QUIT").starts_with("OK ")
    scenarios.close("ann")
    expect send_as("cy", "ADVANCE 1") == "OK 1\nclock minute=2\n"
  })
}

test "a shutdown doesn't wait for an idle client" with scenarios {
  with_server(() => {
    expect send("STATUS").starts_with("OK ")
    since = checkpoint()
    send_sigterm()
    expect since.exit_codes() == [0]
    elapsed_ms = checkpoint().at - since.at
    expect elapsed_ms < 1000
  })
}

test "the clock runs by itself, at its speed, until it's paused" with scenarios {
  with_options(["--speed", "6"], () => {
    wait(55s)
    expect send("STATUS").contains("clock minute=5 day=1 time=00:05 state=running\n")
    command(["PAUSE"])
    wait(30s)
    expect send("STATUS").contains("clock minute=5 day=1 time=00:05 state=paused\n")
    command(["RESUME"])
    wait(20s)
    expect reading("STATUS", "clock", "minute") == "7"
  })
}

test "by default, a simulated minute passes each second" with scenarios {
  with_options([], () => {
    wait(100.5s)
    expect reading("STATUS", "clock", "minute") == "100"
  })
}

// Runs the clock at a minute a second beside `other_work`, and returns the minute that it reached.
fn minute_after(other_work: concurrent fn()) -> Int {
  with Shared = shared_state.new(Simulator.new(1, false)) {
    tasks.cancel_when(other_work, () => run_clock(60))
    shared_state.read(Shared, simulator => simulator.plant.now)
  }
}

test "the clock keeps its pace when other work makes its ticks late" {
  minute = minute_after(() => {
    for _ in 0..335 {  // 100.5 seconds in all
      sim.block_core(300ms)
      _ = tasks.sleep(0s)
    }
  })

  expect minute == 100
}

test "after a stall, the clock carries on without the minutes that it missed" {
  minute = minute_after(() => {
    _ = tasks.sleep(5.5s)
    sim.block_core(60s)
    _ = tasks.sleep(10.5s)
  })

  expect minute == 5 + 2 + 10  // The tick that was held up runs, and the next is due at once.
}

test "--seed chooses the weather" with scenarios {
  with_options(["--paused", "--seed", "7"], () => {
    forecast = send("FORECAST")
    command(["WEATHER SEED 7"])
    expect send("FORECAST") == forecast
  })
}

test "a bad option ends the program with 2, and a port that's taken with 1" with scenarios {
  (options, exit_code) = each(("--speed 0", 2), ("--speed 6001", 2), ("--speed 6000", 1))
  with_server(() => {
    expect scenarios.run_command("--listen 127.0.0.1:8090 {options}").exit_code == exit_code
  })
}

test "README.md's session has a stop refused, and then a cable that it relies on" with scenarios {
  refusal = "ERR would_freeze loop=shore ice_in_min=208 ice_at=boardwalk\n"
  with_server(() => {
    command(["ADVANCE 600"])
    expect send("STOP shore 240") == refusal
    expect send("CABLE shore ON") == "OK 0\n"
    expect send("STOP shore 240") == "OK 0\n"
    expect send("CABLE shore OFF") == refusal
    command(["START shore", "CABLE shore OFF"])
    expect send("SHOW shore").count(" cable=off ") == 4
  })
}

// For each of the loop's stretches, its `cable` and then its `cable_off_in_min`, which ends its
// line.
fn cables_of(name: Str) -> List<Text> {
  send("SHOW {name}").lines().filter_map(line => {
    switch = try line.words().filter_map(word => word.strip_prefix("cable=")).first()
    "{switch} {try line.cut_text(" cable_off_in_min=").1}"
  })
}

fn four(cable: Text) -> List<Text> { List.filled(4, cable) }

test "a timed cable is on for its minutes, and then uses no more electricity" with scenarios {
  at_minute_600(() => {
    expect send("CABLE shore ON 120") == "OK 0\n"
    expect cables_of("shore") == four("on 120")
    command(["ADVANCE 119"])
    expect cables_of("shore") == four("on 1")
    for (minutes, return_c) in [(1, "9.17"), (600, "6.67")] {
      command(["ADVANCE {minutes}"])
      expect cables_of("shore") == four("off none")
      expect reading("SHOW shore", "loop", "return_c") == return_c
      expect reading("SHOW shore", "loop", "cables_kwh") == "42.399"
    }
  })
}

test "setting a timer is logged, but its running out isn't, and doesn't end a WAIT" with scenarios {
  at_minute_600(() => {
    expect send("cable Ridge creek on 30") == "OK 0\n"
    expect cables_of("ridge") == ["off none", "on 30", "off none", "off none", "off none"]
    expect send("WAIT 100") == waits_until(700, [])
    expect cables_of("ridge")[1] == "off none"
    expect reading("SHOW ridge", "loop", "cables_kwh") == "0.799"
    expect send("LOG") == logs(["1 600 operator warned=none command=cable ridge creek on 30"])
  })
}

test "the latest CABLE for a stretch replaces its timer, and no other's" with scenarios {
  at_minute_600(() => {
    command(["CABLE shore ON 60", "ADVANCE 20", "CABLE shore feed ON"])
    command(["CABLE shore boardwalk ON 10", "CABLE shore dock OFF"])
    expect cables_of("shore") == ["on none", "on 10", "off none", "on 40"]
    command(["ADVANCE 40"])
    expect cables_of("shore") == ["on none", "off none", "off none", "off none"]
    expect reading("SHOW shore", "loop", "cables_kwh") == "15.899"
    command(["CABLE shore feed ON 1", "ADVANCE 1"])
    expect cables_of("shore") == four("off none")
    expect reading("SHOW shore", "loop", "cables_kwh") == "15.966"
  })
}

test "two hours of cable thaw a loop" with scenarios {
  at_minute_600(() => {
    command(["AT 700 TRIP shore 240", "ADVANCE 400", "CABLE shore ON 120", "ADVANCE 600"])
    expect reading("SHOW shore", "loop", "water") == "moving"
    expect reading("SHOW shore", "meters", "frozen_min") == "156"
    expect reading("SHOW shore", "loop", "cables_kwh") == "42.399"
    expect send("LOG 3") == logs([
      "4 1000 operator warned=none command=cable shore on 120",
      "5 1070 thawed loop=shore",
    ])
  })
}

test "a timer runs out even if its loop is still frozen" with scenarios {
  at_minute_600(() => {
    command(["AT 700 TRIP shore 240", "ADVANCE 400", "CABLE shore ON 30", "ADVANCE 600"])
    expect reading("SHOW shore", "loop", "water") == "frozen"
    expect reading("SHOW shore", "meters", "frozen_min") == "686"
    expect reading("SHOW shore", "loop", "cables_kwh") == "10.599"
    expect send("LOG 4") == "OK 0\n"
  })
}

test "a bad timer is refused, and changes nothing" with scenarios {
  at_minute_600(() => {
    for rest in ["ON 0", "ON 10081", "dock ON 1.5", "OFF 60", "dock OFF 60", "60"] {
      expect send("CABLE shore {rest}").starts_with("ERR usage CABLE ")
    }

    expect send("CABLE moon ON 5") == "ERR no_such_loop\n"
    expect send("CABLE town dock ON 5") == "ERR no_such_stretch\n"
    expect cables_of("town") + cables_of("ridge") + cables_of("shore")
      == List.filled(13, "off none")
    expect send("LOG") == "OK 0\n"
  })
}

test "a reset leaves no timers" with scenarios {
  at_minute_600(() => {
    command(["CABLE town ON 10080"])
    expect cables_of("town") == four("on 10080")
    command(["RESET 1"])
    expect cables_of("town") == four("off none")
  })
}

test "the running clock counts a timer down, and a paused one doesn't" with scenarios {
  with_server(() => {
    command(["CABLE town ON 5"])
    wait(10s)
    expect cables_of("town") == four("on 5")
    command(["RESUME"])
    wait(10s)
    expect cables_of("town") == four("off none")
  })
}

test "the estimate counts on a timer's running out, and comes true" with scenarios {
  at_minute_600(() => {
    command(["CABLE shore ON 60"])
    expect send("SHOW shore").contains(" ice_in_min=313 ice_at=boardwalk ")
    command(["TRIP shore 400"])
    expect send("WAIT 1000") == waits_until(913, ["3 913 frozen loop=shore at=boardwalk"])
  })
}

test "a stop can't outlast the timer that it relies on, whichever comes first" with scenarios {
  refusal = "ERR would_freeze loop=shore ice_in_min=313 ice_at=boardwalk\n"
  at_minute_600(() => {
    command(["CABLE shore ON 60"])
    expect send("STOP shore 313") == refusal
    command(["CABLE shore ON", "STOP shore 313"])
    expect send("CABLE shore ON 60") == refusal
    expect cables_of("shore") == four("on none")

    command(["STOP shore 312", "CABLE shore ON 60"])
    expect send("CABLE shore dock ON 10")
      == "ERR would_freeze loop=shore ice_in_min=233 ice_at=dock\n"
    expect cables_of("shore") == four("on 60")
    expect send("WAIT 1000") == waits_until(912, ["6 912 restarted loop=shore"])
    expect cables_of("shore") == four("off none")
  })
}

test "of a stop and a timer that's too short for it, only the first is accepted" with scenarios {
  lines = ["STOP shore 600", "CABLE shore ON 60"]
  with_server(() => {
    command(["CABLE shore ON"])
    replies = send_at_once(lines)
    expect replies.count(reply => reply.starts_with("ERR would_freeze ")) == 1
    is_stopped = reading("SHOW shore", "loop", "pump") == "stopped"
    expect cables_of("shore") == four(if is_stopped { "on none" } else { "on 60" })
  })
}
