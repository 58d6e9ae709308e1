// Cables that go off by themselves. The warnings that they bring are in warnings.tests.
import server/scenarios { wait }
import ./helpers {
  at_minute_600, command, logs, reading, send, send_at_once, waits_until, with_server,
}

// For each of the loop's stretches, its `cable` and then its `cable_off_in_min`, which ends its
// line.
fn cables_of(name: Str) -> List<Text> {
  send("SHOW {name}").lines().filter_map(line => {
    switch = try line.words().filter_map(word => word.strip_prefix("cable=")).first()
    "{switch} {try line.cut_text(" cable_off_in_min=").1}"
  })
}

fn four(cable: Text) -> List<Text> { List.filled(4, cable) }

test "a timed cable is on for its minutes, and then uses no more electricity" with scenarios {
  at_minute_600(() => {
    expect send("CABLE shore ON 120") == "OK 0\n"
    expect cables_of("shore") == four("on 120")
    command(["ADVANCE 119"])
    expect cables_of("shore") == four("on 1")
    for (minutes, return_c) in [(1, "9.17"), (600, "6.67")] {
      command(["ADVANCE {minutes}"])
      expect cables_of("shore") == four("off none")
      expect reading("SHOW shore", "loop", "return_c") == return_c
      expect reading("SHOW shore", "loop", "cables_kwh") == "42.399"
    }
  })
}

test "the running clock counts a timer down, and a paused one doesn't" with scenarios {
  with_server(() => {
    command(["CABLE town ON 5"])
    wait(10s)
    expect cables_of("town") == four("on 5")
    command(["RESUME"])
    wait(10s)
    expect cables_of("town") == four("off none")
  })
}

test "setting a timer is logged, but its running out isn't, and doesn't end a WAIT" with scenarios {
  at_minute_600(() => {
    expect send("cable Ridge creek on 30") == "OK 0\n"
    expect cables_of("ridge") == ["off none", "on 30", "off none", "off none", "off none"]
    expect send("WAIT 100") == waits_until(700, [])
    expect cables_of("ridge")[1] == "off none"
    expect reading("SHOW ridge", "loop", "cables_kwh") == "0.799"
    expect send("LOG") == logs(["1 600 operator warned=none command=cable ridge creek on 30"])
  })
}

test "the latest CABLE for a stretch replaces its timer, and no other's" with scenarios {
  at_minute_600(() => {
    command(["CABLE shore ON 60", "ADVANCE 20", "CABLE shore feed ON"])
    command(["CABLE shore boardwalk ON 10", "CABLE shore dock OFF"])
    expect cables_of("shore") == ["on none", "on 10", "off none", "on 40"]
    command(["ADVANCE 40"])
    expect cables_of("shore") == ["on none", "off none", "off none", "off none"]
    expect reading("SHOW shore", "loop", "cables_kwh") == "15.899"
    command(["CABLE shore feed ON 1", "ADVANCE 1"])
    expect cables_of("shore") == four("off none")
    expect reading("SHOW shore", "loop", "cables_kwh") == "15.966"
  })
}

test "a bad timer is refused, and changes nothing" with scenarios {
  at_minute_600(() => {
    for rest in ["ON 0", "ON 10081", "dock ON 1.5", "OFF 60", "dock OFF 60", "60"] {
      expect send("CABLE shore {rest}").starts_with("ERR usage CABLE ")
    }

    expect send("CABLE moon ON 5") == "ERR no_such_loop\n"
    expect send("CABLE town dock ON 5") == "ERR no_such_stretch\n"
    expect cables_of("town") + cables_of("ridge") + cables_of("shore")
      == List.filled(13, "off none")
    expect send("LOG") == "OK 0\n"
  })
}

test "a reset leaves no timers" with scenarios {
  at_minute_600(() => {
    command(["CABLE town ON 10080"])
    expect cables_of("town") == four("on 10080")
    command(["RESET 1"])
    expect cables_of("town") == four("off none")
  })
}

test "two hours of cable thaw a loop" with scenarios {
  at_minute_600(() => {
    command(["AT 700 TRIP shore 240", "ADVANCE 400", "CABLE shore ON 120", "ADVANCE 600"])
    expect reading("SHOW shore", "loop", "water") == "moving"
    expect reading("SHOW shore", "meters", "frozen_min") == "156"
    expect reading("SHOW shore", "loop", "cables_kwh") == "42.399"
    expect send("LOG 3") == logs([
      "4 1000 operator warned=none command=cable shore on 120",
      "5 1070 thawed loop=shore",
    ])
  })
}

test "a timer runs out even if its loop is still frozen" with scenarios {
  at_minute_600(() => {
    command(["AT 700 TRIP shore 240", "ADVANCE 400", "CABLE shore ON 30", "ADVANCE 600"])
    expect reading("SHOW shore", "loop", "water") == "frozen"
    expect reading("SHOW shore", "meters", "frozen_min") == "686"
    expect reading("SHOW shore", "loop", "cables_kwh") == "10.599"
    expect send("LOG 4") == "OK 0\n"
  })
}

test "the estimate counts on a timer's running out, and comes true" with scenarios {
  at_minute_600(() => {
    command(["CABLE shore ON 60"])
    expect send("SHOW shore").contains(" ice_in_min=313 ice_at=boardwalk ")
    command(["TRIP shore 400"])
    expect send("WAIT 1000") == waits_until(913, ["3 913 frozen loop=shore at=boardwalk"])
  })
}

test "a stop can't outlast the timer that it relies on, whichever comes first" with scenarios {
  refusal = "ERR would_freeze loop=shore ice_in_min=313 ice_at=boardwalk\n"
  at_minute_600(() => {
    command(["CABLE shore ON 60"])
    expect send("STOP shore 313") == refusal
    command(["CABLE shore ON", "STOP shore 313"])
    expect send("CABLE shore ON 60") == refusal
    expect cables_of("shore") == four("on none")

    command(["STOP shore 312", "CABLE shore ON 60"])
    expect send("CABLE shore dock ON 10")
      == "ERR would_freeze loop=shore ice_in_min=233 ice_at=dock\n"
    expect cables_of("shore") == four("on 60")
    expect send("WAIT 1000") == waits_until(912, ["6 912 restarted loop=shore"])
    expect cables_of("shore") == four("off none")
  })
}

test "of a stop and a timer that's too short for it, only the first is accepted" with scenarios {
  lines = ["STOP shore 600", "CABLE shore ON 60"]
  with_server(() => {
    command(["CABLE shore ON"])
    replies = send_at_once(lines)
    expect replies.count(reply => reply.starts_with("ERR would_freeze ")) == 1
    is_stopped = reading("SHOW shore", "loop", "pump") == "stopped"
    expect cables_of("shore") == four(if is_stopped { "on none" } else { "on 60" })
  })
}
