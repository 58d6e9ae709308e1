// The log of events, and WAIT, which runs until the next one.
import server/scenarios { wait }
import ./helpers {
  at_minute_600, command, logs, send, send_as, send_at_once, waits_until, with_server,
}

test "the log has each accepted command in its own words, with the loops that it warned of"
    with scenarios {
  at_minute_600(() => {
    command([" Stop\tShore  0205", "START shore", "ADVANCE 1", "boiler OFF", "BOILER 8.0"])
    command(["CABLE town feed ON", "PUMP town 120"])
    command(["Leak town feed 1", "TRIP ridge 5", "WEATHER STEADY -5.5 0", "WEATHER SEED 1"])
    expect send_as("bo", "LOG") == logs([
      "1 600 operator warned=shore command=stop shore 0205",
      "2 600 operator warned=none command=start shore",
      "3 601 operator warned=town,ridge,shore command=boiler off",
      "4 601 operator warned=none command=boiler 8.0",
      "5 601 operator warned=none command=cable town feed on",
      "6 601 operator warned=none command=pump town 120",
      "7 601 fault result=ok command=leak town feed 1",
      "8 601 fault result=ok command=trip ridge 5",
      "9 601 fault result=ok command=weather steady -5.5 0",
      "10 601 fault result=ok command=weather seed 1",
    ])
    expect send_as("bo", "LOG 9") == logs(["10 601 fault result=ok command=weather seed 1"])
    expect send_as("bo", "LOG {each(10, 11, Int.max_value())}") == "OK 0\n"
  })
}

test "polls, refusals and the clock's commands aren't logged" with scenarios {
  at_minute_600(() => {
    command(["STOP shore 180", "STATUS", "FORECAST", "LOG", "HELP", "ADVANCE 5", "RESUME", "PAUSE"])
    for line in [
      "STOP shore 240",
      "TRIP shore 5",
      "WEATHER STEADY -55 60",
      "PUMP moon 50",
      "LOG -1",
    ] {
      expect send(line).starts_with("ERR ")
    }

    expect send("LOG") == logs(["1 600 operator warned=none command=stop shore 180"])
  })
}

test "the log keeps the latest 1,000 events, until a reset" with scenarios {
  at_minute_600(() => {
    expect send("TRIP ridge 5\n".repeat(1_005)) == "OK 0\n".repeat(1_005)
    kept = List.filled_by(1_000, i => "{i + 6} 600 fault result=ok command=trip ridge 5")
    for line in ["LOG", "LOG 3", "LOG 5"] {
      expect send(line) == logs(kept.map(event => event[..]))
    }

    expect send("LOG 6").starts_with("OK 999\nevent n=7 ")
    expect send("LOG 1005") == "OK 0\n"

    command(["RESET 1", "TRIP town 5"])
    expect send("LOG") == logs(["1 0 fault result=ok command=trip town 5"])
  })
}

test "a freeze, a restart in the ice and a thaw are logged, however time is split" with scenarios {
  step = each(25, 300)
  at_minute_600(() => {
    command(["ADVANCE 100", "TRIP shore 240"])
    for _ in 0..300 / step { command(["ADVANCE {step}"]) }
    command(["CABLE shore ON", "ADVANCE 600"])
    expect send("LOG 1") == logs([
      "2 914 frozen loop=shore at=boardwalk",
      "3 940 restarted loop=shore",
      "4 1000 operator warned=none command=cable shore on",
      "5 1070 thawed loop=shore",
    ])
  })
}

test "a minute's events come loop by loop, with leaks in the order of flow" with scenarios {
  at_minute_600(() => {
    command(["LEAK shore dock 5", "LEAK shore feed 5", "LEAK town clinic 5"])
    command(["STOP shore 180", "TRIP ridge 180", "STOP town 180", "ADVANCE 180", "TRIP town 1"])
    expect send("LOG 6") == logs([
      "7 780 mended loop=town at=clinic",
      "8 780 restarted loop=town",
      "9 780 restarted loop=ridge",
      "10 780 mended loop=shore at=feed",
      "11 780 mended loop=shore at=dock",
      "12 780 restarted loop=shore",
      "13 780 fault result=ok command=trip town 1",
    ])
  })
}

test "a restart comes before a freeze in the same minute" with scenarios {
  at_minute_600(() => {
    command(["TRIP shore 208", "ADVANCE 1000"])
    expect send("LOG 1")
      == logs(["2 808 restarted loop=shore", "3 808 frozen loop=shore at=boardwalk"])
  })
}

test "a stop, a trip or a leak that a command ends or replaces doesn't run out" with scenarios {
  at_minute_600(() => {
    command(["LEAK town feed 5", "STOP town 180", "STOP shore 20", "TRIP ridge 20", "ADVANCE 10"])
    command(["LEAK town feed 6", "STOP town 200", "START shore", "TRIP ridge 30", "ADVANCE 300"])
    expect send("LOG 8") == logs([
      "9 640 restarted loop=ridge",
      "10 790 mended loop=town at=feed",
      "11 810 restarted loop=town",
    ])
  })
}

test "the running clock logs events too" with scenarios {
  with_server(() => {
    command(["TRIP town 5", "RESUME"])
    wait(10s)
    expect send("LOG 1") == logs(["2 5 restarted loop=town"])
  })
}

test "WAIT runs its whole time, or ends with all the events of the first minute that has any"
    with scenarios {
  repair = ["3 880 mended loop=shore at=dock", "4 880 restarted loop=shore"]
  at_minute_600(() => {
    command(["AT 700 LEAK shore dock 30"])
    expect send("WAIT 0") == "ERR usage WAIT minutes(1..10080)\n"
    expect send("WAIT 50") == "OK 1\nclock minute=650\n"
    expect send("WAIT {each(50, 1000)}")
      == waits_until(700, ["1 700 fault result=ok command=leak shore dock 30"])
    expect send("STOP shore 180") == "OK 0\n"
    expect send("WAIT 1000") == waits_until(880, repair)
    expect send("LOG 2") == logs(repair)
  })
}

test "WAIT ends at each freeze that was warned of" with scenarios {
  events = [
    "1 600 operator warned=town,ridge,shore command=boiler off",
    "2 1213 frozen loop=shore at=return",
    "3 1271 frozen loop=ridge at=airstrip",
    "4 1384 frozen loop=town at=return",
  ]
  at_minute_600(() => {
    command(["BOILER OFF"])
    for i, minute in [1213, 1271, 1384] {
      expect send("WAIT 10080") == waits_until(minute, [events[i + 1]])
    }

    expect send("LOG") == logs(events)
  })
}

test "WAIT ends at a fault that's refused, even when the log is full" with scenarios {
  at_minute_600(() => {
    _ = send("TRIP ridge 500\n".repeat(1_000))
    command(["STOP town 60", "AT 610 TRIP town 5"])
    expect send("WAIT 100")
      == waits_until(610, ["1002 610 fault result=pump_stopped command=trip town 5"])
  })
}

test "clients that wait at once are each given their own event" with scenarios {
  with_server(() => {
    command(["AT 2 TRIP town 1"])
    replies = send_at_once(["WAIT 10", "WAIT 10"])
    expect replies.sorted() == [
      waits_until(2, ["1 2 fault result=ok command=trip town 1"]),
      waits_until(3, ["2 3 restarted loop=town"]),
    ]
  })
}
