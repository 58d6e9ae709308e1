// The warnings in the replies to an operator's commands.
import server/scenarios
import ./helpers {
  at_minute_600, command, logs, reading, send, send_at_once, waits_until, warns, with_server,
}

test "a stop that cuts it too fine is accepted with a warning, which comes true" with scenarios {
  at_minute_600(() => {
    expect reading("STATUS", "loop name=shore", "ice_in_min") == "208"
    expect send("STOP shore 180") == "OK 0\n"
    expect send("STOP shore 205")
      == "OK 1\nwarning loop=shore freezes_in_min=210 freezes_at=return\n"
    command(["ADVANCE 209"])
    expect reading("STATUS", "loop name=shore", "water") == "moving"
    command(["ADVANCE 1"])
    expect reading("STATUS", "loop name=shore", "water") == "frozen"
  })
}

test "slowing a stopped pump brings a warning, which comes true" with scenarios {
  at_minute_600(() => {
    expect send("STOP shore 180") == "OK 0\n"
    expect send("PUMP shore 40") == warns([("shore", 214, "return")])
    command(["ADVANCE 213"])
    expect reading("STATUS", "loop name=shore", "water") == "moving"
    command(["ADVANCE 1"])
    expect reading("STATUS", "loop name=shore", "water") == "frozen"
    expect send("SHOW shore").count(" ice_pct=0 ") == 3
    expect reading("SHOW shore", "stretch name=return", "ice_pct") == "1"
  })
}

test "a start that brings ice sooner is accepted, with a warning" with scenarios {
  at_minute_600(() => {
    command(["STOP shore 190", "BOILER OFF", "PUMP town 400", "LEAK town feed 400", "ADVANCE 100"])
    expect send("PUMP shore 10")
      == warns([("town", 438, "clinic"), ("ridge", 205, "airstrip"), ("shore", 109, "boardwalk")])
    expect send("START shore")
      == warns([("town", 438, "clinic"), ("ridge", 205, "airstrip"), ("shore", 86, "feed")])
  })
}

test "a cable clears a warning, and switching it off brings it back" with scenarios {
  at_minute_600(() => {
    expect send("STOP shore 205") == warns([("shore", 210, "return")])
    expect send("CABLE shore ON") == "OK 0\n"
    expect send("CABLE shore OFF") == warns([("shore", 210, "return")])
  })
}

test "a timer that leaves a loop to freeze brings a warning, which comes true" with scenarios {
  at_minute_600(() => {
    command(["CABLE shore ON"])
    expect send("PUMP shore 20") == "OK 0\n"
    expect send("CABLE shore ON 120") == warns([("shore", 476, "return")])
    expect send("WAIT 2000") == waits_until(1076, ["4 1076 frozen loop=shore at=return"])
  })
}

test "the shortest timer that a stop allows brings a warning for the minute after its restart"
    with scenarios {
  at_minute_600(() => {
    command(["CABLE shore ON", "STOP shore 600"])
    expect send("CABLE shore ON 305")
      == "ERR would_freeze loop=shore ice_in_min=600 ice_at=boardwalk\n"
    expect send("CABLE shore ON 306") == warns([("shore", 601, "boardwalk")])
    expect send("WAIT 1000") == waits_until(1200, ["4 1200 restarted loop=shore"])
    expect send("WAIT 1000") == waits_until(1201, ["5 1201 frozen loop=shore at=boardwalk"])
  })
}

// Ridge's airstrip and return freeze in the same minute.
test "switching the boiler off warns of every loop each time, and changes nothing else"
    with scenarios {
  at_minute_600(() => {
    polls = "STATUS\nSHOW town\nSHOW ridge\nSHOW shore"
    before = send(polls)
    for _ in 0..2 {
      expect send("BOILER OFF")
        == warns([("town", 784, "return"), ("ridge", 671, "airstrip"), ("shore", 613, "return")])
    }

    expect send("BOILER 8") == "OK 0\n"
    expect send(polls) == before
  })
}

test "a stop warns of other loops too" with scenarios {
  with_server(() => {
    command(["PUMP ridge 10", "ADVANCE 1"])
    expect send("STOP shore 1").starts_with("OK 1\nwarning loop=ridge ")
    expect send("STOP ridge 1").starts_with("OK 1\nwarning loop=ridge ")
  })
}

test "a tripped loop is warned of until it has ice, but not by a trip or a refusal" with scenarios {
  at_minute_600(() => {
    expect send("TRIP shore 300") == "OK 0\n"
    expect send("PUMP town 120") == warns([("shore", 208, "boardwalk")])
    expect send("STOP town 600") == "ERR would_freeze loop=town ice_in_min=538 ice_at=clinic\n"
    command(["ADVANCE 208"])
    expect reading("STATUS", "loop name=shore", "water") == "frozen"
    expect send("PUMP town 120") == "OK 0\n"
  })
}

test "a loop that has ice is warned if it would thaw and freeze again" with scenarios {
  at_minute_600(() => {
    command(["TRIP shore 2000", "ADVANCE 220"])
    expect send("CABLE shore ON 5") == "OK 0\n"  // It would stay frozen.
    expect send("CABLE shore ON") == "OK 0\n"    // It would stay thawed.
    expect send("CABLE shore ON 120") == warns([("shore", 241, "boardwalk")])
    command(["ADVANCE 600"])
    expect send("LOG 4") == logs([
      "5 820 operator warned=shore command=cable shore on 120",
      "6 831 thawed loop=shore",
      "7 1061 frozen loop=shore at=boardwalk",
    ])
  })
}

test "the day that a warning looks at includes its last minute" with scenarios {
  at_minute_600(() => {
    command(["WEATHER STEADY -10 0"])
    expect send("BOILER OFF") == warns([("shore", 1409, "return")])
    command(["ADVANCE 18"])
    expect send("BOILER OFF") == warns([("shore", 1391, "return")])
    command(["ADVANCE 1"])
    expect send("BOILER OFF") == warns([("ridge", 1440, "airstrip"), ("shore", 1390, "return")])
  })
}

test "one loop's stop doesn't lengthen another's day" with scenarios {
  at_minute_600(() => {
    command(["WEATHER STEADY -5 0"])
    expect send("BOILER OFF") == "OK 0\n"
    expect send("STOP town 1000") == warns([("town", 2374, "clinic")])
    command(["ADVANCE 2310"])
    expect reading("STATUS", "loop name=shore", "water") == "moving"
    command(["ADVANCE 1"])
    expect reading("STATUS", "loop name=shore", "water") == "frozen"
  })
}

test "a timer doesn't lengthen the day, so a freeze after a long one isn't warned of"
    with scenarios {
  at_minute_600(() => {
    expect send("CABLE shore ON 1440") == "OK 0\n"
    expect send("PUMP shore 10") == "OK 0\n"
    expect send("WAIT 10080") == waits_until(2304, ["3 2304 frozen loop=shore at=boardwalk"])
  })
}

test "the instructor's commands don't warn" with scenarios {
  with_server(() => {
    expect send("BOILER OFF").starts_with("OK 3\n")
    expect send("ADVANCE 1") == "OK 1\nclock minute=1\n"
    for line in ["LEAK town feed 5", "TRIP ridge 5", "WEATHER STEADY -40 0", "WEATHER SEED 1"] {
      expect send(line) == "OK 0\n"
    }

    for line in ["RESUME", "PAUSE", "RESET 1"] { expect send(line) == "OK 0\n" }
  })
}

test "of two commands that freeze a loop between them, the later one warns" with scenarios {
  lines = ["STOP shore 180", "PUMP shore 40"]
  with_server(() => {
    command(["ADVANCE 600"])
    replies = send_at_once(lines)
    expect replies.sorted() == ["OK 0\n", warns([("shore", 214, "return")])]
  })
}
