// Scheduled weather that a stop refuses, which is held until no pump is stopped.
import server/scenarios
import ./helpers { at_minute_600, command, logs, reading, send, send_at_once, waits_until }

const the_storm = "command=weather steady -55 60"

// Runs the scenario with a storm due at minute 700, in the way of a stop that lasts until 780.
fn before_the_storm(scenario: fn()) {
  at_minute_600(() => {
    command(["AT 700 WEATHER STEADY -55 60", "STOP shore 180"])
    scenario()
  })
}

test "a storm that a stop refuses is held until the restart" with scenarios {
  before_the_storm(() => {
    expect send("WAIT 1000") == waits_until(700, ["2 700 fault result=would_freeze {the_storm}"])
    expect send("SCHEDULE") == "OK 1\nfault id=1 minute=700 {the_storm}\n"
    expect send("WAIT 1000")
      == waits_until(780, ["3 780 restarted loop=shore", "4 780 fault result=ok {the_storm}"])
    expect send("SCHEDULE") == "OK 0\n"
    expect send("STATUS").contains(" air_c=-55.00 wind_kph=60\n")
  })
}

test "a trip that would undermine a stop is logged and dropped, but a storm comes later"
    with scenarios {
  at_minute_600(() => {
    command(["STOP shore 180", "AT 650 TRIP shore 60", "AT 650 WEATHER STEADY -55 60"])
    command(["AT 780 TRIP shore 10", "ADVANCE 200"])
    expect reading("STATUS", "weather", "air_c") == "-55.00"
    expect send("SCHEDULE") == "OK 0\n"
    expect send("LOG 1") == logs([
      "2 650 fault result=pump_stopped command=trip shore 60",
      "3 650 fault result=would_freeze command=weather steady -55 60",
      "4 780 restarted loop=shore",
      "5 780 fault result=ok command=weather steady -55 60",
      "6 780 fault result=ok command=trip shore 10",
      "7 790 restarted loop=shore",
      "8 792 frozen loop=shore at=dock",
    ])
  })
}

test "a held storm comes in the minute after a START" with scenarios {
  before_the_storm(() => {
    command(["ADVANCE 120"])
    expect send("START shore") == "OK 0\n"
    expect send("WAIT 1000") == waits_until(721, ["4 721 fault result=ok {the_storm}"])
  })
}

test "a storm is held while any pump is stopped" with scenarios {
  before_the_storm(() => {
    command(["STOP town 300", "ADVANCE 400"])
    expect send("LOG 3") == logs([
      "4 780 restarted loop=shore",
      "5 900 restarted loop=town",
      "6 900 fault result=ok {the_storm}",
    ])
  })
}

test "a stop that begins in the minute of a START keeps the storm held" with scenarios {
  before_the_storm(() => {
    command(["ADVANCE 120", "START shore", "STOP town 30"])
    expect send("WAIT 1000")
      == waits_until(750, ["5 750 restarted loop=town", "6 750 fault result=ok {the_storm}"])
  })
}

test "a tripped pump doesn't hold a storm" with scenarios {
  before_the_storm(() => {
    command(["TRIP town 300", "ADVANCE 180"])
    expect send("LOG 4") == logs(["5 780 fault result=ok {the_storm}"])
  })
}

test "a held storm comes before the faults that are due in that minute" with scenarios {
  before_the_storm(() => {
    command(["AT 780 WEATHER STEADY -20 0", "ADVANCE 300"])
    expect send("LOG 3") == logs([
      "4 780 fault result=ok {the_storm}",
      "5 780 fault result=ok command=weather steady -20 0",
    ])
  })
}

test "later weather that's accepted removes a held storm, unlogged" with scenarios {
  lines = each<List<Str>>(
    ["AT 750 WEATHER STEADY -20 0", "ADVANCE 300"],
    ["ADVANCE 150", "WEATHER STEADY -20 0", "ADVANCE 150"],
  )
  before_the_storm(() => {
    command(lines)
    expect send("LOG 2")
      == logs(["3 750 fault result=ok command=weather steady -20 0", "4 780 restarted loop=shore"])
    expect send("SCHEDULE") == "OK 0\n"
    expect send("STATUS").contains(" air_c=-20.00 wind_kph=0\n")
  })
}

test "a later storm that's held takes the first one's place, and can be canceled" with scenarios {
  before_the_storm(() => {
    command(["AT 750 WEATHER STEADY -60 100", "ADVANCE 150"])
    expect send("SCHEDULE") == "OK 1\nfault id=2 minute=750 command=weather steady -60 100\n"
    expect send("CANCEL 1") == "ERR no_such_fault\n"
    expect send("CANCEL 2") == "OK 0\n"
    command(["ADVANCE 150"])
    expect send("LOG 3") == logs(["4 780 restarted loop=shore"])
  })
}

test "typed weather that's refused leaves a held storm, which freezes the loop after its restart"
    with scenarios {
  before_the_storm(() => {
    command(["ADVANCE 110"])
    expect send("WEATHER STEADY -60 100")
      == "ERR would_freeze loop=shore ice_in_min=29 ice_at=dock\n"
    expect send("SCHEDULE") == "OK 1\nfault id=1 minute=700 {the_storm}\n"
    expect send("WAIT 1000")
      == waits_until(780, ["3 780 restarted loop=shore", "4 780 fault result=ok {the_storm}"])
    expect send("WAIT 1000") == waits_until(795, ["5 795 frozen loop=shore at=return"])
  })
}

test "a held storm counts toward the 100, until a reset" with scenarios {
  before_the_storm(() => {
    expect send("AT 5000 TRIP town 5\n".repeat(99)).count("OK 1\n") == 99
    command(["ADVANCE 100"])
    expect send("AT 5000 TRIP town 5") == "ERR schedule_full\n"
    expect send("SCHEDULE").starts_with("OK 100\nfault id=1 minute=700 {the_storm}\n")

    command(["RESET 1"])
    expect send("SCHEDULE") == "OK 0\n"
    expect send("WAIT 1000") == waits_until(1000, [])
  })
}

test "polls, warnings and refusals know nothing of a held storm" with scenarios {
  lines = "STATUS\nFORECAST\nSHOW shore\nSTOP shore 200\nSTOP shore 105"
  before_the_storm(() => {
    command(["ADVANCE 100"])
    while_held = send(lines)
    expect send("SCHEDULE") == "OK 1\nfault id=1 minute=700 {the_storm}\n"

    command(["RESET 1", "ADVANCE 600", "STOP shore 180", "ADVANCE 100"])
    expect send(lines) == while_held
  })
}

test "a held storm that's canceled as the pump restarts either comes or is canceled"
    with scenarios {
  lines = ["CANCEL 1", "ADVANCE 1"]
  before_the_storm(() => {
    command(["ADVANCE 179"])
    replies = send_at_once(lines)
    outcome = replies[0] + send("LOG 3")
    expect outcome == "OK 0\nOK 0\n"
      or outcome == "ERR no_such_fault\n" + logs(["4 780 fault result=ok {the_storm}"])
  })
}
