// Faults that AT schedules, and CANCEL removes.
import server/scenarios { wait }
import ./helpers { at_minute_600, command, logs, reading, send, send_at_once, warns, with_server }

test "faults are scheduled, listed by minute and then id, canceled and reset" with scenarios {
  trip = "fault id=1 minute=900 command=trip shore 300\n"
  leak = "fault id=2 minute=700 command=leak shore dock 30\n"
  storm = "fault id=3 minute=900 command=weather steady -45 40\n"
  at_minute_600(() => {
    expect send("AT 900 TRIP shore 300") == "OK 1\n{trip}"
    expect send("at 700  Leak Shore dock 30") == "OK 1\n{leak}"
    command(["AT 900 WEATHER STEADY -45 40"])
    expect send("SCHEDULE") == "OK 3\n{leak}{trip}{storm}"
    expect send("CANCEL 2") == "OK 0\n"
    for id in [2, 0, 4] { expect send("CANCEL {id}") == "ERR no_such_fault\n" }
    expect send("SCHEDULE") == "OK 2\n{trip}{storm}"
    expect reading("AT 601 TRIP town 5", "fault", "id") == "4"
    expect send("LOG") == "OK 0\n"

    command(["RESET 1"])
    expect send("SCHEDULE") == "OK 0\n"
    expect reading("AT 1 TRIP town 5", "fault", "id") == "1"
  })
}

test "a bad AT is refused with its first error, and changes nothing" with scenarios {
  at_minute_600(() => {
    for minute in [600, 0, -1] { expect send("AT {minute} TRIP town 5") == "ERR too_late\n" }

    for minute in [600, 700] {
      expect send("AT {minute} TRIP moon 5") == "ERR no_such_loop\n"
      expect send("AT {minute} LEAK moon dock 5") == "ERR no_such_loop\n"
      expect send("AT {minute} LEAK town dock 5") == "ERR no_such_stretch\n"
      for fault in ["BOILER OFF", "TRIP town 0", "TRIP moon 0", "STATSU"] {
        expect send("AT {minute} {fault}").starts_with("ERR usage AT ")
      }
    }

    expect send("LOG -1").starts_with("ERR usage LOG ")
    expect send("STOP shore 240") == "ERR would_freeze loop=shore ice_in_min=208 ice_at=boardwalk\n"
    expect send("LOG\nSCHEDULE") == "OK 0\nOK 0\n"
    expect reading("AT {Int.max_value()} TRIP town 5", "fault", "id") == "1"
  })
}

test "the schedule holds 100 faults" with scenarios {
  at_minute_600(() => {
    expect send("AT 5000 TRIP town 5\n".repeat(100)).count("OK 1\n") == 100
    expect send("AT 5000 TRIP town 5") == "ERR schedule_full\n"
    expect send("AT 600 TRIP town 5") == "ERR too_late\n"
    command(["CANCEL 7"])
    expect reading("AT 5000 TRIP town 5", "fault", "id") == "101"
  })
}

test "a scheduled trip freezes a loop just as a typed one does" with scenarios {
  at_minute_600(() => {
    command(["AT 700 TRIP shore 240"])
    expect send("PUMP town 120") == "OK 0\n"
    command(["ADVANCE 400", "CABLE shore ON", "ADVANCE 600"])
    expect reading("SHOW shore", "meters", "frozen_min") == "156"
    expect reading("SHOW shore", "loop", "cables_kwh") == "211.998"
    expect send("LOG") == logs([
      "1 600 operator warned=none command=pump town 120",
      "2 700 fault result=ok command=trip shore 240",
      "3 914 frozen loop=shore at=boardwalk",
      "4 940 restarted loop=shore",
      "5 1000 operator warned=none command=cable shore on",
      "6 1070 thawed loop=shore",
    ])
  })
}

test "the running clock carries out a minute's faults in order of id" with scenarios {
  with_server(() => {
    command(["AT 3 TRIP town 50", "AT 2 TRIP town 90", "AT 3 TRIP town 4", "RESUME"])
    wait(10s)
    expect send("LOG") == logs([
      "1 2 fault result=ok command=trip town 90",
      "2 3 fault result=ok command=trip town 50",
      "3 3 fault result=ok command=trip town 4",
      "4 7 restarted loop=town",
    ])
  })
}

test "polls, warnings and refusals know nothing of a fault that's waiting" with scenarios {
  at_minute_600(() => {
    before = send("STATUS\nFORECAST")
    command(["AT 610 WEATHER STEADY -55 60"])
    expect send("STATUS\nFORECAST") == before
    expect reading("STATUS", "loop name=shore", "ice_in_min") == "208"
    expect send("STOP shore 205") == warns([("shore", 210, "return")])

    command(["START shore", "ADVANCE 10"])
    expect reading("STATUS", "weather", "air_c") == "-55.00"
    expect send("SHOW shore").contains(" ice_in_min=83 ice_at=dock ")
  })
}

test "a canceled fault never comes, and one that has come can't be canceled" with scenarios {
  at_minute_600(() => {
    command(["AT 601 TRIP town 5", "AT 601 TRIP ridge 5", "CANCEL 1", "ADVANCE 1"])
    expect send("CANCEL 2") == "ERR no_such_fault\n"
    expect send("LOG") == logs(["1 601 fault result=ok command=trip ridge 5"])
    expect reading("AT 602 TRIP town 5", "fault", "id") == "3"
  })
}

test "a fault that's canceled as it falls due either comes or is canceled" with scenarios {
  lines = ["CANCEL 1", "ADVANCE 1"]
  with_server(() => {
    command(["AT 1 TRIP town 5"])
    replies = send_at_once(lines)
    outcome = replies[0] + send("LOG")
    expect outcome == "OK 0\nOK 0\n"
      or outcome == "ERR no_such_fault\n" + logs(["1 1 fault result=ok command=trip town 5"])
  })
}
