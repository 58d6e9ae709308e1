// The sessions that README.md shows.
import server/scenarios
import ./helpers { at_minute_600, command, reading, send, waits_until, with_server }

test "README.md's session has a stop refused, and then a cable that it relies on" with scenarios {
  refusal = "ERR would_freeze loop=shore ice_in_min=208 ice_at=boardwalk\n"
  with_server(() => {
    command(["ADVANCE 600"])
    expect send("STOP shore 240") == refusal
    expect send("CABLE shore ON") == "OK 0\n"
    expect send("STOP shore 240") == "OK 0\n"
    expect send("CABLE shore OFF") == refusal
    command(["START shore", "CABLE shore OFF"])
    expect send("SHOW shore").count(" cable=off ") == 4
  })
}

test "the first exercise mends the leak without freezing the loop" with scenarios {
  at_minute_600(() => {
    expect send("WEATHER STEADY -45 40") == "OK 0\n"
    expect send("LEAK shore dock 30") == "OK 0\n"
    expect send("STOP shore 180") == "ERR would_freeze loop=shore ice_in_min=114 ice_at=dock\n"
    expect send("CABLE shore ON 180") == "OK 0\n"
    expect send("STOP shore 180") == "OK 0\n"
    expect send("WAIT 1000")
      == waits_until(780, ["5 780 mended loop=shore at=dock", "6 780 restarted loop=shore"])
    expect send("WAIT 1440") == waits_until(2220, [])
    expect reading("SHOW shore", "loop", "water") == "moving"
    expect reading("SHOW shore", "loop", "cables_kwh") == "63.140"
    expect reading("SHOW shore", "meters", "leaked_l") == "0.000"
    expect reading("SHOW shore", "meters", "frozen_min") == "0"
  })
}

test "the cables can't hold standing water in the worst weather" with scenarios {
  at_minute_600(() => {
    command(["CABLE shore ON"])
    for (air, minutes, place) in [
      ("-50 40", "none", "none"),
      ("-55 40", "798", "dock"),
      ("-45 100", "309", "dock"),
    ] {
      command(["WEATHER STEADY {air}"])
      expect reading("STATUS", "loop name=shore", "ice_in_min") == minutes
      expect reading("STATUS", "loop name=shore", "ice_at") == place
    }
  })
}
