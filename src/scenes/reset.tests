// RESET, which starts an exercise again.
import server/scenarios { wait }
import ./helpers { command, reading, send, with_server }

test "a reset starts the exercise again" with scenarios {
  with_server(() => {
    fresh = send("STATUS") + send("SHOW town")
    command(["LEAK town feed 5", "BOILER OFF", "WEATHER SEED 9", "ADVANCE 900", "RESET 1"])
    expect send("STATUS") + send("SHOW town") == fresh
  })
}

test "a reset leaves the clock paused or running, and takes its seed" with scenarios {
  (line, state) = each(("PAUSE", "paused"), ("RESUME", "running"))
  with_server(() => {
    first_year = send("FORECAST")
    command(["WEATHER SEED 7"])
    seventh_year = send("FORECAST")
    expect seventh_year != first_year

    command(["WEATHER SEED 1", line, "RESET 7"])
    expect reading("STATUS", "clock", "state") == state
    expect send("FORECAST") == seventh_year
    wait(10s)
    expect (reading("STATUS", "clock", "minute") == "0") == (state == "paused")
  })
}
