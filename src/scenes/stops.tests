// Pumps that are stopped or tripped, and the leaks that a stop mends.
import server/scenarios
import ./helpers {
  at_minute_600, command, reading, send, send_as, send_at_once, waits_until, with_server,
}

test "a stop that's too long is refused with the estimate, and a shorter one runs" with scenarios {
  with_server(() => {
    command(["WEATHER STEADY -40 40", "ADVANCE 600"])
    left = reading("STATUS", "loop name=ridge", "ice_in_min")
    refusal = "ERR would_freeze loop=ridge ice_in_min={left} ice_at=creek\n"
    expect send("STOP ridge {left}") == refusal

    command(["STOP ridge 60", "ADVANCE 20"])
    expect send("SHOW ridge").contains("pump=stopped restart_in_min=40 pump_lpm=120 water=still")
    command([each("START ridge", "ADVANCE 40")])
    expect send("SHOW ridge").contains("pump=running restart_in_min=none")
  })
}

test "a stop that's refused is accepted with a cable, which then has to stay on" with scenarios {
  refusal = "ERR would_freeze loop=shore ice_in_min=208 ice_at=boardwalk\n"
  with_server(() => {
    command(["ADVANCE 600"])
    expect send("STOP shore 240") == refusal
    expect send("CABLE shore ON") == "OK 0\n"
    expect send("STOP shore 240") == "OK 0\n"
    expect send("CABLE shore OFF") == refusal
    command(["START shore", "CABLE shore OFF"])
    expect send("SHOW shore").count(" cable=off ") == 4
  })
}

test "a frozen loop loses nothing to a leak, and can be started but not stopped" with scenarios {
  at_minute_600(() => {
    command(["TRIP shore 208", "ADVANCE 208", "LEAK shore feed 50", "ADVANCE 100"])
    expect reading("SHOW shore", "loop", "pump") == "running"
    expect reading("SHOW shore", "loop", "water") == "frozen"
    expect send("SHOW shore").lines()[2]
      == "meters entered_l=72000.000 drawn_l=1976.400 leaked_l=0.000 returned_l=70023.600 frozen_min=100"
    expect send("STOP shore 1") == "ERR would_freeze loop=shore ice_in_min=0 ice_at=feed\n"
    expect send("START shore") == "OK 0\n"
  })
}

test "of a stop and a command that would undermine it, only the first is accepted" with scenarios {
  lines = ["STOP ridge 1440", "CABLE ridge OFF", "WEATHER STEADY -60 100"]
  with_server(() => {
    command(["WEATHER STEADY -30 0", "CABLE ridge ON"])
    replies = send_at_once(lines)
    accepted = replies.map(reply => reply.starts_with("OK "))
    expect accepted == [true, false, false] or accepted == [false, true, true]
  })
}

// The race above is too long to be sure of reaching every order.
test "a stop and the commands that would undermine it exclude each other in any order"
    with scenarios {
  lines = ["STOP ridge 1440", "CABLE ridge OFF", "WEATHER STEADY -60 100"]
  order = each([0, 1, 2], [0, 2, 1], [1, 0, 2], [1, 2, 0], [2, 0, 1], [2, 1, 0])
  with_server(() => {
    command(["WEATHER STEADY -30 0", "CABLE ridge ON"])
    for i in order {
      expect send_as("client-{i}", lines[i]).starts_with("OK ") == ((i == 0) == (order[0] == 0))
    }
  })
}

test "after a trip, ice forms just when and where the poll said" with scenarios {
  name = each("town", "ridge", "shore")
  with_server(() => {
    command(["ADVANCE 2000"])
    left = reading("STATUS", "loop name={name}", "ice_in_min").to_int() else panic("it's winter")
    place = reading("STATUS", "loop name={name}", "ice_at")
    expect reading("SHOW {name}", "stretch name={place}", "ice_in_min") == "{left}"

    command(["TRIP {name} {left}", "ADVANCE {left - 1}"])
    expect send("SHOW {name}").contains("water=still return_c=none ice_in_min=1 ice_at={place}")
    command(["ADVANCE 1"])
    expect reading("STATUS", "loop name={name}", "pump") == "running"
    expect reading("STATUS", "loop name={name}", "water") == "frozen"
    expect reading("SHOW {name}", "stretch name={place}", "ice_pct") == "1"
  })
}

test "a trip can't be cut short, and can't lengthen a stop" with scenarios {
  with_server(() => {
    command(["TRIP town 30", "STOP ridge 30"])
    expect send(each("START town", "STOP town 1")) == "ERR pump_tripped\n"
    expect send("TRIP ridge 1000") == "ERR pump_stopped\n"
    command(["ADVANCE 30", "START town", "TRIP ridge 1000"])
  })
}

test "another trip replaces the first one's time" with scenarios {
  minutes = each(5, 50)
  with_server(() => {
    command(["TRIP town 30", "ADVANCE 10", "TRIP town {minutes}", "ADVANCE {minutes - 1}"])
    expect send("SHOW town").contains("pump=tripped restart_in_min=1 ")
    command(["ADVANCE 1"])
    expect reading("SHOW town", "loop", "pump") == "running"
  })
}

test "a leak runs until the pump has been stopped for three hours in all" with scenarios {
  with_server(() => {
    command(["WEATHER STEADY -20 0", "LEAK town school 15", "ADVANCE 200"])
    expect reading("SHOW town", "meters", "leaked_l") == "3000.000"

    command(["STOP town 179", "ADVANCE 189"])
    expect send("SHOW town").contains("leak_lpm=15 repair_min=1 ")
    command(["STOP town 1", "ADVANCE 100"])
    expect reading("SHOW town", "stretch name=school", "leak_lpm") == "0"
    expect reading("SHOW town", "meters", "leaked_l") == "3150.000"
  })
}

test "the crew mends all of a loop's leaks during a stop, and none during a trip" with scenarios {
  with_server(() => {
    command(["WEATHER STEADY 5 0", "LEAK town feed 1", "LEAK town clinic 2", "LEAK ridge feed 3"])
    command(["TRIP town 200", "ADVANCE 200"])
    expect send("SHOW town").count(" repair_min=180 ") == 2

    command(["STOP town 180", "ADVANCE 100", "LEAK town clinic 4"])
    expect send("SHOW town").contains("leak_lpm=1 repair_min=80 ")
    expect send("SHOW town").contains("leak_lpm=4 repair_min=180 ")
    command(["ADVANCE 80"])
    expect reading("SHOW town", "stretch name=feed", "repair_min") == "none"
    expect reading("SHOW town", "stretch name=clinic", "repair_min") == "100"
    expect reading("SHOW town", "meters", "leaked_l") == "0.000"
    expect reading("SHOW ridge", "stretch name=feed", "repair_min") == "180"
  })
}

test "each of a loop's leaks is mended once it has had its own three hours" with scenarios {
  at_minute_600(() => {
    command(["LEAK shore dock 5", "STOP shore 100", "ADVANCE 100"])
    command(["LEAK shore feed 5", "CABLE shore ON", "STOP shore 180"])
    expect send("WAIT 1000") == waits_until(780, ["7 780 mended loop=shore at=dock"])
    expect send("WAIT 1000")
      == waits_until(880, ["8 880 mended loop=shore at=feed", "9 880 restarted loop=shore"])
  })
}
