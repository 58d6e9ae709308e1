// README.md's first exercise, and its figures for one that can't be won.
import server/scenarios
import ./helpers { at_minute_600, command, reading, send, waits_until, with_server }

test "the first exercise mends the leak without freezing the loop" with scenarios {
  with_server(() => {
    expect send("RESET 1") == "OK 0\n"
    expect send("ADVANCE 600") == "OK 1\nclock minute=600\n"
    expect send("STATUS") == """
      OK 6
      clock minute=600 day=1 time=10:00 state=paused
      weather time=10:00 air_c=-31.60 wind_kph=5
      boiler set_c=8.00 tank_c=8.00 output_kw=40.654 fuel_l=44.043 refilled_l=8930.400
      loop name=town pump=running restart_in_min=none pump_lpm=120 water=moving return_c=7.19 ice_in_min=538 ice_at=clinic cables_kwh=0.000
      loop name=ridge pump=running restart_in_min=none pump_lpm=120 water=moving return_c=6.15 ice_in_min=367 ice_at=creek cables_kwh=0.000
      loop name=shore pump=running restart_in_min=none pump_lpm=120 water=moving return_c=6.61 ice_in_min=208 ice_at=boardwalk cables_kwh=0.000\n
      """
    expect send("WEATHER STEADY -45 40") == "OK 0\n"
    expect send("LEAK shore dock 30") == "OK 0\n"
    expect send("STOP shore 180") == "ERR would_freeze loop=shore ice_in_min=114 ice_at=dock\n"
    expect send("CABLE shore ON 180") == "OK 0\n"
    expect send("STOP shore 180") == "OK 0\n"
    expect send("WAIT 1000")
      == waits_until(780, ["5 780 mended loop=shore at=dock", "6 780 restarted loop=shore"])
    expect send("WAIT 1440") == waits_until(2220, [])
    expect send("SHOW shore") == """
      OK 6
      loop name=shore pump=running restart_in_min=none pump_lpm=120 water=moving return_c=5.83 ice_in_min=105 ice_at=dock cables_kwh=63.140
      meters entered_l=244800.000 drawn_l=8164.800 leaked_l=0.000 returned_l=236635.200 frozen_min=0
      stretch name=feed laid=raised length_m=200 cable=off leak_lpm=0 repair_min=none coldest_c=7.60 ice_pct=0 ice_in_min=168 cable_off_in_min=none
      stretch name=boardwalk laid=raised length_m=450 cable=off leak_lpm=0 repair_min=none coldest_c=6.60 ice_pct=0 ice_in_min=118 cable_off_in_min=none
      stretch name=dock laid=bridge length_m=60 cable=off leak_lpm=0 repair_min=none coldest_c=6.42 ice_pct=0 ice_in_min=105 cable_off_in_min=none
      stretch name=return laid=raised length_m=350 cable=off leak_lpm=0 repair_min=none coldest_c=5.80 ice_pct=0 ice_in_min=130 cable_off_in_min=none\n
      """
  })
}

test "the cables can't hold standing water in the worst weather" with scenarios {
  at_minute_600(() => {
    command(["CABLE shore ON"])
    for (air, minutes, place) in [
      ("-50 40", "none", "none"),
      ("-55 40", "798", "dock"),
      ("-45 100", "309", "dock"),
    ] {
      command(["WEATHER STEADY {air}"])
      expect reading("STATUS", "loop name=shore", "ice_in_min") == minutes
      expect reading("STATUS", "loop name=shore", "ice_at") == place
    }
  })
}

test "a trip that outlasts the cables freezes the loop, even with the boiler at its hottest"
    with scenarios {
  at_minute_600(() => {
    command(["CABLE shore ON", "WEATHER STEADY -45 100", "TRIP shore 309", "BOILER 30"])
    expect send("WAIT 1000")
      == waits_until(909, ["5 909 restarted loop=shore", "6 909 frozen loop=shore at=dock"])
  })
}
