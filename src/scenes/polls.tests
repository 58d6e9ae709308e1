// What STATUS, SHOW, SLUGS and FORECAST say of the plant.
import server/scenarios
import ./helpers { at_minute_600, command, number, reading, send, with_server }

// After this, each kind of reading has its own value, so a poll that mixes two up is noticed.
fn run_leaky_night() {
  command(["WEATHER STEADY -40 25", "PUMP shore 100", "BOILER 12.5"])
  command(["LEAK shore dock 7", "CABLE shore dock ON", "ADVANCE 120"])
}

// The loop's `water`, on which STATUS and SHOW have to agree.
fn water_of(name: Str) -> Text {
  shown = reading("SHOW {name}", "loop", "water")
  expect reading("STATUS", "loop name={name}", "water") == shown
  shown
}

test "the plant starts at midnight, at 8 °C, with its pumps at 120 and its cables off"
    with scenarios {
  with_server(() => {
    status = send("STATUS")
    expect status.lines()[1] == "clock minute=0 day=1 time=00:00 state=paused"
    expect status.lines()[3]
      == "boiler set_c=8.00 tank_c=8.00 output_kw=0.000 fuel_l=0.000 refilled_l=0.000"
    expect status.count("pump=running restart_in_min=none pump_lpm=120 ") == 3
    for (name, stretch_count) in [("town", 4), ("ridge", 5), ("shore", 4)] {
      expect send("SHOW {name}").count("cable=off leak_lpm=0 repair_min=none coldest_c=8.00 ")
        == stretch_count
    }
  })
}

// The liters are worked out by hand: the leak takes 7 a minute, and each of the village's 122
// homes, of which 27 are on the shore, takes 0.03. The other figures are as recorded.
test "each poll prints every reading under its own name" with scenarios {
  shore_line = "loop name=shore pump=running restart_in_min=none pump_lpm=100 water=moving return_c=10.08 ice_in_min=223 ice_at=boardwalk cables_kwh=1.027"
  with_server(() => {
    run_leaky_night()
    expect send("STATUS") == """
      OK 6
      clock minute=120 day=1 time=02:00 state=paused
      weather time=02:00 air_c=-40.00 wind_kph=25
      boiler set_c=12.50 tank_c=12.50 output_kw=87.760 fuel_l=28.984 refilled_l=1279.200
      loop name=town pump=running restart_in_min=none pump_lpm=120 water=moving return_c=11.32 ice_in_min=568 ice_at=clinic cables_kwh=0.000
      loop name=ridge pump=running restart_in_min=none pump_lpm=120 water=moving return_c=5.98 ice_in_min=360 ice_at=creek cables_kwh=0.000
      {shore_line}\n
      """
    expect send("SHOW shore") == """
      OK 6
      {shore_line}
      meters entered_l=12000.000 drawn_l=97.200 leaked_l=840.000 returned_l=11062.800 frozen_min=0
      stretch name=feed laid=raised length_m=200 cable=off leak_lpm=0 repair_min=none coldest_c=12.09 ice_pct=0 ice_in_min=304 cable_off_in_min=none
      stretch name=boardwalk laid=raised length_m=450 cable=off leak_lpm=0 repair_min=none coldest_c=10.97 ice_pct=0 ice_in_min=223 cable_off_in_min=none
      stretch name=dock laid=bridge length_m=60 cable=on leak_lpm=7 repair_min=180 coldest_c=10.80 ice_pct=0 ice_in_min=none cable_off_in_min=none
      stretch name=return laid=raised length_m=350 cable=off leak_lpm=0 repair_min=none coldest_c=10.07 ice_pct=0 ice_in_min=259 cable_off_in_min=none\n
      """
    expect send("SLUGS shore dock") == """
      OK 3
      slug volume_l=99.250 temperature_c=10.92 ice_pct=0
      slug volume_l=99.250 temperature_c=10.86 ice_pct=0
      slug volume_l=66.520 temperature_c=10.80 ice_pct=0\n
      """
  })
}

test "polls show the water, the meters and the fuel" with scenarios {
  with_server(() => {
    command(["WEATHER STEADY -40 0", "PUMP shore 100", "BOILER 12.5", "ADVANCE 120"])
    expect reading("STATUS", "boiler", "tank_c") == "12.50"
    expect 15.0 < number("STATUS", "boiler", "fuel_l") < 35.0
    expect 10.0 < number("STATUS", "loop name=shore", "return_c") < 11.0
    expect reading("SHOW shore", "meters", "entered_l") == "12000.000"
    expect reading("SHOW shore", "meters", "drawn_l") == "97.200"
    expect reading("SHOW shore", "meters", "returned_l") == "11902.800"
    expect reading("SLUGS shore feed", "slug", "volume_l") == "100.000"
    expect reading("SLUGS shore feed", "slug", "temperature_c") == "12.45"
  })
}

test "STATUS tells the boiler's setting from the tank's temperature" with scenarios {
  with_server(() => {
    command(["BOILER 20"])
    expect send("STATUS").contains("boiler set_c=20.00 tank_c=8.00 ")
    command(["ADVANCE 1", "BOILER OFF"])
    expect send("STATUS").contains("boiler set_c=off tank_c=8.26 output_kw=149.999 ")
    command(["ADVANCE 1"])

    // 9 MJ, at 30.8 a liter
    expect send("STATUS").contains(" output_kw=0.000 fuel_l=0.292 ")
  })
}

test "the loops get the tank's water as it is, however hot" with scenarios {
  with_server(() => {
    command(["WEATHER STEADY 30 0", "BOILER 30", "ADVANCE 1440"])
    expect reading("SLUGS shore feed", "slug", "temperature_c") == "30.00"
  })
}

test "the forecast comes true, and the weather can be set" with scenarios {
  with_server(() => {
    _ = send("ADVANCE 30")
    forecast = send("FORECAST")
    expect forecast.lines().size == 25
    _ = send("ADVANCE 270")
    expect send("STATUS").lines()[2] == forecast.lines()[5]

    expect send("WEATHER STEADY -40.5 25") == "OK 0\n"
    expect send("STATUS").contains("weather time=05:00 air_c=-40.50 wind_kph=25\n")
    expect send("WEATHER SEED 1") == "OK 0\n"
    expect send("STATUS").lines()[2] == forecast.lines()[5]
  })
}

test "polls say where and when each loop would freeze" with scenarios {
  with_server(() => {
    command(["WEATHER STEADY -40 40", "ADVANCE 600"])
    expect reading("STATUS", "loop name=ridge", "ice_at") == "creek"
    creek = number("SHOW ridge", "stretch name=creek", "ice_in_min")
    expect number("STATUS", "loop name=ridge", "ice_in_min") == creek

    command(["CABLE ridge creek ON"])
    expect reading("SHOW ridge", "stretch name=creek", "ice_in_min") == "none"
    expect reading("STATUS", "loop name=ridge", "ice_at") == "airstrip"
    expect number("STATUS", "loop name=ridge", "ice_in_min") > creek

    command(["WEATHER STEADY 15 0"])
    expect send("STATUS").count("ice_in_min=none ice_at=none") == 3
  })
}

test "polls show ice, and how long a loop has had it" with scenarios {
  with_server(() => {
    run_leaky_night()
    command(["TRIP shore 3000", "ADVANCE 2500"])
    shown = send("SHOW shore")
    expect shown.contains(
      "pump=tripped restart_in_min=500 pump_lpm=100 water=frozen return_c=none ice_in_min=0 "
    )
    expect shown.contains(" frozen_min={2_500 - 223}\n")
    expect shown.contains(" coldest_c=0.00 ice_pct=96 ice_in_min=0 cable_off_in_min=none\n")
    expect shown.contains(" coldest_c=-24.94 ice_pct=100 ice_in_min=0 cable_off_in_min=none\n")
    expect send("SLUGS shore feed").count(" temperature_c=0.00 ice_pct=96\n") == 9
  })
}

test "a frozen loop delivers nothing until its cables have thawed it" with scenarios {
  with_server(() => {
    command(["WEATHER STEADY -40 20", "PUMP shore 10", "ADVANCE 300"])
    expect reading("STATUS", "loop name=shore", "water") == "frozen"
    entered = number("SHOW shore", "meters", "entered_l")

    command(["PUMP shore 400", "BOILER 30", "CABLE shore feed ON", "ADVANCE 60"])
    expect reading("SHOW shore", "stretch name=feed", "cable") == "on"
    expect reading("SHOW shore", "stretch name=dock", "cable") == "off"
    expect reading("STATUS", "loop name=shore", "water") == "frozen"
    expect number("SHOW shore", "meters", "entered_l") == entered

    command(["CABLE shore ON", "ADVANCE 1440"])
    expect reading("STATUS", "loop name=shore", "water") == "moving"
    expect number("SHOW shore", "meters", "entered_l") > entered
    expect number("STATUS", "loop name=shore", "cables_kwh") > 100.0
    expect number("STATUS", "loop name=town", "cables_kwh") == 0.0
  })
}

test "a loop is partly still while a leak leaves some stretch no water" with scenarios {
  at_minute_600(() => {
    command(["LEAK shore feed 120"])
    expect water_of("shore") == "partly_still"
    command(["PUMP shore 124"])
    expect water_of("shore") == "moving"
    command(["PUMP shore 123"])
    expect water_of("shore") == "partly_still"

    command(["LEAK ridge return 400"])  // Nothing returns, but water enters every stretch.
    expect water_of("ridge") == "moving"
  })
}

test "a loop is partly still from the minute in which its homes draw all of the flow"
    with scenarios {
  at_minute_600(() => {
    command(["BOILER 30", "CABLE town ON", "PUMP town 10", "ADVANCE 419"])
    expect water_of("town") == "moving"
    command(["ADVANCE 1"])
    expect water_of("town") == "partly_still"
  })
}

test "a leaking loop that's stopped, tripped or frozen isn't shown as partly still" with scenarios {
  (line, water) =
    each(("STOP shore 5", "still"), ("TRIP shore 5", "still"), ("ADVANCE 208", "frozen"))
  at_minute_600(() => {
    command(["LEAK shore feed 120", line])
    expect water_of("shore") == water
  })
}
