import ./units { degree }

expect parse("  Advance\t90 ") == :command(:advance(90))
expect parse("") fails :unknown_verb
expect parse([0xff, 0xfe]) fails :unknown_verb

test "a number has to be in its range" {
  expect parse("ADVANCE 10080") == :command(:advance(10_080))
  minutes = each("0", "-1", "10081", "1.5", "soon", "99999999999999999999", "", "1 2")
  expect parse("ADVANCE {minutes}") fails :bad_arguments(:advance)
  expect parse("WAIT {minutes}") fails :bad_arguments(:wait)
}

test "steady weather has to be in range" {
  expect parse("WEATHER STEADY -60 100") is :command(:fault(:steady_weather(_)))
  air = each("-60.1 0", "30.1 0", "0 101", "0 -1", "cold 0", "0")
  expect parse("WEATHER STEADY {air}") fails :bad_arguments(:weather)
}

test "a pump can't be set to nothing, nor a boiler to ice" {
  expect parse("PUMP Town 10") == :command(:pump("town", 10))
  expect parse("PUMP town {each(0, 9, 401)}") fails :bad_arguments(:pump)
  expect parse("BOILER {each("0.9", "30.1", "on")}") fails :bad_arguments(:boiler)
}

expect parse("STOP town") fails :bad_arguments(:stop)  // A stop has to state its restart.

test "each command's words reach the right fields" {
  (line, expected) = each<(Str, Command)>(
    ("PUMP ridge 400", :pump("ridge", 400)),
    ("STOP ridge 1", :stop("ridge", 1)),
    ("START ridge", :start("ridge")),
    ("BOILER 1", :boiler(1 * degree)),
    ("BOILER 30", :boiler(30 * degree)),
    ("BOILER OFF", :boiler(none)),
    ("CABLE ridge ON", :cables("ridge", none, :on)),
    ("CABLE ridge OFF", :cables("ridge", none, :off)),
    ("CABLE ridge creek ON", :cables("ridge", "creek", :on)),
    ("CABLE ridge creek OFF", :cables("ridge", "creek", :off)),
    ("CABLE ridge ON 1", :cables("ridge", none, :timed(1))),
    ("CABLE ridge creek ON 10080", :cables("ridge", "creek", :timed(10_080))),
    ("LEAK ridge creek 1", :fault(:leak("ridge", "creek", 1))),
    ("LEAK ridge creek 400", :fault(:leak("ridge", "creek", 400))),
    ("TRIP ridge 10080", :fault(:trip("ridge", 10_080))),
    ("WEATHER STEADY 30 0", :fault(:steady_weather(Air { temperature: 30 * degree, wind_kph: 0 }))),
    ("WEATHER SEED -3", :fault(:made_up_weather(-3))),
    ("PAUSE", :pause),
    ("RESUME", :resume),
    ("RESET 4", :reset(4)),
  )
  expect parse(line) == :command(expected)
}

test "a cable needs ON or OFF, and a leak, a stop and a trip have to be in range" {
  expect parse("CABLE ridge {each("creek", "creek maybe", "creek ON now")}") fails :bad_arguments(
    :cable
  )
  expect parse("LEAK ridge creek {each(0, 401)}") fails :bad_arguments(:leak)
  minutes = each(0, 10_081)
  expect parse("STOP ridge {minutes}") fails :bad_arguments(:stop)
  expect parse("TRIP ridge {minutes}") fails :bad_arguments(:trip)
}

test "a cable's minutes have to be in range, and to follow ON" {
  place = each("ridge", "ridge creek")
  rest = each("ON 0", "ON -1", "ON 10081", "ON 1.5", "ON soon", "ON 5 5", "OFF 5", "5")
  expect parse("CABLE {place} {rest}") fails :bad_arguments(:cable)
}

expect parse("CABLE ridge ON OFF") == :command(:cables("ridge", "on", :off))

test "LOG takes a number from 0 up, or none" {
  expect parse(each("LOG", "LOG 0")) == :poll(:log(0))
  expect parse("LOG 1005") == :poll(:log(1_005))
  expect parse("LOG {each("-1", "all", "1.5", "1 2")}") fails :bad_arguments(:log)
}

expect plain_words(" Trip\tSHORE   05\r") == "trip shore 05"

test "AT takes a minute and a fault, and no other command" {
  expect parse("At 700  TRIP Town 05") == :command(:at(700, :trip("town", 5), "trip town 05"))
  rest =
    each("", "700", "soon TRIP town 5", "7.5 TRIP town 5", "700 TRIP", "700 AT 800 TRIP town 5")
  expect parse("AT {rest}") fails :bad_arguments(:at)
}

expect parse("CANCEL {each("", "first", "1 2")}") fails :bad_arguments(:cancel)
expect parse("SCHEDULE 1") fails :bad_arguments(:schedule)
