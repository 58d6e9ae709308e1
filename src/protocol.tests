expect parse("  Advance\t90 ") == :command(:advance(90))
expect parse("") fails :unknown_verb
expect parse([0xff, 0xfe]) fails :unknown_verb

test "a number has to be in its range" {
  expect parse("ADVANCE 10080") == :command(:advance(10_080))
  minutes = each("0", "-1", "10081", "1.5", "soon", "99999999999999999999", "", "1 2")
  expect parse("ADVANCE {minutes}") fails :bad_arguments(:advance)
}

test "steady weather has to be in range" {
  expect parse("WEATHER STEADY -60 100") is :command(:steady_weather(_))
  air = each("-60.1 0", "30.1 0", "0 101", "0 -1", "cold 0", "0")
  expect parse("WEATHER STEADY {air}") fails :bad_arguments(:weather)
}

test "a pump can't be set to nothing, nor a boiler to ice" {
  expect parse("PUMP Town 10") == :command(:pump("town", 10))
  expect parse("PUMP town {each(0, 9, 401)}") fails :bad_arguments(:pump)
  expect parse("BOILER {each("0.9", "30.1", "on")}") fails :bad_arguments(:boiler)
}

expect parse("STOP town") fails :bad_arguments(:stop)  // A stop has to state its restart.
