test "homes draw most from 06:00 to 09:00 and from 17:00 to 21:00, every day" {
  (from_hour, to_hour, ml_per_home) =
    each((0, 6, 30), (6, 9, 300), (9, 17, 140), (17, 21, 300), (21, 24, 140))
  midnight = each(0, 1, 400) * 1_440
  pipe = pipe_of("street", :raised, 100, 100, 220, 7)
  for minute in from_hour * 60..to_hour * 60 {
    expect demand_ml(pipe, midnight + minute) == 7 * ml_per_home
  }
}

test "the loops and their stretches are those that README.md lists" {
  expect layouts.map(layout => "{layout.name}: {layout.pipes.map(pipe => pipe.name).join(" ")}")
    == [
      "town: feed school clinic return",
      "ridge: feed creek houses airstrip return",
      "shore: feed boardwalk dock return",
    ]
}
