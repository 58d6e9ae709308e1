// The answers to polls. Each line is a kind of reading, followed by `key=value` pairs.
import ./calendar
import ./plant { Plant }
import ./protocol { Poll }

pub fn answer(plant: Plant, poll: Poll) -> List<Text> {
  match poll {
    :status => [clock_line(plant)]
  }
}

fn clock_line(plant: Plant) -> Text {
  now = plant.now
  "clock minute={now} day={calendar.day(now)} time={calendar.time_of_day(now)}"
}
