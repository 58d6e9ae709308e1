// The village: its loops of pipe, and how much water its homes use.
import ./calendar { Minute }
import ./pipe { Laying, Pipe }

// A loop's pipes are in the order that water flows through them, from the plant and back to it.
pub data Layout { name: Text, pipes: List<Pipe> }

fn pipe_of(
  name: Str,
  laying: Laying,
  meters: Int,
  bore_mm: Int,
  loss_mw: Int,
  homes: Size,
) -> Pipe {
  Pipe { name, laying, meters, bore_mm, loss_mw, homes }
}

// The long loop crosses a creek, and the old one on the shore has thin pipe and worn insulation.
pub const layouts: List<Layout> = [
  Layout {
    name: "town",
    pipes: [
      pipe_of("feed", :buried, 250, 100, 220, 0),
      pipe_of("school", :buried, 400, 100, 220, 30),
      pipe_of("clinic", :raised, 300, 100, 220, 20),
      pipe_of("return", :buried, 350, 100, 220, 5),
    ],
  },
  Layout {
    name: "ridge",
    pipes: [
      pipe_of("feed", :buried, 400, 100, 220, 0),
      pipe_of("creek", :bridge, 80, 100, 320, 0),
      pipe_of("houses", :raised, 700, 100, 220, 35),
      pipe_of("airstrip", :raised, 450, 100, 220, 5),
      pipe_of("return", :buried, 600, 100, 220, 0),
    ],
  },
  Layout {
    name: "shore",
    pipes: [
      pipe_of("feed", :raised, 200, 75, 240, 5),
      pipe_of("boardwalk", :raised, 450, 75, 300, 20),
      pipe_of("dock", :bridge, 60, 75, 280, 2),
      pipe_of("return", :raised, 350, 75, 240, 0),
    ],
  },
]

table home_ml_per_minute(hour: Int) -> Size {
  0..=5   => 30
  6..=8   => 300
  17..=20 => 300
  else    => 140
}

// The spec of `demand_ml`. Homes draw most from 06:00 to 09:00 and from 17:00 to 21:00, and least
// before 06:00.
pub spec fn specified_demand_ml(pipe: Pipe, now: Minute) -> Int {
  minute = now % 1_440
  is_peak = 6 * 60 <= minute < 9 * 60 or 17 * 60 <= minute < 21 * 60
  pipe.homes * if is_peak { 300 } else if minute < 6 * 60 { 30 } else { 140 }
}

// What the homes on a pipe want in this minute.
pub fn demand_ml(pipe: Pipe, now: Minute) -> Size {
  claim result == specified_demand_ml(pipe, now)

  pipe.homes * home_ml_per_minute(calendar.hour_of_day(now))
}
