import ./fixtures { sample_pipe }

expect sample_pipe.capacity_ml() == 785_300

// A meter holds 7.853 liters, or 32,873 joules a degree, and loses 15 joules a degree each minute.
expect sample_pipe.exposure(Air { temperature: 0, wind_kph: 0 }, false).loss_ppm == 456

// Its cable gives it 1,200 joules each minute.
expect sample_pipe.exposure(Air { temperature: 0, wind_kph: 0 }, true).cable_warming == 36_504

test "wind chills a bridge most, and the ground shelters a buried pipe" {
  (laying, celsius, loss_ppm) =
    each((Laying.buried, -12, 456), (Laying.raised, -40, 684), (Laying.bridge, -40, 912))
  storm = Air { temperature: -40 * degree, wind_kph: 100 }
  expect Pipe { ..sample_pipe, laying }.exposure(storm, false)
    == Exposure { surroundings: celsius * degree, loss_ppm }
}
