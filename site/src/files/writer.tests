import ../rules/dive { Millimetres, Note, Reading, Salinity, Temperature }
import ./reader

test "a record that's written reads back the same" (
  samples: [(u16, Millimetres, Temperature, Salinity)],
) {
  var readings = List<Reading>(), time = 86_000_000
  for (wait, depth, temperature, salinity) in samples {
    // The reader leaves out impossible leaps, so each move gets time enough at 10 m a second.
    time += Int(wait) + 1 + (depth - (readings.last()?.depth else depth)).abs() / 10
    readings.push(Reading { time, depth, water: Water { temperature, salinity } })
  }

  written = Dive.of(readings, [Note { time: 86_000_000, text: "クラゲ, \"big\"" }]) else return
  loaded = reader.read(record(written))
  expect loaded.record == written and loaded.skips == []
}

test "a blank metre stays blank in the file" {
  water = Water { temperature: -15_000, salinity: 345_000 }
  expect profile([none, water], [none, Water { ..water, temperature: -53_019 }], [none, -8409])
    == "depth_m,temperature_c,salinity,potential_temperature_c,sigma_theta\r\n0,,,,\r\n"
      + "1,-1.5000,34.5000,-5.3019,-0.8409\r\n"
}

test "a note can't run as a formula" {
  loaded = reader.read("0,0,9,34,=1+1\n5,5,9,34")
  expect record(loaded.record).contains("'=1+1")
}

test "a note that was marked for a spreadsheet reads back as it was" {
  written =
    reader.read("0,0,9,34,{each("=1+1", "-2 °C at the vent", "@pilot look left")}\n5,5,9,34").record
  expect reader.read(record(written)).record.notes == written.notes
}
