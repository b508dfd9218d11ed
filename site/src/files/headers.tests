import ../rules/dive { Water }
import ./reader { Problem }

const warm = Water { temperature: 180_000, salinity: 345_000 }

fn deepest(text: Str) -> Int { reader.read(text).record.greatest_depth() / 1000 }

fn refusal(text: Str) -> Text {
  _ = reader.read(text) catch problem { return problem.sentence() }
  "It opens."
}

test "a header may start with #" {
  loaded = reader.read("# time,depth,salinity,temperature\n0,0,34.5,18\n5,5,34.5,18")
  expect loaded.record.readings.all(it => it.water == warm) and loaded.skips == []
  expect reader.read("# time,depth (ft),sal,temp\n0,0,34.5,18\n5,5,34.5,18") fails Problem.header(
    :foreign_unit("depth (ft)")
  )

  expect deepest("# time,pressure,temp,sal\n0,6000,2,34.5\n30,6020,2,34.5") == 5893
}

test "any other line that starts with # is a comment" {
  comment = each(
    "# Dive 1234, Sagami Bay",
    "# Salinity, temperature and depth, against time",
    "# time, pressure, temperature and salinity, logged every 30 seconds",
    "# This has the time pressure salinity and temperature",
    "# time,pressure,sal,temp\ntime,depth,temp,sal",
    "time,depth,temp,sal\n# time,pressure,sal,temp",
    "# Sensors: salinity, temperature, pressure, time\n# time,depth,temp,sal",
    "time,depth,temp,sal\n# Yokosuka cruise leg F",
  )

  loaded = reader.read("{comment}\n0,6000,18,34.5\n30,6020,18,34.5")
  expect loaded.record.greatest_depth() == 6_020_000 and loaded.skips == []
  expect loaded.record.readings.all(it => it.water == warm)
}

fn with_units(units: Str) -> Text { "time,depth,temp,sal\n{units}\n0,0,18,34.5\n5,15,17,34.5" }

test "a row of units counts as part of the header" {
  expect reader.read(with_units("s,ft,degC,psu")) fails Problem.header(:foreign_unit("depth (ft)"))
  in_metres = reader.read(with_units("s,m,degC,psu"))
  expect in_metres.skips == [] and in_metres.record.greatest_depth() == 15_000
  in_decibars = reader.read(with_units("s,dbar,degC,psu"))
  expect in_decibars.is_from_pressure and in_decibars.record.greatest_depth() == 14_885
}

test "a bad row under the header isn't taken for units" {
  row = each(
    "soon,2,9,34",
    "NA,NA,NA,NA",
    "Launched in 2 m of swell",
    "0,5 m,18 C,34.5",
    "1:30 min,,,",
  )
  expect reader.read(with_units(row)).skips.map(skip => skip.line) == [2]
}

fn two_logs(first: Str, second: Str) -> Text {
  "{first}\n0,0,18,34.5\n5,15,17,34.5\n{second}\n10,15,34.5,17\n15,0,34.5,18"
}

test "a later header that differs refuses the dive, and one that repeats the first is left out" {
  expect refusal(two_logs("time,depth,temp,sal", "time,depth,sal,temp"))
    .starts_with("Line 4 is a header")
  loaded = reader.read(two_logs("time,depth,temp,sal", "time,depth,temp,sal"))
  expect loaded.record.readings.size == 4 and loaded.skips.map(skip => skip.line) == [4]
}
