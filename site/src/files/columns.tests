import random
import ../rules/dive { Water }
import ./problems { Problem }
import ./reader

// The last reading's depth in millimetres, and its water.
fn last_of(text: Str) -> (Int, Water) {
  readings = reader.read(text).record.readings
  (readings[readings.size - 1].depth, readings[readings.size - 1].water)
}

const expected = (5000, Water { temperature: 170_000, salinity: 340_000 })

test "a column isn't read in place of another whose name it resembles" {
  expect last_of(
    each(
      "time,bottom depth,depth,air temp,temp,sal\n0,1500,0,25,18,34\n5,1500,5,25,17,34",
      "time,depth,temp_qc,temp,sal_qc,sal\n0,0,1,18,1,34\n5,5,1,17,1,34",
      "時刻,水深,深度,水温,塩分\n0,1500,0,18,34\n5,1500,5,17,34",
    )
  ) == expected
}

test "between spaces, a unit in brackets isn't a column" {
  expect last_of("Time (s) Depth Temp Sal Oxygen\n0 0 18 34 5.1\n5 5 17 34 5.2") == expected
}

test "times that aren't in seconds are refused, and a date's mm isn't millimetres" {
  heading = each("time (msec)", "time (hrs)", "時刻（分）", "elapsed (mm:ss)")
  expect reader.read("{heading},depth,temp,sal") fails Problem.header(:foreign_unit(_))
  expect last_of(
    "time (yyyy/mm/dd hh:mm),depth,temp,sal\n2027/01/08 9:00,0,18,34\n2027/01/08 9:01,5,17,34"
  ) == expected
}

// A column has its heading and its cells in two rows.
const wanted: [(Str, Str, Str, Str)] = [
  ("time", "s", "0", "5"),
  ("depth", "m", "0", "5"),
  ("temp", "deg C", "18", "17"),
  ("salinity", "PSU", "35", "34"),
]

const others: [Str] = [
  "time_zone", "bottom_depth", "depth_qc", "depth (ft)", "air_temp", "temp (air)", "temp_flag",
  "salinity_qc", "oxygen (ml/l)", "pressure", "pres (kPa)", "depth (dbar)",
]

test "each column is found, in any order and among any others" (
  picks: [u8],
  styles: [u8; 4],
  seed: u16,
) {
  var all: List<(Text, Text, Text)> = picks.map(pick => (Text(others[pick % 12]), "1", "2"))
  for i, (name, unit, first, second) in wanted {
    headings: List<Text> = [name, name.upper_ascii(), "{name} ({unit})", "{name} [{unit}]"]
    all.push((headings[styles[i] % 4], first, second))
  }

  var rng = random.new(seed)
  rng.shuffle(edit all)
  separator = each(",", ";", "\t", " ")
  rows = [all.map(it => it.0), all.map(it => it.1), all.map(it => it.2)]
  text = rows.map(cells => cells.join(separator)).join("\n")
  expect last_of(text) == expected and reader.read(text).record.end() == 5000
}

test "a column in another unit is refused" {
  (at, unit) = each(
    (0, "ms"),
    (0, "msec"),
    (0, "milliseconds"),
    (0, "min"),
    (0, "minute"),
    (0, "hrs"),
    (0, "days"),
    (0, "mm:ss"),
    (0, "min:sec"),
    (0, "分"),
    (1, "ft"),
    (1, "feet, salt water"),
    (1, "fathoms"),
    (1, "km"),
    (1, "cm"),
    (1, "mm"),
    (1, "kPa"),
    (2, "°F"),
    (2, "℉"),
    (2, "deg F"),
    (2, "Fahrenheit"),
    (2, "K"),
    (3, "mS/cm"),
    (3, "%"),
  )

  var headings: List<Text> = wanted.map(it => Text(it.0))
  headings[at] += " ({unit})"
  expect reader.read(headings.join(each("\t", " "))) fails Problem.header(:foreign_unit(_))
}

test "a longer name will do, unless another column could be meant" {
  expect last_of("UTC time,local time,CTD depth,water temp,sal\n0,9,0,18,34\n5,14,5,17,34")
    == expected
  expect reader.read("time,depth,air temp,water temp,sal") fails Problem.header(
    :unclear(:temperature)
  )
}

// The last reading's depth, where each of some headings has its own pair of cells.
fn depth_under(headings: Str, first: Str, second: Str) -> (Int, Bool) {
  loaded = reader.read("time,{headings},temp,sal\n0,{first},9,35\n10,{second},9,35")
  (loaded.record.readings[1].depth, loaded.is_from_pressure)
}

test "with no depth in metres, a pressure is read as decibars" {
  heading = each(
    "pressure",
    "PRES",
    "圧力",
    "圧力（dbar）",
    "Pressure [db]",
    "sea pressure (decibars)",
    "depth (dbar)",
    "depth_dbar",
    "深度 (db)",
  )
  expect depth_under(heading, "6000", "6010") == (5_884_198, true)
}

test "a pressure's column is told from others that resemble it" {
  headings = each(
    "pres_qc,pres",
    "pressure (kPa),pressure (dbar)",
    "depth_qc,depth (dbar)",
    "pressure,depth (dbar)",
  )
  expect depth_under(headings, "1,6000", "1,6010") == (5_884_198, true)
  expect reader.read("time,air pressure,sea pressure,temp,sal") fails Problem.header(
    :unclear(:pressure)
  )
  expect reader.read("time,depth (dbar),CTD depth (m),temp,sal") fails Problem.header(
    :unclear(:depth)
  )
}

test "beside a depth in metres, pressure is ignored" {
  headings = each("pressure,depth", "pressure (psi),CTD depth", "depth (dbar),depth (m)")
  expect depth_under(headings, "1,6000", "1,6010") == (6_010_000, false)
}

test "a pressure in another unit is refused, with its heading" {
  heading = "{each("pressure", "pres", "圧力", "depth")} ({each("bar", "mbar", "Pa", "hPa", "kPa", "MPa", "psi", "psia", "atm", "kgf/cm2", "ft")})"
  expect reader.read("time,{heading},temp,sal") fails Problem.header(:foreign_unit(heading))
  expect reader.read("time,pressure (m),temp,sal") fails Problem.header(:foreign_unit(_))
}

// The usual header with one heading changed.
fn header_with(at: Int, heading: Str) -> Text {
  var headings: List<Text> = wanted.map(it => Text(it.0))
  headings[at] = heading
  headings.join(",")
}

const two_rows = "0,0,18,34.5\n5,15,17,34.5"

test "a well-known unit is refused when it's spelled out, or in Japanese" {
  (at, heading) = each(
    (1, "深度（フィート）"),
    (1, "depth (foot)"),
    (1, "depth (centimeters)"),
    (1, "depth (kilometres)"),
    (2, "水温（華氏）"),
    (0, "time (day)"),
    (0, "time (hhmmss)"),
  )

  text = "{header_with(at, heading)}\n{two_rows}"
  expect reader.read(text) fails Problem.header(:foreign_unit(heading))
}

test "what's in brackets needn't be a unit" {
  header = "time (JST),depth (CTD),temp (ITS-90),sal (PSS-78)"
  expect last_of("{header}\n{two_rows}")
    == (15_000, Water { temperature: 170_000, salinity: 345_000 })
}

// Each metric length is spelled with -re or -er, in the singular or the plural, or in Japanese.
fn other_lengths() -> List<Text> {
  english = ["centi", "kilo", "milli"].flat_map(prefix => {
    ["metre", "meter", "metres", "meters"].map(stem => prefix + stem)
  })

  japanese =
    ["センチ", "キロ", "ミリ"].flat_map(prefix => ["", "メートル"].map(stem => prefix + stem))
  english
    + japanese
    + ["ft", "ft.", "foot", "feet", "フィート", "ﾌｨｰﾄ", "ｆｔ", "㎝", "ｃｍ", "㎞", "ｋｍ"]
}

fn other_temperatures() -> List<Text> {
  degrees = ["", "°", "º", "deg", "deg ", "deg-", "deg_", "degree", "degrees", "degrees "]
  degrees.flat_map(prefix => ["F", "Fahrenheit"].map(name => prefix + name))
    + ["℉", "°Ｆ", "華氏", "華氏度", "カ氏", "kelvins", "ケルビン"]
}

const other_times: List<Text> = [
  "d", "day", "days", "decimal day", "Julian day", "day of year", "日", "日数", "hhmmss", "hmmss",
  "hhmm", "hhmmss.ss", "yyyymmddhhmmss", "時分秒", "時間",
]

test "each usual spelling of another unit is refused, wherever it's written" {
  (at, name, spellings) = each(
    (0, "time", other_times),
    (0, "時刻", other_times),
    (1, "depth", other_lengths()),
    (1, "深度", other_lengths()),
    (1, "pressure", other_lengths()),
    (2, "temp", other_temperatures()),
    (2, "水温", other_temperatures()),
  )

  for spelling in spellings {
    for unit in [spelling, spelling.upper_ascii()] {
      in_headings = ["{name} ({unit})", "{name}（{unit}）", "{name} [{unit}]", "{name}_{unit}"]
      in_row = "{header_with(at, name)}\n{",".repeat(at)}{unit}{",".repeat(3 - at)}"
      for header in in_headings.map(it => header_with(at, it)) + [in_row] {
        expect reader.read("{header}\n{two_rows}") fails Problem.header(:foreign_unit(_))
      }
    }
  }
}

test "the day in a date or a time of day isn't a unit, and an unknown unit is the usual one" {
  (at, heading) = each(
    (0, "time of day"),
    (0, "Time_of_Day (s)"),
    (0, "time (yyyy/m/d h:mm)"),
    (0, "time (day/month/year)"),
    (0, "時刻（年/月/日）"),
    (0, "時刻（日本時間）"),
    (0, "time (hh:mm:ss)"),
    (1, "深度（メートル）"),
    (1, "depth (cubits)"),
    (2, "水温（摂氏）"),
  )

  record = reader.read("{header_with(at, heading)}\n{two_rows}").record
  expect record.end() == 5000 and record.greatest_depth() == 15_000
}

test "under a plain heading, a time of digits alone is seconds" {
  record = reader.read("time,depth,temp,sal\n090059,0,18,34.5\n090100,1,18,34.5").record
  expect record.end() - record.start() == 41_000
}

test "only a plain spelling of its unit sets a column apart from its rival" {
  rows = "0,0,1,18,34.5\n5,15,1,17,34.5"
  readings = reader.read("time,depth,temp_qc,temp (degC),sal\n{rows}").record.readings
  expect readings.map(it => Int(it.water.temperature)) == [180_000, 170_000]
  spelled_out = "time,depth,temp_qc,temp (celsius),sal\n{rows}"
  expect reader.read(spelled_out) fails Problem.header(:unclear(:temperature))
}
