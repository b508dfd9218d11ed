import random
import ../rules/dive { Water }
import ../words
import ./problems { Problem }
import ./reader

const warm = Water { temperature: 180_000, salinity: 345_000 }

fn deepest(text: Str) -> Int { reader.read(text).record.greatest_depth() / 1000 }

fn refusal(text: Str) -> Text {
  _ = reader.read(text) catch problem { return problem.sentence() }
  "It opens."
}

test "a header may start with #" {
  loaded = reader.read("# time,depth,salinity,temperature\n0,0,34.5,18\n5,5,34.5,18")
  expect loaded.record.readings.all(it => it.water == warm) and loaded.skips == []
  expect reader.read("# time,depth (ft),sal,temp\n0,0,34.5,18\n5,5,34.5,18") fails Problem.header(
    :foreign_unit("depth (ft)")
  )

  expect deepest("# time,pressure,temp,sal\n0,6000,2,34.5\n30,6020,2,34.5") == 5893
}

test "a header is found before a tab, a note's row or a column of row numbers" {
  text = each(
    "#\ttime\tdepth\tsal\ttemp\n0\t0\t34.5\t18\n5\t5\t34.5\t18",
    "#\ttime\tdepth\tsal\ttemp\n1\t0\t0\t34.5\t18\n2\t5\t5\t34.5\t18",
    "#,time,depth,sal,temp\n1,0,0,34.5,18\n2,5,5,34.5,18",
    "# time,depth,sal,temp,note\n0,,,,Checked depth, temp\n0,0,34.5,18\n5,5,34.5,18",
  )

  expect reader.read(text).record.readings.map(it => (Int(it.time), it.water))
    == [(0, warm), (5000, warm)]
}

test "any other line that starts with # is a comment" {
  comment = each(
    "# Dive 1234, Sagami Bay",
    "# Salinity, temperature and depth, against time",
    "# time, pressure, temperature and salinity, logged every 30 seconds",
    "# This has the time pressure salinity and temperature",
    "# time,pressure,sal,temp\ntime,depth,temp,sal",
    "time,depth,temp,sal\n# time,pressure,sal,temp",
    "# Sensors: salinity, temperature, pressure, time\n# time,depth,temp,sal",
    "time,depth,temp,sal\n# Yokosuka cruise leg F",
  )

  loaded = reader.read("{comment}\n0,6000,18,34.5\n30,6020,18,34.5")
  expect loaded.record.greatest_depth() == 6_020_000 and loaded.skips == []
  expect loaded.record.readings.all(it => it.water == warm)
}

fn with_units(row: Str) -> Text { "time,depth,temp,sal\n{row}\n0,0,18,34.5\n5,15,17,34.5" }

test "a row of units counts as part of the header" {
  expect reader.read(with_units("s,ft,degC,psu")) fails Problem.header(:foreign_unit("depth (ft)"))
  in_metres = reader.read(with_units("s,m,degC,psu"))
  expect in_metres.skips == [] and in_metres.record.greatest_depth() == 15_000
  in_decibars = reader.read(with_units("s,dbar,degC,psu"))
  expect in_decibars.is_from_pressure and in_decibars.record.greatest_depth() == 14_885
}

test "a row of units may be separated as the header is, or as the readings are" {
  row = each("s ft degC psu", "s,ft,degC,psu")
  text = each(
    "# time depth temp sal\n{row}\n0,0,18,34.5\n5,15,17,34.5",
    "# time,depth,temp,sal\n{row}\n0 0 18 34.5\n5 15 17 34.5",
  )

  expect reader.read(text) fails Problem.header(:foreign_unit("depth (ft)"))
}

test "a bad row under the header isn't taken for units" {
  row = each(
    "soon,2,9,34",
    "NA,NA,NA,NA",
    "Launched in 2 m of swell",
    "0,5 m,18 C,34.5",
    "1:30 min,,,",
  )
  expect reader.read(with_units(row)).skips.map(skip => skip.line) == [2]
}

fn two_logs(first: Str, second: Str) -> Text {
  "{first}\n0,0,18,34.5\n5,15,17,34.5\n{second}\n10,15,34.5,17\n15,0,34.5,18"
}

test "a later header that differs refuses the dive, and one that repeats the first is left out" {
  expect refusal(two_logs("time,depth,temp,sal", "time,depth,sal,temp"))
    .starts_with("Line 4 is a header")
  loaded = reader.read(two_logs("time,depth,temp,sal", "time,depth,temp,sal"))
  expect loaded.record.readings.size == 4 and loaded.skips.map(skip => skip.line) == [4]
}

// The rest write the same readings in many ways. Each number picks from a list.
data Layout { order: u16, units: [u8; 4], separator: u8, has_note: Bool }
data Column { name: Text, unit: Text, cells: List<Text> }

// The last two of each quantity's units are refused.
const unit_choices: [List<Text>] = [
  ["s", "sec", "UTC", "", "ms", "min"],
  ["m", "dbar", "metres", "", "ft", "kPa"],
  ["degC", "deg C", "°C", "ITS-90", "deg F", "K"],
  ["psu", "PSS-78", "1", "", "mS/cm", "%"],
]

fn Layout.choice(self, at: Int) -> Int { [0, 1, 2, 3, 0, 1, 2, 3, 0, 1, 4, 5][@units[at] % 12] }

// The readings are `start` seconds into the dive.
fn Layout.columns(self, start: Int) -> List<Column> {
  names = ["time", "depth", "temp", "sal"]
  cells: [List<Text>] = [["{start}", "{start + 5}"], ["0", "15"], ["18", "18"], ["34.5", "34.5"]]
  var all = List.filled_by(4, at => {
    Column { name: names[at], unit: unit_choices[at][@choice(at)], cells: cells[at] }
  })

  if @has_note {
    all.push(Column { name: "note", unit: "", cells: ["Off", "Jelly"] })
  }

  var rng = random.new(@order)
  rng.shuffle(edit all)
  all
}

fn Layout.line(self, cells: [Text]) -> Text {
  cells.join([",", ";", "\t", " ", ", "][@separator % 5])
}

fn Layout.rows(self, start: Int) -> Text {
  [0, 1].map(row => @line(@columns(start).map(it => it.cells[row]))).join("\n")
}

data Style { mark: u8, has_unit_row: Bool, is_row_marked: Bool }

fn Layout.header(self, style: Style) -> Text {
  (all, mark) = (@columns(0), ["", "#", "# ", "## "][style.mark % 4])
  if not style.has_unit_row {
    return mark
      + @line(all.map(it => if it.unit == "" { it.name } else { "{it.name} ({it.unit})" }))
  }

  (names, row) = (@line(all.map(it => it.name)), @line(all.map(it => it.unit)))
  "{mark}{names}\n{if style.is_row_marked { mark } else { "" }}{row}"
}

// Between spaces, a row that leaves out the time's or the depth's unit may not show which is which.
fn Layout.is_writable(self, style: Style) -> Bool {
  not style.has_unit_row or @separator % 5 != 3 or (@choice(0) != 3 and @choice(1) != 3)
}

test "a record is read as it was meant, however its header and its units are written" (
  layout: Layout,
  style: Style,
  has_title: Bool,
) {
  if not layout.is_writable(style) { return }
  text = "{if has_title { "# Dive 1234, Sagami Bay\n" } else { "" }}{layout.header(style)}\n{layout.rows(0)}"
  if [0, 1, 2, 3].any(at => layout.choice(at) >= 4) {
    expect reader.read(text) fails Problem.header(:foreign_unit(_))
    return
  }

  loaded = reader.read(text)
  depth = if layout.choice(1) == 1 { 14_885 } else { 15_000 }
  expect loaded.skips == [] and loaded.record.notes.size == if layout.has_note { 2 } else { 0 }
  expect loaded.record.readings.map(it => (Int(it.time), Int(it.depth), it.water))
    == [(0, 0, warm), (5000, depth, warm)]
}

// NumPy writes a header as it's given, whatever separates the numbers.
test "a header is read even if its cells aren't separated as the rows' are" (
  layout: Layout,
  separator: u8,
  mark: u8,
) {
  plain = Layout { ..layout, units: [0; 4] }
  header =
    Layout { ..plain, separator }.header(Style { mark, has_unit_row: false, is_row_marked: false })
  loaded = reader.read("{header}\n{plain.rows(0)}")
  expect loaded.skips == [] and loaded.record.readings.all(it => it.water == warm)
  expect loaded.record.greatest_depth() == 15_000 and loaded.record.end() == 5000
}

test "of two logs that are pasted together, the second is read only if it's laid out as the first" (
  layout: Layout,
  styles: (Style, Style),
  order: u16?,
  depth_unit: u8,
) {
  first = Layout { ..layout, units: [0; 4] }
  second = Layout {
    ..first,
    order: order else first.order,
    units: [0, u8([0, 1, 10][depth_unit % 3]), 0, 0],
  }

  above = "{first.header(styles.0)}\n{first.rows(0)}"
  text = "{above}\n{second.header(styles.1)}\n{second.rows(10)}"
  line = above.lines().size + 1
  if first.columns(0) != second.columns(0) {
    expect refusal(text).starts_with("Line {line} is a header")
    return
  }

  loaded = reader.read(text)
  expect loaded.skips.map(skip => skip.line) == [line] and loaded.record.readings.size == 4
  expect loaded.record.readings.all(it => it.water == warm)
}

test "below readings that have no header, one has to give the usual order" {
  (header, is_usual) = each(
    ("time,depth,temp,sal", true),
    ("# time,depth (m),temperature,salinity,note", true),
    ("# time,depth,sal,temp", false),
    ("time,pressure,temp,sal", false),
    ("time,depth (ft),temp,sal", false),
    ("time,depth,T,S", false),
  )

  expect refusal(two_logs("", header)).starts_with(if is_usual { "It opens" } else { "Line 4" })
}

test "no mix of headings, units, comments and readings makes the reader panic" (picks: [[u8]]) {
  pieces =
    `#|# |time|depth|temp|sal|note|ft|m|deg|(|)|"|5|7|9`.split('|').list() + [",", ";", " ", "\t"]
  lines = picks.map(
    chosen => chosen.map(pick => pieces[pick % 20] + [",", " ", ""][pick / 20 % 3]).join("")
  )
  header = each("", "time,depth,temp,sal", "# time depth temp sal")
  expect not refusal("{header}\n{lines.join("\n")}").is_empty()
}

test "a title, a header and its units may all start with #, above decimal commas" {
  loaded = reader.read("""
    # Dive 1234
    # time;pressure;temp;sal;備考
    # s;dbar;degC;psu
    0;6000;2,5;34,5;着底
    30;6020;2,4;34,5
    """)
  record = loaded.record
  expect loaded.is_from_pressure and loaded.skips == [] and record.gap_count() == 0
  expect record.readings.size == 2 and words.depth(record.greatest_depth()) == "5,894 m"
  expect record.readings[0].water == Water { temperature: 25_000, salinity: 345_000 }
  expect record.notes.map(note => note.text) == ["着底"]
}

test "a later header is the same only with the plain spellings of the usual units" {
  first = "time,depth,temp,sal"
  loaded = reader.read(two_logs(first, "TIME (s),Depth (m),Temp,Sal"))
  expect loaded.record.readings.size == 4 and loaded.skips.map(skip => skip.line) == [4]
  expect refusal(two_logs(first, "time,depth,temp (celsius),sal")).starts_with("Line 4 is a header")
}
