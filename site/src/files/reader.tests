import ../rules/dive { Water }

const header = "time,depth,temperature,salinity,note\n"

fn track(text: Str) -> List<(Int, Int)> {
  read(text).record.readings.map(reading => (Int(reading.time), Int(reading.depth)))
}

test "the same dive reads the same in each layout" {
  text = each(
    "{header}0,1.5,20.25,34.5\n10,12,-1.5,35\n",
    "0,1.5,20.25,34.5\r\n10,12,-1.5,35",
    "\u{feff}# Dive 1500\n\nSalinity (PSU)\tTemp [°C]\tdepth_m\tTime (s)\n34.5\t20.25\t1.5\t0\n35\t-1.5\t12\t10",
    "時刻;深度（m）;水温;塩分\n0:00:00;1,5;20,25;34,5\n0:00:10;12;-1,5;35",
    "  time  depth  temp  sal\n  10  12  -1.5  35\n  0  1.5  20.25  34.5",
    "{header}2027-01-08T00:00:00Z, 1.5, 20.25, 34.5\n2027-01-08T00:00:10Z, 12, -1.5, 35",
  )

  loaded = read(text)
  expect loaded.skips == []
  expect loaded.record.readings == [
    Reading { time: 0, depth: 1500, water: Water { temperature: 202_500, salinity: 345_000 } },
    Reading {
      time: 10_000,
      depth: 12_000,
      water: Water { temperature: -15_000, salinity: 350_000 },
    },
  ]
}

test "a dive can run past midnight, and bob above the surface" {
  expect track("23:59:59,-0.3,9,34\n00:00:01,2,9,34") == [(86_399_000, 0), (86_401_000, 2000)]
}

test "a note may have commas, quotes or a row of its own" {
  loaded = read(
    "{header}0,1,9,34,Vents open, going down\n9,2,9,34,\"A \"\"big\"\" jelly\"\n5,,,,A 6\" fish"
  )
  expect loaded.skips == []
  expect loaded.record.notes.map(note => (Int(note.time), note.text))
    == [(0, "Vents open, going down"), (5000, `A 6" fish`), (9000, `A "big" jelly`)]
}

test "each bad row is reported by its line, and its note is kept" {
  loaded =
    read("{header}0,1,9,34\n\nsoon,2,9,34\n2,-999,9,34\n3,2,NaN,34,Odd\n4,2,9\n0,5,9,34\n6,3,9,34")
  expect loaded.skips.map(skip => (skip.line, skip.fault))
    == [(4, :time), (5, :depth), (6, :temperature), (7, :salinity), (8, :repeated)]
  expect loaded.record.readings.map(reading => Int(reading.depth)) == [1000, 3000]
  expect loaded.record.notes == [Note { time: 3000, text: "Odd" }]
}

test "a glitch in depth is left out, but a slow trip to the same depth isn't" {
  glitch = read("0,500,9,34\n1,501,9,34\n2,0,9,34\n3,503,9,34\n4,6000,9,34\n5,505,9,34\n6,506,9,34")
  expect glitch.skips.map(skip => (skip.line, skip.fault)) == [(3, :spike), (5, :spike)]
  expect track("0,0,0,0\n0.001,50.001,0,0\n0.002,0,0,0") == [(0, 0), (2, 0)]
  expect track("0,0,9,34\n600,500,9,34\n1200,0,9,34").size == 3
}

test "text that isn't a dive is refused, with the reason" {
  expect read("") fails Problem.too_few_readings(none)
  expect read("{header}0,1,9,34") fails Problem.too_few_readings(none)
  expect read("time,depth,temp\n0,1,9") fails Problem.header(:missing(:salinity))
  expect read("time,Depth (ft),temp,sal") fails Problem.header(:foreign_unit("Depth (ft)"))
  expect read("{header}0,1,9,34,\"Oh\n1,2,9,34") fails Problem.malformed(2)
  expect read("0,1,9,34\n9999999,2,9,34") fails Problem.too_long
}

test "no cells make the reader panic" (picks: [(u8, u8)], junk: Text) {
  cells = [
    "",
    "0",
    "7.5",
    "-3",
    "1e308",
    "23:59",
    "0:01",
    "2027-01-08 9:00",
    "99999999999",
    "\"",
    junk,
  ]
  text = picks.map(((cell, mark)) => cells[cell % 11] + if mark % 5 == 0 { "\n" } else { "," })
  _ = read(header + text.join("")) catch problem {
    expect not problem.sentence().is_empty()
    return
  }
}

type Second = Int where 0 <= it < 86_400

// One way to write a time. Each number picks from a list.
data Style { date: u8, halves: u8?, gap: u8, zone: u8, is_padded: Bool }

fn Style.write(self, second: Int) -> Text {
  date = ["", "2027-01-08 ", "2027/01/08 ", "2027-01-08T"][@date % 4]
  zone =
    ["", " JST", "+09:00", " -0500", "Z", " AMT", " PMST", " America/Lima", " (UTC+9)"][@zone % 9]
  hour = if @halves is none { second / 3600 } else { (second / 3600 + 11) % 12 + 1 }
  clock = "{hour.zero_pad(if @is_padded { 2 } else { 1 })}:{(second / 60 % 60).zero_pad(2)}:{(second % 60).zero_pad(2)}"
  choice = @halves else return if date.is_empty() { clock } else { "{date}{clock}{zone}" }
  (before, after) = [("AM", "PM"), ("am", "pm"), ("Am", "Pm"), ("a.m.", "p.m.")][choice % 4]
  gap = [" ", "", "  ", "\u{a0}", "\u{202f}"][@gap % 5]
  "{date}{clock}{gap}{if second < 43_200 { before } else { after }}{zone}"
}

test "a time is read as it was meant, however it's written" (second: Second, style: Style) {
  start = each(Int(second), 0, 3595, 43_195, 46_795, 86_389) % 86_390
  text = "{style.write(start)},0,9,34\n{style.write(start + 10)},5,9,34"
  expect track(text) == [(start * 1000, 0), (start * 1000 + 10_000, 5000)]
}

test "a PM in the next cell is read, unless it's a note or another time" {
  text = each(
    "1:00:00 PM 0 9 34\n1:00:10 PM 5 9 34",
    "depth temp sal time\n0 9 34 1:00:00 PM\n5 9 34 1:00:10 PM",
    "depth temp sal time note\n0 9 34 1:00:00 PM\n5 9 34 1:00:10 PM",
    "time,half,depth,temp,sal\n1:00:00,PM,0,9,34\n1:00:10,PM,5,9,34",
    "time,local,depth,temp,sal\n13:00:00,10 PM,0,9,34\n13:00:10,10 PM,5,9,34",
    "time,note,depth,temp,sal\n13:00:00,PM,0,9,34\n13:00:10,AM,5,9,34",
  )

  expect track(text) == [(46_800_000, 0), (46_810_000, 5000)]
}

test "a time whose meaning isn't clear is reported, on any line" {
  date = each("", "2027-01-08 ")
  unclear = each(
    "0:30:00 AM",
    "00:30 pm",
    "13:00:00 AM",
    "13:00 PM",
    "24:00 am",
    "1:00 AM PM",
    "1:00 p",
    "1:00 p. m.",
    "1:00 nachm.",
    "1:00:00 午後",
    "1:00 PM 2027-01-09",
  )

  at = each(0..3)
  var lines: List<Text> = ["{date}11:00:00,0,9,34", "{date}11:00:10,5,9,34"]
  lines.insert(at, "{date}{unclear},9,9,34")
  loaded = read(lines.join("\n"))
  expect loaded.skips == [Skip { line: at + 1, fault: :time }] and loaded.record.readings.size == 2
}

// A dive to 300 m and back at a metre a second, with 100 s on the bottom.
fn true_depth(second: Int) -> Int { min(min(second, 300), 700 - second) }

test "a glitch is left out if it's under 50 m, lasts a few readings, or is at an end" {
  (first, count, depth) =
    each((350, 1, 345), (620, 1, 35), (100, 2, 6000), (700, 1, 9999), (0, 1, 9999))
  lines = List.filled_by(701, second => {
    "{second},{if first <= second < first + count { depth } else { true_depth(second) }},9,34"
  })

  loaded = read(lines.join("\n"))
  expect loaded.skips == List.filled_by(count, i => Skip { line: first + i + 1, fault: :spike })
  expect loaded.record.greatest_depth() == 300_000
}

test "a sound reading between two glitches is kept" {
  expect track("0,500,9,34\n1,0,9,34\n2,502,9,34\n3,0,9,34\n4,504,9,34")
    == [(0, 500_000), (2000, 502_000), (4000, 504_000)]
}

test "a glitch may go both ways, but a clock that stutters isn't one" {
  expect track("0,500,9,34\n1,6000,9,34\n2,0,9,34\n3,503,9,34") == [(0, 500_000), (3000, 503_000)]
  expect read("0,0,9,34\n5,5,9,34\n5.1,10,9,34\n15,15,9,34\n15.1,20,9,34\n25,25,9,34").skips == []
}

type Speed = Int where -3 <= it <= 3
type Count = Int where 0 <= it <= 20

// The gauge gives whole metres. A glitch is off by more than a flicker and 10 m a second explain.
test "a dive is read as it was flown, wherever the gauge glitched and by however much" (
  speeds: [Speed],
  place: u8,
  count: Count,
  excess: u8,
  is_deeper: Bool,
) {
  (interval, first) = (each(50, 1000, 5000), each(0, place % (81 - count), 80 - count))
  error = (4 + 13 * interval / 1000 + Int(excess)) * if is_deeper { 1 } else { -1 }
  var lines = List<Text>(), flown = List<(Int, Int)>(), millimetres = 3_000_000
  for i in 0..80 {
    if not speeds.is_empty() { millimetres += speeds[i / 4 % speeds.size] * interval }
    (metres, is_glitch) = (millimetres / 1000, first <= i < first + count)
    lines.push("{F64(i * interval) / 1000.0},{metres + if is_glitch { error } else { 0 }},9,34")
    if not is_glitch { flown.push((i * interval, metres * 1000)) }
  }

  expect track(lines.join("\n")) == flown and read(lines.join("\n")).skips.size == count
}

test "a time of day that's 12 hours out doesn't put the end of the dive before its start" {
  expect track("9:00:00 AM,0,9,34\n9:00:05 AM,5,9,34\n9:00:07 PM,,,,Jelly\n9:00:10 AM,10,9,34")
    == [(32_400_000, 0), (32_405_000, 5000), (32_410_000, 10_000)]
  expect read("9:00:00 AM,0,9,34\n9:00:05 PM,5,9,34\n9:00:10 AM,10,9,34") fails Problem.unclear_day(
    2
  )
  expect read("12:59:50,0,9,34\n12:59:55,5,9,34\n1:00:00,10,9,34") fails Problem.unclear_day(3)
}

test "notes that follow a long dive's readings are put in the dive, and not a day later" {
  loaded = read("08:00,0,9,34\n14:00,5,9,34\n21:00,0,9,34\n08:05,,,,Leaving\n14:00,,,,Floor")
  expect loaded.record.notes.map(note => note.time / 60_000) == [8 * 60 + 5, 14 * 60]
}

fn on_the_clock(second: Int) -> Text {
  "{second / 3600 % 24}:{(second / 60 % 60).zero_pad(2)}:{(second % 60).zero_pad(2)}"
}

type Hours = Int where 1 <= it <= 23

// There's a reading every half hour, and a note ten seconds after each but the last.
test "times of day are read as the times they were, wherever the notes' rows are" (
  start: Second,
  hours: Hours,
  places: [u8],
) {
  seconds = List.filled_by(2 * hours + 1, i => start + i * 1800)
  var lines = seconds.map(second => "{on_the_clock(second)},5,9,34")
  for i, second in seconds[..seconds.size - 1] {
    lines.insert(Int(places.get(i) else 0) % (lines.size + 1), "{on_the_clock(second + 10)},,,,Hi")
  }

  record = read(lines.join("\n")).record
  expect record.readings.map(it => it.time / 1000) == seconds
  expect record.notes.map(it => it.time / 1000 - 10) == seconds[..seconds.size - 1]
}

test "a dive whose readings' times jump by 12 hours is refused, with the line" (start: Second) {
  (first, count) = (each(0..6), each(1..6))
  lines = List.filled_by(6, i => {
    "{on_the_clock(start + 60 * i + if first <= i < first + count { 43_200 } else { 0 })},5,9,34"
  })

  jump = if first == 0 { count } else { first }
  _ = read(lines.join("\n")) catch problem {
    expect problem.sentence().starts_with("Line {jump + 1}’s time")
    return
  }

  panic("it was opened")
}

fn notes_in(text: Str) -> List<Text> { read(text).record.notes.map(note => note.text) }

test "punctuation in the first note doesn't get a dive refused" {
  expect notes_in("0,0,9,34,Checks done; vents open; diving\n5,5,9,34")
    == ["Checks done; vents open; diving"]
  expect notes_in("0 0 9 34 Checks done, vents open, diving\n5 5 9 34")
    == ["Checks done, vents open, diving"]
}

test "a note keeps its own punctuation" {
  expect notes_in("0,0,9,34,Floor at 1,200 m\n5,5,9,34") == ["Floor at 1,200 m"]
  expect notes_in("0;0;9;34;Jelly; red\n5;5;9;34") == ["Jelly; red"]
}

test "a quotation mark that isn't closed can't take in the readings below it" {
  expect read(
    "0,0,9,34,\"Big one\n5,5,9,34\n10,9,9,34,It is 6\"\n15,12,9,34"
  ) fails Problem.malformed(1)
  expect notes_in("0,0,9,34,\"Big one,\nand red\"\n5,5,9,34") == ["Big one,\nand red"]
}

const note_pieces: [Str] = [
  "jelly",
  "1,200",
  ", red",
  "; big",
  ";",
  " and",
  ` said "look"`,
  `, "look"`,
  ` 6"`,
  "クラゲ",
  " #2",
]

test "each note is read as it was typed, and changes no reading" (picks: [[u8]; 3]) {
  (separator, has_header) = (each(",", ";", "\t", " "), each(true, false))
  notes = picks.map(chosen => "A" + chosen.map(pick => note_pieces[pick % 11]).join("") + ".")
  var rows: List<List<Text>> = List.filled_by(3, i => ["{i}", "{i}", "9", "34", notes[i]])
  if has_header { rows.insert(0, ["time", "depth", "temp", "sal", "note"]) }
  text = rows.map(cells => cells.join(separator)).join("\n")
  expect track(text) == [(0, 0), (1000, 1000), (2000, 2000)]
  expect notes_in(text) == notes
}

test "wherever quotation marks are, every reading is kept or the dive is refused" (picks: [u8; 5]) {
  (separator, notes) = (each(",", ";", "\t", " "), ["", `"`, `"Oh`, `6"`, `"Oh"`, `Oh, "no`])
  lines = List.filled_by(5, i => ["{i}", "{i}", "9", "34", notes[picks[i] % 6]].join(separator))
  loaded = read(lines.join("\n")) catch problem {
    expect problem is :malformed(_)
    return
  }

  expect loaded.record.readings.size == 5
}

test "a note's place in its row allows for quoted cells, AM or PM, and empty cells" {
  text = each(
    "ship,time,depth,temp,sal,note\n\"Yokosuka, JP\",0,0,9,34,Red, big,,\n,5,5,9,34",
    "1:00:00 PM 0 9 34 Red, big\n1:00:05 PM 5 9 34",
    "0, 0, 9, 34, , Red, big\n5, 5, 9, 34",
    "0\t0\t9\t34\tRed, big\t\t\n5\t5\t9\t34",
  )

  expect notes_in(text) == ["Red, big"]
}

test "no mix of separators, quotation marks and line breaks makes the reader panic" (
  picks: [[u8]],
) {
  pieces = `,|;| |"|""|#|PM|7|x`.split('|').list() + ["\t", "\n", "\r", "\u{feff}", "\u{a0}"]
  separator = each(",", ";", "\t", " ")
  lines = picks.map(chosen => {
    note = chosen[..min(chosen.size, 6)].map(pick => pieces[pick % 14]).join("")
    ["5", "9", "34", note].join(separator)
  })

  for line in lines {
    _ = read("0{separator}{line}\n1{separator}{lines[0]}") catch _ { continue }
  }
}

test "a last cell that only looks blank doesn't make the reader panic" {
  expect track("0,5,9,34,,\u{feff}\n1,6,9,34,,\u{a0}") == [(0, 5000), (1000, 6000)]
}

// 12,436 dbar is 11,999 m, and −5.03 dbar is just under 5 m above the surface. The formula would
// put 445,000 dbar at 3,961 m.
test "a pressure is turned into depth before its limits are checked" {
  pressures = ["-5.03", "-5.05", "12436", "12438", "445000", "1e300", "-1e300", "high"]
  rows = List.filled_by(pressures.size, i => "{i * 3600},{pressures[i]},9,34")
  loaded = read("time,pres,temp,sal\n" + rows.join("\n"))
  expect loaded.record.readings.map(reading => reading.depth / 1000) == [0, 11_999]
  expect loaded.skips == [3, 5, 6, 7, 8, 9].map(line => Skip { line, fault: :depth })
}

// Down there, 51 dbar is 49.3 m.
test "a gap is judged by depth, and not by pressure" {
  expect read("time,pres,temp,sal\n0,6000,9,34\n60,6051,9,34\n120,6104,9,34").record.gap_count()
    == 1
}
