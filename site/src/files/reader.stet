// Reads a dive from pasted text or a file. A row that can't be used is left out and reported.
import csv
import ../rules/dive {
  Dive, Millimetres, Note, Reading, Salinity, Temperature, Time, Water, mm_per_metre,
  parts_per_unit,
}
import ../rules/seawater
import ./columns { Columns, HeaderProblem }
import ./glitches
import ./headers { Header }
import ./separators { has_measurements, single_spaced, with_points }
import ./stamps { Stamp }

// A pressure gauge at the surface can read a little above it.
const highest_surface_reading = -5 * mm_per_metre

pub type Problem =
  | header(HeaderProblem)
  | other_header(line: Int)
  | malformed(line: Int)
  | too_few_readings(first_skip: Skip?)
  | too_long
  | unclear_day(line: Int)

pub table Fault | label: Str {
  time          | "its time can’t be read"
  depth         | "its depth isn’t a number from 0 to 12,000 m"
  temperature   | "its temperature isn’t a number from −5 to 60 °C"
  salinity      | "its salinity isn’t a number from 0 to 50"
  repeated      | "it has the same time as another reading"
  spike         | "its depth leaps away from the rest of the track"
}

pub data Skip { line: Int, fault: Fault }
pub data Loaded { record: Dive, skips: List<Skip>, is_from_pressure: Bool = false }

// A row's cells, the line that it starts on, and its text as it was written.
data Row { line: Int, cells: List<Text>, text: Text }

data Entry { line: Int, stamp: Stamp, sample: (Millimetres, Water)?, note: Text }

pub fn read(text: Str) -> Loaded {
  (rows, separator) = split(text)
  first = rows.first() else fail Problem.too_few_readings(none)
  header = if stamps.looks_like_time(first.cells[0]) {
    none
  } else {
    some(header_at(rows, separator))
  }

  layout = if header is some(found) { layout_of(found) } else { columns.usual }
  var entries = List<Entry>(), skips = List<Skip>(), next = header?.row_count else 0
  while next < rows.size {
    row = with_whole_time(rows[next], layout, separator)
    if read_row(row, layout, separator, edit skips) is some(entry) {
      entries.push(entry)
    } else if skips.last()?.fault == :time and headers.is_header(row.text) {
      later = header_at(rows[next..], separator)
      if not later.repeats(header) { fail Problem.other_header(row.line) }
      next += later.row_count - 1
    }

    next += 1
  }

  Loaded { ..assemble(entries, skips), is_from_pressure: layout.is_pressure }
}

// The header that some rows begin with. It needn't be separated as the readings are, and its units
// may be separated either way.
fn header_at(rows: [Row], separator: csv.Separator) -> Header {
  own = separators.of_line(rows[0].text)
  cells = rows.first_items(2).map(row => {
    if own == separator or not row.text.has(own) {
      row.cells
    } else {
      separators.cells_of(row.text, own)
    }
  })

  Header(cells[0], cells.get(1) else [], own)
}

fn layout_of(header: Header) -> Columns {
  columns.from_header(header.headings) catch problem { fail Problem.header(problem) }
}

fn split(text: Str) -> (List<Row>, csv.Separator) {
  lines = headers.without_comments(text.replace("\r\n", "\n").replace("\r", "\n").lines())
  separator = separators.of_record(lines)
  tidy = if separator == ' ' { lines.map(line => single_spaced(line)) } else { lines }
  leniency = csv.Leniency { quotes: :allow_stray, trim_around_quotes: separator != ' ' }
  repaired = csv.repair(tidy.join("\n"), separator, leniency)
  var reader = csv.reader(repaired, separator), rows = List<Row>()
  while reader.next() catch problem { fail Problem.malformed(problem.line) } {
    cells = reader.row.map(cell => Text(cell.trim()))
    if cells.all(cell => cell.is_empty()) { continue }
    breaks = reader.row.sum(cell => cell.bytes.count(byte => byte == '\n'))
    written = tidy[reader.line - 1..reader.line + breaks]

    // A quoted note may have several lines, but one that takes in a reading wasn't meant to.
    if written[1..].any(line => has_measurements(line, separator)) {
      fail Problem.malformed(reader.line)
    }

    rows.push(Row { line: reader.line, cells, text: written.join("\n") })
  }

  (rows, separator)
}

// AM or PM may be in a column of its own, and spaces cut it off into a cell that's in no column.
fn with_whole_time(take row: Row, layout: Columns, separator: csv.Separator) -> Row {
  next = layout.time + 1
  if next >= row.cells.size or not stamps.is_am_or_pm(row.cells[next]) { return row }
  if separator != ' ' and layout.note == next { return row }
  row.cells[layout.time] += " {row.cells[next]}"
  if separator == ' ' { _ = row.cells.remove(next) }
  row
}

// A row's note is kept even if its numbers aren't, and a note may have a row to itself.
fn read_row(row: Row, layout: Columns, separator: csv.Separator, edit skips: List<Skip>) -> Entry? {
  stamp = stamps.read(number_text(row, layout.time, separator)) else {
    skips.push(Skip { line: row.line, fault: :time })
    return none
  }

  note = note_of(row, layout, separator)
  cells =
    [layout.depth, layout.temperature, layout.salinity].map(at => number_text(row, at, separator))
  var sample: (Millimetres, Water)? = none
  if note.is_empty() or cells.any(cell => not cell.is_empty()) {
    sample = some(read_sample(cells[0], cells[1], cells[2], layout)) catch fault {
      skips.push(Skip { line: row.line, fault })
      none
    }
  }

  if sample is none and note.is_empty() { return none }
  Entry { line: row.line, stamp, sample, note }
}

fn number_text(row: Row, at: Size, separator: csv.Separator) -> Text {
  with_points(row.cells.get(at) else return "", separator)
}

// A note in the last column may have separators in it, without being quoted. It's then the rest of
// the row as it was written.
fn note_of(row: Row, layout: Columns, separator: csv.Separator) -> Text {
  at = layout.note else return ""
  cell = row.cells.get(at) else return ""
  if at + 1 < layout.count or row.cells[at + 1..].all(later => later.is_empty()) {
    return csv.unescape_formula(cell)
  }

  inside_cells = row.cells[..at].sum(before => before.bytes.count(byte => byte == separator))
  parts = row.text.split(separator).list()[at + inside_cells..]
  filled = List.filled_by(parts.size, i => i).filter(i => not parts[i].trim().is_empty())
  parts[filled[0]..=filled[filled.size - 1]].join("{Char(separator)}").trim()
}

fn read_sample(
  depth: Str,
  temperature: Str,
  salinity: Str,
  layout: Columns,
) -> (Millimetres, Water) {
  measured = read_depth(depth, layout) else fail Fault.depth
  if measured < highest_surface_reading { fail Fault.depth }
  millimetres = Millimetres.of(max(measured, 0)) else fail Fault.depth
  warmth = Temperature.of(scaled(temperature, parts_per_unit) else fail Fault.temperature)
    else fail Fault.temperature
  salt =
    Salinity.of(scaled(salinity, parts_per_unit) else fail Fault.salinity) else fail Fault.salinity
  (millimetres, Water { temperature: warmth, salinity: salt })
}

// In millimetres, whatever the column holds.
fn read_depth(cell: Str, layout: Columns) -> Int? {
  if not layout.is_pressure { return scaled(cell, mm_per_metre) }
  metres = try seawater.depth_at(try cell.to_float())
  (metres * F64(mm_per_metre)).round().to_int()
}

fn scaled(cell: Str, parts: Int) -> Int? { ((try cell.to_float()) * F64(parts)).round().to_int() }

// Each entry's time, with any time of day put on its day. Each reading follows the one before it.
// A note's row may be pasted anywhere, so it moves no reading, and goes in the dive if it can.
fn times_of(entries: [Entry]) -> List<Int> {
  var previous = entries.first()?.stamp.time else return []
  var times = List<Int>(), of_readings = List<Int>()
  for entry in entries {
    if entry.sample is not none {
      if not of_readings.is_empty() and not entry.stamp.has_clear_day(previous) {
        fail Problem.unclear_day(entry.line)
      }

      previous = entry.stamp.near(previous)
      of_readings.push(previous)
    }

    times.push(previous)
  }

  (some(start), some(end)) = (of_readings.min(), of_readings.max()) else return times
  margin = min(stamps.day, end - start) / 2
  for i, entry in entries {
    if entry.sample is not none { continue }
    times[i] = entry.stamp.near(times[i].clamp(start + margin, end - margin))

    // A note that's 12 hours out would otherwise start the clock on the day before the dive.
    if times[i] < start and not entry.stamp.has_clear_day(start) { times[i] += stamps.day }
  }

  times
}

fn assemble(entries: [Entry], take skips: List<Skip>) -> Loaded {
  times = times_of(entries)
  midnight = (times.min() else 0).floor_div(stamps.day) * stamps.day
  var readings = List<Reading>(), lines = List<Int>(), notes = List<Note>()
  for at in List.filled_by(times.size, i => i).sorted_by(i => times[i]) {
    entry = entries[at]
    time = Time.of(times[at] - midnight) else fail Problem.too_long
    if not entry.note.is_empty() { notes.push(Note { time, text: entry.note }) }
    (depth, water) = entry.sample else continue
    if readings.last()?.time == time {
      skips.push(Skip { line: entry.line, fault: :repeated })
    } else {
      readings.push(Reading { time, depth, water })
      lines.push(entry.line)
    }
  }

  steady = without_spikes(readings, lines, edit skips)
  skips.sort_by(skip => skip.line)
  record = Dive.of(steady, notes) else fail Problem.too_few_readings(skips.first())
  Loaded { record, skips }
}

fn without_spikes(readings: [Reading], lines: [Int], edit skips: List<Skip>) -> List<Reading> {
  var steady = List<Reading>()
  for i, is_glitch in glitches.find(readings) {
    if is_glitch {
      skips.push(Skip { line: lines[i], fault: :spike })
    } else {
      steady.push(readings[i])
    }
  }

  steady
}

pub fn Skip.sentence(self) -> Text { "Line {@line} is left out, as {@fault.label}." }

pub fn Problem.sentence(self) -> Text {
  match self {
    :header(:missing(field)) => "The first line names no {field.name} column. It needs time, depth or pressure, temperature and salinity."
    :header(:unclear(field)) =>
      "Several columns could be the {field.name}. Call the right one just “{field.name}”."
    :header(:foreign_unit(heading)) =>
      "“{heading}” is in another unit. Use seconds, metres or decibars, and °C."
    :other_header(line) => "Line {line} is a header that doesn’t match the readings above it. Give the whole record the same columns and units."
    :malformed(line) => "Line {line} has a quotation mark that isn’t closed."
    :too_few_readings(none) => "A dive needs at least two readings."
    :too_few_readings(some(skip)) => "A dive needs at least two readings. {skip.sentence()}"
    :unclear_day(line) => "Line {line}’s time is about 12 hours from the reading before it. Check AM and PM, or give dates."
    :too_long => "The times span 30 days or more, so one of them is probably mistyped."
  }
}
