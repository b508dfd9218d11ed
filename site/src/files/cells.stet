// Reads the time, the numbers and the note in one row.
import csv
import ../rules/dive { Millimetres, Salinity, Temperature, Water, mm_per_metre, parts_per_unit }
import ../rules/seawater
import ./columns { Columns }
import ./problems { Fault, Skip }
import ./separators { with_points }
import ./sheet { Row }
import ./stamps { Stamp }

// A pressure gauge at the surface can read a little above it.
const highest_surface_reading = -5 * mm_per_metre

// What a row says. It has a sample, a note or both.
pub data Entry { line: Int, stamp: Stamp, sample: (Millimetres, Water)?, note: Text }

// AM or PM may be in a column of its own, and spaces cut it off into a cell that's in no column.
pub fn with_whole_time(take row: Row, layout: Columns) -> Row {
  next = layout.time + 1
  if next >= row.cells.size or not stamps.is_am_or_pm(row.cells[next]) { return row }
  if row.separator != ' ' and layout.note == next { return row }
  row.cells[layout.time] += " {row.cells[next]}"
  if row.separator == ' ' { _ = row.cells.remove(next) }
  row
}

pub fn stamp_of(row: Row, layout: Columns) -> Stamp? { stamps.read(number_text(row, layout.time)) }

// A row's note is kept even if its numbers aren't, and a note may have a row to itself.
pub fn entry_of(row: Row, stamp: Stamp, layout: Columns, edit skips: List<Skip>) -> Entry? {
  note = note_of(row, layout)
  numbers = [layout.depth, layout.temperature, layout.salinity].map(at => number_text(row, at))
  var sample: (Millimetres, Water)? = none
  if note.is_empty() or numbers.any(cell => not cell.is_empty()) {
    sample = some(read_sample(numbers[0], numbers[1], numbers[2], layout)) catch fault {
      skips.push(Skip { line: row.line, fault })
      none
    }
  }

  if sample is none and note.is_empty() { return none }
  Entry { line: row.line, stamp, sample, note }
}

fn number_text(row: Row, at: Size) -> Text {
  with_points(row.cells.get(at) else return "", row.separator)
}

// A note in the last column may have separators in it, without being quoted. It's then the rest of
// the row as it was written.
fn note_of(row: Row, layout: Columns) -> Text {
  at = layout.note else return ""
  cell = row.cells.get(at) else return ""
  is_one_cell = at + 1 < layout.count or row.cells[at + 1..].all(later => later.is_empty())
  if is_one_cell { csv.unescape_formula(cell) } else { row.text_from(at) }
}

fn read_sample(
  depth: Str,
  temperature: Str,
  salinity: Str,
  layout: Columns,
) -> (Millimetres, Water) {
  measured = read_depth(depth, layout) else fail Fault.depth
  if measured < highest_surface_reading { fail Fault.depth }
  millimetres = Millimetres.of(max(measured, 0)) else fail Fault.depth
  warmth = Temperature.of(scaled(temperature, parts_per_unit) else fail Fault.temperature)
    else fail Fault.temperature
  salt =
    Salinity.of(scaled(salinity, parts_per_unit) else fail Fault.salinity) else fail Fault.salinity
  (millimetres, Water { temperature: warmth, salinity: salt })
}

// In millimetres, whatever the column holds.
fn read_depth(cell: Str, layout: Columns) -> Int? {
  if not layout.is_pressure { return scaled(cell, mm_per_metre) }
  metres = try seawater.depth_at(try cell.to_float())
  (metres * F64(mm_per_metre)).round().to_int()
}

fn scaled(cell: Str, parts: Int) -> Int? { ((try cell.to_float()) * F64(parts)).round().to_int() }
