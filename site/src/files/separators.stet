// Works out what separates the cells of a line, or of a whole record.
import csv { Separator }
import ./stamps

// The first line decides, unless it's a header that isn't separated as any of the readings is.
pub fn of_record(lines: [Text]) -> Separator {
  first = of_line(lines.first_where(line => not line.is_empty()) else return ',')
  if lines.any(
    line => has_measurements(if first == ' ' { single_spaced(line) } else { line }, first)
  ) {
    return first
  }

  of_line(lines.first_where(line => is_reading(line)) else return first)
}

// Commas come last, since they may also be decimal points. A reading's note may have any of them,
// so there it's the one that follows the time.
pub fn of_line(line: Str) -> Separator {
  candidates: [Separator] = ['\t', ';', ',', ' ']
  marks = candidates.filter(mark => line.bytes.count(byte => byte == mark) >= 2)
  marks.first_where(mark => is_entry(line, mark)) else (marks.first() else ' ')
}

// Spaces may be part of a time, and can't leave a note on a row by itself.
fn is_entry(line: Str, separator: Separator) -> Bool {
  if separator == ' ' and not has_measurements(line, separator) { return false }
  stamps.read(with_points(line.trim().cut(separator).0.trim(), separator)) is not none
}

pub fn is_reading(line: Str) -> Bool { has_measurements(line, of_line(line)) }

// A rough cut, which is enough for headings. It doesn't allow for a separator inside quotes.
pub fn cells_of(line: Str, separator: Separator) -> List<Text> {
  tidy = if separator == ' ' { single_spaced(line) } else { line }
  tidy.split(separator).list().map(cell => cell.replace("\"", "").trim())
}

pub fn has_measurements(line: Str, separator: Separator) -> Bool {
  cells = line.split(separator).list()
  cells.count(cell => with_points(cell.trim(), separator).to_float() is not none) >= 3
}

pub fn single_spaced(line: Str) -> Text {
  line.replace("\t", " ").split(' ').list().filter(word => not word.is_empty()).join(" ")
}

// Spreadsheets that separate cells with semicolons write a comma for the decimal point.
pub fn with_points(cell: Str, separator: Separator) -> Text {
  if separator == ';' { cell.replace(",", ".") } else { cell }
}
