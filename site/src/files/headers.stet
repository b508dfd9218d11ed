// Finds and reads a record's lines of headings: the first, any later one, and one that starts with
// #. Each may have a row of units under it.
import csv { Separator }
import ./columns { Columns }
import ./field_names { Field, closers, named_by, openers }
import ./problems { Problem }
import ./separators
import ./sheet { Row }
import ./stamps
import ./units { measured_in, telling_words }

// A record needs a time, a depth or a pressure, a temperature and a salinity.
const quantity_count = 4

// A later header needn't name them all, as it may call a column something else. It takes more
// between spaces, since a remark that's cut at its spaces can easily name two.
const fewest_named = 2
const fewest_named_between_spaces = 3

// A unit may be a name as well, as "seconds" is. A row that names more than this is a header.
const most_named_by_units = 2

// A row that isn't cut into cells is a remark, even if it has a unit in it.
const fewest_unit_cells = 2

// A comment may have a word or two that happen to be units, so this share of its cells has to be.
const least_units_percent = 50

// Each heading has its unit in it, even if that was on the next row.
pub data Header { headings: List<Text>, has_unit_row: Bool }

// A record has no header if it begins with a time.
pub fn first(rows: [Row]) -> Header? {
  if stamps.looks_like_time(rows[0].cells[0]) { none } else { header_at(rows) }
}

// The header that some later rows begin with, if they do. It has to say what the first one did, or
// what a record that has none is taken to have.
pub fn repeat_at(rows: [Row], original: Header?) -> Header? {
  if not is_header(rows[0].text) { return none }
  later = header_at(rows)
  is_same = match original {
    some(header) => later.says_the_same_as(header)
    none => columns.is_usual(later.headings)
  }

  if not is_same { fail Problem.other_header(rows[0].line) }
  later
}

// Capitals, brackets and the plain spellings of the usual units make no difference.
fn Header.says_the_same_as(self, other: Header) -> Bool {
  @headings.map(it => telling_words(it)) == other.headings.map(it => telling_words(it))
}

pub fn Header.row_count(self) -> Int {
  if @has_unit_row { 2 } else { 1 }
}

pub fn Header.layout(self) -> Columns {
  columns.from_header(@headings) catch problem { fail Problem.header(problem) }
}

// A header needn't be separated as the readings are, and its units may be separated either way.
fn header_at(rows: [Row]) -> Header {
  own = separators.of_line(rows[0].text)
  cells = rows.first_items(2).map(row => {
    if own == row.separator or not row.text.has(own) {
      row.cells
    } else {
      separators.cells_of(row.text, own)
    }
  })

  Header(cells[0], cells.get(1) else [], own)
}

// From a header's cells, and those of the row under it.
fn Header.new(cells: [Text], below: [Text], separator: Separator) -> Header {
  names = headings_of(cells, separator)
  named = names.map(name => named_by(name))
  units = if separator == ' ' { aligned(below, named) } else { below.list() }
  if not are_units(units, named) { return Header { headings: names, has_unit_row: false } }
  headings = List.filled_by(names.size, at => with_unit(names[at], units.get(at) else ""))
  Header { headings, has_unit_row: true }
}

fn headings_of(cells: [Text], separator: Separator) -> List<Text> {
  if separator == ' ' { with_units_joined(cells) } else { cells.list() }
}

// Where spaces separate the cells, they also cut a unit in brackets off from its heading.
fn with_units_joined(cells: [Text]) -> List<Text> {
  var headings = List<Text>(), is_in_unit = false
  for cell in cells {
    is_unit = is_in_unit or openers.any(mark => cell.starts_with(mark))
    if is_unit and not headings.is_empty() {
      headings[headings.size - 1] += " {cell}"
    } else {
      headings.push(cell)
    }

    if openers.any(mark => cell.contains(mark)) { is_in_unit = true }
    if closers.any(mark => cell.contains(mark)) { is_in_unit = false }
  }

  headings
}

fn with_unit(heading: Str, unit: Str) -> Text {
  if unit.is_empty() { return heading }
  if openers.any(mark => unit.starts_with(mark)) {
    "{heading} {unit}"
  } else {
    "{heading} ({unit})"
  }
}

// One is a known unit of its column, and the row is no reading, note or header. `named` has the
// quantities that each heading names.
fn are_units(cells: [Text], named: [List<Field>]) -> Bool {
  var has_unit = false
  for at, cell in cells.first_items(named.size) {
    // Salinity's unit may be written as 1 or 1e-3.
    if stamps.looks_like_time(cell) and named[at].any(it => it is not :salinity | :note) {
      return false
    }

    if share_any(measured_in(cell), named[at]) { has_unit = true }
  }

  has_unit
    and cells.size >= fewest_unit_cells
    and columns.naming_cells(cells).size <= most_named_by_units
}

fn share_any(one: [Field], other: [Field]) -> Bool { one.any(field => other.has(field)) }

// Between spaces a unit may be missing, or be two words. So a word goes to the next column that
// it's a unit of, or else to the one before if it's that one's, or else to the next.
fn aligned(words: [Text], named: [List<Field>]) -> List<Text> {
  var units = List<Text>()
  for word in words {
    measured = measured_in(word)
    ahead = named[min(units.size, named.size)..].find_where(it => share_any(measured, it))
    if ahead is none and named.get(units.size - 1) is some(last) and share_any(measured, last) {
      units[units.size - 1] += " {word}"
    } else {
      units.grow_by(ahead else 0, "")
      units.push(word)
    }
  }

  units
}

// A note's row can name a quantity or two. So a line that doesn't name them all must have no time
// in it, and must either name the time or have a cell for each quantity.
fn is_header(line: Str) -> Bool {
  if separators.is_reading(line) { return false }
  cells = headings_in(line)
  named = columns.naming_cells(cells).size
  if named == quantity_count { return true }
  fewest = if separators.of_line(line) == ' ' { fewest_named_between_spaces } else { fewest_named }
  named >= fewest
    and not cells.any(cell => stamps.looks_like_time(cell))
    and (cells.size >= quantity_count or cells.any(cell => named_by(cell).has(:time)))
}

fn headings_in(line: Str) -> List<Text> {
  separator = separators.of_line(line)
  headings_of(separators.cells_of(line, separator), separator)
}

// Comments are blanked and not removed, so that the other lines keep their numbers. A header and
// its units just lose their #, so that they're read as they would be without it.
pub fn without_comments(lines: [Str]) -> List<Text> {
  var kept = lines.map(line => if line.is_blank() or is_comment(line) { "" } else { Text(line) })
  var end = 0
  while lines[end..].find_where(is_comment) is some(ahead) {
    comment = end + ahead
    start = (kept[..comment].find_last_where(line => separators.is_reading(line)) else -1) + 1
    end = comment + 1
    while end < kept.size and not separators.is_reading(kept[end]) { end += 1 }
    restore_header(lines[start..end], lines.get(end) else "", edit kept[start..end])
  }

  kept
}

// Takes the # off the header among some lines that come before a reading, and off its units.
fn restore_header(lines: [Str], reading: Str, edit kept: [Text]) {
  at = header_among(lines, kept, reading) else return
  if is_comment(lines[at]) { kept[at] = unmarked(lines[at], reading) }
  below = lines.get(at + 1) else return
  if not is_comment(below) { return }
  units = unmarked(below, kept[at])
  if is_units_of(kept[at], units) { kept[at + 1] = units }
}

// They have one header at most. A plain one wins, and then the last comment that could be one.
fn header_among(lines: [Str], kept: [Text], reading: Str) -> Size? {
  if kept.find_last_where(line => is_header(line)) is some(plain) { return plain }
  lines.find_last_where(line => is_comment(line) and could_head(unmarked(line, reading), reading))
}

fn is_comment(line: Str) -> Bool { line.starts_with("#") }

// A tab after the # ends an empty cell, unless that gives the line more cells than another has.
fn unmarked(comment: Str, other: Str) -> Text {
  line = comment.trim_start_chars(ascii_set("# "))
  if line.count("\t") > other.count("\t") { line.trim_prefix("\t") } else { line }
}

// A sentence may name every quantity, but is seldom laid out as the readings are.
fn could_head(line: Str, reading: Str) -> Bool {
  naming = columns.naming_cells(headings_in(line))
  if naming.size < quantity_count { return false }
  separator = separators.of_line(reading)
  separator == separators.of_line(line)
    or naming[naming.size - 1] < separators.cells_of(reading, separator).size
}

fn is_units_of(header: Str, comment: Str) -> Bool {
  separator = separators.of_line(header)
  (names, cells) = (separators.cells_of(header, separator), separators.cells_of(comment, separator))
  known = cells.count(cell => not measured_in(cell).is_empty())
  Header(names, cells, separator).has_unit_row
    and known * 100 >= cells.count(cell => not cell.is_empty()) * least_units_percent
}
