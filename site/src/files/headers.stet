// Finds a record's lines of headings, which may start with # and may have a row of units under
// them.
import csv { Separator }
import ./columns { Field }
import ./separators
import ./stamps

// Each heading has its unit in it, even if that was on the next row.
pub data Header { headings: List<Text>, row_count: Int }

// From a header's cells, and those of the row under it.
pub fn Header.new(cells: [Text], below: [Text], separator: Separator) -> Header {
  names = headings_of(cells, separator)
  named = names.map(name => columns.named_by(name))
  units = if separator == ' ' { aligned(below, named) } else { below.list() }
  if not are_units(units, named) { return Header { headings: names, row_count: 1 } }
  headings = List.filled_by(names.size, at => columns.with_unit(names[at], units.get(at) else ""))
  Header { headings, row_count: 2 }
}

fn headings_of(cells: [Text], separator: Separator) -> List<Text> {
  if separator == ' ' { columns.with_units_joined(cells) } else { cells.list() }
}

pub fn Header.repeats(self, first: Header?) -> Bool {
  if first is some(header) {
    columns.are_same(@headings, header.headings)
  } else {
    columns.is_usual(@headings)
  }
}

// One is a known unit of its column, and the row is no reading, note or header. `named` has the
// quantities that each heading names.
fn are_units(cells: [Text], named: [List<Field>]) -> Bool {
  var has_unit = false
  for at, cell in cells.first_items(named.size) {
    // Salinity's unit may be written as 1 or 1e-3.
    if stamps.looks_like_time(cell) and named[at].any(it => it is not :salinity | :note) {
      return false
    }

    if share_any(columns.measured_in(cell), named[at]) { has_unit = true }
  }

  has_unit and cells.size > 1 and columns.naming_cells(cells).size < 3
}

fn share_any(one: [Field], other: [Field]) -> Bool { one.any(field => other.has(field)) }

// Between spaces a unit may be missing, or be two words. So a word goes to the next column that
// it's a unit of, or else to the one before if it's that one's, or else to the next.
fn aligned(words: [Text], named: [List<Field>]) -> List<Text> {
  var units = List<Text>()
  for word in words {
    measured = columns.measured_in(word)
    ahead = named[min(units.size, named.size)..].find_where(it => share_any(measured, it))
    if ahead is none and named.get(units.size - 1) is some(last) and share_any(measured, last) {
      units[units.size - 1] += " {word}"
    } else {
      units.grow_by(ahead else 0, "")
      units.push(word)
    }
  }

  units
}

// A later header needn't name everything, as it may call a column something else. But a note's row
// can name a quantity or two, and so can a remark that's cut at its spaces.
pub fn is_header(line: Str) -> Bool {
  if separators.is_reading(line) { return false }
  cells = headings_in(line)
  named = columns.naming_cells(cells).size
  if named == 4 { return true }
  named >= (if separators.of_line(line) == ' ' { 3 } else { 2 })
    and not cells.any(cell => stamps.looks_like_time(cell))
    and (cells.size >= 4 or cells.any(cell => columns.named_by(cell).has(:time)))
}

fn headings_in(line: Str) -> List<Text> {
  separator = separators.of_line(line)
  headings_of(separators.cells_of(line, separator), separator)
}

// Comments are blanked and not removed, so that the other lines keep their numbers. A header and
// its units just lose their #, so that they're read as they would be without it.
pub fn without_comments(lines: [Str]) -> List<Text> {
  var kept = lines.map(line => if line.is_blank() or is_comment(line) { "" } else { Text(line) })
  var end = 0
  while lines[end..].find_where(is_comment) is some(ahead) {
    comment = end + ahead
    start = (kept[..comment].find_last_where(line => separators.is_reading(line)) else -1) + 1
    end = comment + 1
    while end < kept.size and not separators.is_reading(kept[end]) { end += 1 }
    restore_header(lines[start..end], lines.get(end) else "", edit kept[start..end])
  }

  kept
}

// The lines before a reading have one header at most. A plain one wins, and then the last comment
// that could be one.
fn restore_header(lines: [Str], reading: Str, edit kept: [Text]) {
  at = kept.find_last_where(line => is_header(line))
    else (lines.find_last_where(
      line => is_comment(line) and could_head(unmarked(line, reading), reading)
    ) else return)
  if is_comment(lines[at]) { kept[at] = unmarked(lines[at], reading) }
  below = lines.get(at + 1) else return
  if not is_comment(below) { return }
  units = unmarked(below, kept[at])
  if is_units_of(kept[at], units) { kept[at + 1] = units }
}

fn is_comment(line: Str) -> Bool { line.starts_with("#") }

// A tab after the # ends an empty cell, unless that gives the line more cells than another has.
fn unmarked(comment: Str, other: Str) -> Text {
  line = comment.trim_start_chars(ascii_set("# "))
  if line.count("\t") > other.count("\t") { line.trim_prefix("\t") } else { line }
}

// A sentence may name all four quantities, but is seldom laid out as the readings are.
fn could_head(line: Str, reading: Str) -> Bool {
  [_, _, _, last] = columns.naming_cells(headings_in(line)) else return false
  separator = separators.of_line(reading)
  separator == separators.of_line(line) or last < separators.cells_of(reading, separator).size
}

// A comment may have a word or two that happen to be units, so half of its cells have to be.
fn is_units_of(header: Str, comment: Str) -> Bool {
  separator = separators.of_line(header)
  (names, cells) = (separators.cells_of(header, separator), separators.cells_of(comment, separator))
  known = cells.count(cell => not columns.measured_in(cell).is_empty())
  Header(names, cells, separator).row_count == 2
    and 2 * known >= cells.count(cell => not cell.is_empty())
}
