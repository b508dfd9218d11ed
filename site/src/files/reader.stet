// Reads a dive from pasted text or a file. A row that can't be used is left out and reported.
//
// The text is cut into rows (sheet.stet), and its header (headers.stet) says which column holds
// what (columns.stet). Each row is then read (cells.stet) and put on its day (days.stet). Last, the
// readings are put in order here, and any glitches are left out (glitches.stet).
import ../rules/dive { Dive, Note, Reading, Time }
import ./cells { Entry }
import ./columns { Columns }
import ./days
import ./glitches
import ./headers { Header }
import ./problems { Problem, Skip }
import ./separators
import ./sheet { Row }
import ./stamps

pub data Loaded { record: Dive, skips: List<Skip>, is_from_pressure: Bool = false }

pub fn read(text: Str) -> Loaded {
  lines = headers.without_comments(text.replace("\r\n", "\n").replace("\r", "\n").lines())
  rows = sheet.rows_of(lines)
  first = rows.first() else fail Problem.too_few_readings(none)
  header = if stamps.looks_like_time(first.cells[0]) { none } else { some(header_at(rows)) }
  layout = if header is some(found) { layout_of(found) } else { columns.usual }
  var entries = List<Entry>(), skips = List<Skip>(), next = header?.row_count else 0
  while next < rows.size {
    row = cells.with_whole_time(rows[next], layout)
    if cells.stamp_of(row, layout) is some(stamp) {
      if cells.entry_of(row, stamp, layout, edit skips) is some(entry) { entries.push(entry) }
    } else {
      skips.push(Skip { line: row.line, fault: :time })
      if headers.is_header(row.text) {
        later = header_at(rows[next..])
        if not later.repeats(header) { fail Problem.other_header(row.line) }
        next += later.row_count - 1
      }
    }

    next += 1
  }

  Loaded { ..assemble(entries, skips), is_from_pressure: layout.is_pressure }
}

// The header that some rows begin with. It needn't be separated as the readings are, and its units
// may be separated either way.
fn header_at(rows: [Row]) -> Header {
  own = separators.of_line(rows[0].text)
  split = rows.first_items(2).map(row => {
    if own == row.separator or not row.text.has(own) {
      row.cells
    } else {
      separators.cells_of(row.text, own)
    }
  })

  Header(split[0], split.get(1) else [], own)
}

fn layout_of(header: Header) -> Columns {
  columns.from_header(header.headings) catch problem { fail Problem.header(problem) }
}

fn assemble(entries: [Entry], take skips: List<Skip>) -> Loaded {
  times = days.times_of(entries)
  midnight = (times.min() else 0).floor_div(stamps.day) * stamps.day
  var readings = List<Reading>(), lines = List<Int>(), notes = List<Note>()
  for at in List.filled_by(times.size, i => i).sorted_by(i => times[i]) {
    entry = entries[at]
    time = Time.of(times[at] - midnight) else fail Problem.too_long
    if not entry.note.is_empty() { notes.push(Note { time, text: entry.note }) }
    (depth, water) = entry.sample else continue
    if readings.last()?.time == time {
      skips.push(Skip { line: entry.line, fault: :repeated })
    } else {
      readings.push(Reading { time, depth, water })
      lines.push(entry.line)
    }
  }

  steady = without_spikes(readings, lines, edit skips)
  skips.sort_by(skip => skip.line)
  record = Dive.of(steady, notes) else fail Problem.too_few_readings(skips.first())
  Loaded { record, skips }
}

fn without_spikes(readings: [Reading], lines: [Int], edit skips: List<Skip>) -> List<Reading> {
  var steady = List<Reading>()
  for i, is_glitch in glitches.find(readings) {
    if is_glitch {
      skips.push(Skip { line: lines[i], fault: :spike })
    } else {
      steady.push(readings[i])
    }
  }

  steady
}
