// Reads a dive from pasted text or a file. A row that can't be used is left out and reported.
//
// The text is cut into rows (sheet.stet), and its header (headers.stet) says which column holds
// what (columns.stet). Each row is then read (cells.stet) and put on its day (days.stet). Last, the
// readings are put in order here, and any glitches are left out (glitches.stet).
import ../rules/dive { Dive, Note, Reading, Time }
import ./cells { Entry }
import ./columns
import ./days
import ./glitches
import ./headers
import ./problems { Problem, Skip }
import ./sheet
import ./stamps

pub data Loaded { record: Dive, skips: List<Skip>, is_from_pressure: Bool = false }

pub fn read(text: Str) -> Loaded {
  lines = headers.without_comments(text.replace("\r\n", "\n").replace("\r", "\n").lines())
  rows = sheet.rows_of(lines)
  if rows.is_empty() { fail Problem.too_few_readings(none) }
  header = headers.first(rows)
  layout = if header is some(found) { found.layout() } else { columns.usual }
  var entries = List<Entry>(), skips = List<Skip>(), next = header?.row_count() else 0
  while next < rows.size {
    row = cells.with_whole_time(rows[next], layout)
    if cells.stamp_of(row, layout) is some(stamp) {
      if cells.entry_of(row, stamp, layout, edit skips) is some(entry) { entries.push(entry) }
      next += 1
    } else {
      // A header that's repeated is reported as one bad row, even if it has a row of units.
      skips.push(Skip { line: row.line, fault: :time })
      next += headers.repeat_at(rows[next..], header)?.row_count() else 1
    }
  }

  Loaded { ..assemble(entries, skips), is_from_pressure: layout.is_pressure }
}

fn assemble(entries: [Entry], take skips: List<Skip>) -> Loaded {
  times = days.times_of(entries)
  midnight = (times.min() else 0).floor_div(stamps.day) * stamps.day
  var readings = List<Reading>(), lines = List<Int>(), notes = List<Note>()
  for at in List.filled_by(times.size, i => i).sorted_by(i => times[i]) {
    entry = entries[at]
    time = Time.of(times[at] - midnight) else fail Problem.too_long
    if not entry.note.is_empty() { notes.push(Note { time, text: entry.note }) }
    (depth, water) = entry.sample else continue
    if readings.last()?.time == time {
      skips.push(Skip { line: entry.line, fault: :repeated })
    } else {
      readings.push(Reading { time, depth, water })
      lines.push(entry.line)
    }
  }

  steady = without_spikes(readings, lines, edit skips)
  skips.sort_by(skip => skip.line)
  record = Dive.of(steady, notes) else fail Problem.too_few_readings(skips.first())
  Loaded { record, skips }
}

fn without_spikes(readings: [Reading], lines: [Int], edit skips: List<Skip>) -> List<Reading> {
  var steady = List<Reading>()
  for i, is_glitch in glitches.find(readings) {
    if is_glitch {
      skips.push(Skip { line: lines[i], fault: :spike })
    } else {
      steady.push(readings[i])
    }
  }

  steady
}
