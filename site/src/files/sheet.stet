// Cuts a record's lines into rows of cells.
import csv { Separator }
import ./problems { Problem }
import ./separators { has_measurements, single_spaced }

// A row's cells, the line that it starts on, and its text as it was written.
pub data Row { line: Int, cells: List<Text>, text: Text, separator: Separator }

// Blank lines give no rows.
pub fn rows_of(take lines: List<Text>) -> List<Row> {
  separator = separators.of_record(lines)
  tidy = if separator == ' ' { lines.map(line => single_spaced(line)) } else { lines }
  leniency = csv.Leniency { quotes: :allow_stray, trim_around_quotes: separator != ' ' }
  repaired = csv.repair(tidy.join("\n"), separator, leniency)
  var reader = csv.reader(repaired, separator), rows = List<Row>()
  while reader.next() catch problem { fail Problem.malformed(problem.line) } {
    cells = reader.row.map(cell => Text(cell.trim()))
    if cells.all(cell => cell.is_empty()) { continue }
    breaks = reader.row.sum(cell => cell.bytes.count(byte => byte == '\n'))
    written = tidy[reader.line - 1..reader.line + breaks]

    // A quoted note may have several lines, but one that takes in a reading wasn't meant to.
    if written[1..].any(line => has_measurements(line, separator)) {
      fail Problem.malformed(reader.line)
    }

    rows.push(Row { line: reader.line, cells, text: written.join("\n"), separator })
  }

  rows
}

// The cells from one on, as they were written, without any empty ones at either end.
pub fn Row.text_from(self, at: Size) -> Text {
  inside_cells = @cells[..at].sum(before => before.bytes.count(byte => byte == @separator))
  parts = @text.split(@separator).list()[at + inside_cells..]
  filled = List.filled_by(parts.size, i => i).filter(i => not parts[i].trim().is_empty())
  parts[filled[0]..=filled[filled.size - 1]].join("{Char(@separator)}").trim()
}
