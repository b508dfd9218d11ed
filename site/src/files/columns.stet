// Works out which column of a record holds what.

pub table Field | names: [Str] {
  time          | ["time", "timestamp", "datetime", "elapsed", "seconds", "時刻"]
  depth         | ["depth", "深度", "水深"]
  temperature   | ["temperature", "temp", "水温"]
  salinity      | ["salinity", "sal", "psal", "saltiness", "塩分"]
  note          | ["note", "notes", "comment", "comments", "メモ", "備考"]
}

// A column in one of these would be read as a wrong number, with nothing to show for it.
const foreign_units: [Str] = [
  "ms", "min", "mins", "minutes", "h", "hr", "hours", "days", "ft", "feet", "km", "cm", "mm", "f",
  "°f", "degf", "k",
]

pub type HeaderProblem = missing(Field) | foreign_unit(heading: Text)

pub data Columns {
  time: Size,
  depth: Size,
  temperature: Size,
  salinity: Size,
  note: Size?,
  count: Size,
}

// The order of the columns in a record that has no header.
pub const usual = Columns { time: 0, depth: 1, temperature: 2, salinity: 3, note: 4, count: 5 }

pub fn from_header(headings: [Text]) -> Columns {
  Columns {
    time: position(headings, :time),
    depth: position(headings, :depth),
    temperature: position(headings, :temperature),
    salinity: position(headings, :salinity),
    note: headings.find_where(heading => is_heading_of(heading, :note)),
    count: headings.size,
  }
}

fn position(headings: [Text], field: Field) -> Size {
  at = headings.find_where(heading => is_heading_of(heading, field))
    else fail HeaderProblem.missing(field)
  if words_of(headings[at]).any(word => foreign_units.has(word)) {
    fail HeaderProblem.foreign_unit(headings[at])
  }

  at
}

fn is_heading_of(heading: Str, field: Field) -> Bool {
  words_of(heading).any(word => field.names.has(word))
}

// "Depth (m)" and "depth_m" both have the words "depth" and "m".
fn words_of(heading: Str) -> List<Text> {
  var spaced = heading.lower_ascii()
  for mark in ["_", "(", ")", "[", "]", "（", "）", "/", "."] { spaced = spaced.replace(mark, " ") }
  spaced.split(' ').list().map(word => Text(word))
}
