// Works out which column of a record holds what.

pub table Field | names: [Str] {
  time          | ["time", "timestamp", "datetime", "elapsed", "seconds", "時刻"]
  depth         | ["depth", "深度", "水深"]
  temperature   | ["temperature", "temp", "水温"]
  salinity      | ["salinity", "sal", "psal", "saltiness", "塩分"]
  note          | ["note", "notes", "comment", "comments", "メモ", "備考"]
}

// A column in one of these would be read as a wrong number, with nothing to show for it.
table Field.foreign_units(self) -> [Str] {
  :time        => [
    "ms", "msec", "millis", "milliseconds", "min", "mins", "minute", "minutes", "h", "hr", "hrs",
    "hour", "hours", "days", "m:ss", "mm:ss", "min:sec", "ミリ秒", "分", "分:秒",
  ]
  :depth       => ["ft", "feet", "fathom", "fathoms", "km", "cm", "mm", "dbar"]
  :temperature => ["f", "°f", "℉", "degf", "fahrenheit", "k", "kelvin"]
  :salinity    => ["ms", "cm", "%"]
  :note        => []
}

// These add nothing to a name. Any other word may make it another quantity, as in "air temp".
const own_units: [Str] = ["s", "sec", "m", "metres", "meters", "c", "°c", "℃", "deg", "degc", "psu"]

const openers: [Str] = ["(", "[", "（"]
const closers: [Str] = [")", "]", "）"]

pub type HeaderProblem = missing(Field) | unclear(Field) | foreign_unit(heading: Text)

pub data Columns {
  time: Size,
  depth: Size,
  temperature: Size,
  salinity: Size,
  note: Size?,
  count: Size,
}

// The order of the columns in a record that has no header.
pub const usual = Columns { time: 0, depth: 1, temperature: 2, salinity: 3, note: 4, count: 5 }

pub fn from_header(headings: [Text]) -> Columns {
  Columns {
    time: position(headings, :time),
    depth: position(headings, :depth),
    temperature: position(headings, :temperature),
    salinity: position(headings, :salinity),
    note: best_match(headings, :note),
    count: headings.size,
  }
}

fn position(headings: [Text], field: Field) -> Size {
  at = best_match(headings, field) else fail HeaderProblem.missing(field)

  // One clock is as good as another, but two measurements may be of different things.
  has_rival = field != :time and headings.count(heading => is_heading_of(heading, field)) > 1
  if has_rival and not is_plain(headings[at], field) { fail HeaderProblem.unclear(field) }
  if words_of(headings[at]).any(word => field.foreign_units().has(word)) {
    fail HeaderProblem.foreign_unit(headings[at])
  }

  at
}

// A plain heading wins, and then the one whose name is earlier in the table.
fn best_match(headings: [Text], field: Field) -> Size? {
  for name in field.names {
    found = headings.find_where(heading => words_of(heading).has(name) and is_plain(heading, field))
    if found is not none { return found }
  }

  headings.find_where(heading => is_heading_of(heading, field))
}

fn is_heading_of(heading: Str, field: Field) -> Bool {
  words_of(heading).any(word => field.names.has(word))
}

fn is_plain(heading: Str, field: Field) -> Bool {
  words_of(heading).all(word => field.names.has(word) or own_units.has(word))
}

// "Depth (m)" and "depth_m" both have the words "depth" and "m".
fn words_of(heading: Str) -> List<Text> {
  var spaced = heading.lower_ascii()
  for mark in openers + closers + ["_", "/", ".", ","] { spaced = spaced.replace(mark, " ") }
  spaced.split(' ').list().filter(word => not word.is_empty()).map(word => Text(word))
}

// Where spaces separate the cells, they also cut a unit in brackets off from its heading.
pub fn with_units_joined(cells: [Text]) -> List<Text> {
  var headings = List<Text>(), is_in_unit = false
  for cell in cells {
    is_unit = is_in_unit or openers.any(mark => cell.starts_with(mark))
    if is_unit and not headings.is_empty() {
      headings[headings.size - 1] += " {cell}"
    } else {
      headings.push(cell)
    }

    if openers.any(mark => cell.contains(mark)) { is_in_unit = true }
    if closers.any(mark => cell.contains(mark)) { is_in_unit = false }
  }

  headings
}
