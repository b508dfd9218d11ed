// Works out which column of a record holds what.
import ./field_names { Field, is_heading_of, words_of }
import ./units { Unit, has_foreign_unit, telling_words }

pub type HeaderProblem = missing(Field) | unclear(Field) | foreign_unit(heading: Text)

pub data Columns {
  time: Size,
  depth: Size,
  temperature: Size,
  salinity: Size,
  note: Size?,
  count: Size,
  // Whether the depth's column holds decibars.
  is_pressure: Bool = false,
}

// The order of the columns in a record that has no header.
pub const usual = Columns { time: 0, depth: 1, temperature: 2, salinity: 3, note: 4, count: 5 }

pub fn from_header(headings: [Text]) -> Columns {
  (time, depth) = (position(headings, :time), depth_position(headings))
  Columns {
    time,
    depth,
    temperature: position(headings, :temperature),
    salinity: position(headings, :salinity),
    note: best_match(headings, :note),
    count: headings.size,
    is_pressure: not is_heading_of(headings[depth], :depth) or Unit.decibars.is_in(headings[depth]),
  }
}

// Whether a record with no header would be read the same under this one.
pub fn is_usual(headings: [Text]) -> Bool {
  found = from_header(headings) catch _ { return false }
  Columns { ..found, note: usual.note, count: usual.count } == usual
}

// The cells that name the time, the depth or pressure, the temperature and the salinity. One that
// names two of them counts once.
pub fn naming_cells(cells: [Text]) -> List<Size> {
  // A record may have thousands of comments, so only what a line mentions is looked for.
  line = cells.join(" ").lower_ascii()
  var found = List<Size>()
  for field in [Field.time, :depth, :pressure, :temperature, :salinity] {
    if not field.names.any(name => line.contains(name)) { continue }
    if field == :pressure and best_match(cells, :depth) is not none { continue }
    if best_match(cells, field) is some(at) and not found.has(at) { found.push(at) }
  }

  found.sorted()
}

// Pressure stands in for a depth in metres, and is never read beside one.
fn depth_position(headings: [Text]) -> Size {
  depths = headings.filter(heading => is_heading_of(heading, :depth))
  if depths.is_empty() and headings.any(heading => is_heading_of(heading, :pressure)) {
    return position(headings, :pressure)
  }

  has_metres = depths.any(heading => is_plain(heading, :depth) or Unit.metres.is_in(heading))
  in_decibars = headings.find_where(heading => is_just_depth_in_decibars(heading))
  if not has_metres and in_decibars is some(at) { at } else { position(headings, :depth) }
}

fn position(headings: [Text], field: Field) -> Size {
  at = best_match(headings, field) else fail HeaderProblem.missing(field)

  // One clock is as good as another, but two measurements may be of different things.
  has_rival = field != :time and headings.count(heading => is_heading_of(heading, field)) > 1
  if has_rival and not is_plain(headings[at], field) { fail HeaderProblem.unclear(field) }
  if has_foreign_unit(headings[at], field) { fail HeaderProblem.foreign_unit(headings[at]) }

  at
}

// A plain heading wins, and then the one whose name is earlier in the table.
fn best_match(headings: [Text], field: Field) -> Size? {
  for name in field.names {
    found = headings.find_where(heading => words_of(heading).has(name) and is_plain(heading, field))
    if found is not none { return found }
  }

  headings.find_where(heading => is_heading_of(heading, field))
}

// A plain heading has just the field's name, and perhaps a unit that adds nothing to it.
fn is_plain(heading: Str, field: Field) -> Bool {
  telling_words(heading).all(word => field.names.has(word))
}

fn is_just_depth_in_decibars(heading: Str) -> Bool {
  is_heading_of(heading, :depth)
    and words_of(heading).all(word => Field.depth.names.has(word) or Unit.decibars.plain.has(word))
}
