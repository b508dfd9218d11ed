// Works out which column of a record holds what.

pub table Field | names: [Str] {
  time          | ["time", "timestamp", "datetime", "elapsed", "seconds", "時刻"]
  depth         | ["depth", "深度", "水深"]
  pressure      | ["pressure", "pres", "圧力"]
  temperature   | ["temperature", "temp", "水温"]
  salinity      | ["salinity", "sal", "psal", "saltiness", "塩分"]
  note          | ["note", "notes", "comment", "comments", "メモ", "備考"]
}

const metres: List<Str> = ["m", "metres", "meters"]
const decibars: List<Str> = ["dbar", "dbars", "db", "decibar", "decibars", "デシバール"]

// Either heading may be given to a length or to a pressure.
const foreign_depth_units: List<Str> = [
  "ft", "fathom", "fathoms", "km", "cm", "mm", "bar", "bars", "mbar", "mb", "millibar",
  "millibars", "pa", "hpa", "kpa", "mpa", "pascal", "pascals", "kilopascal", "kilopascals",
  "megapascal", "megapascals", "psi", "psia", "psig", "atm", "atmospheres", "torr", "mmhg", "inhg",
  "kg", "kgf", "fsw", "バール", "気圧", "foot", "cms", "kms",
]

// A column in one of these would be read as a wrong number, with nothing to show for it.
table Field.foreign_units(self) -> List<Str> {
  :time        => [
    "ms", "msec", "millis", "milliseconds", "min", "mins", "minute", "minutes", "h", "hr", "hrs",
    "hour", "hours", "days", "m:ss", "mm:ss", "min:sec", "ミリ秒", "分", "分:秒", "時", "時間",
    "doy", "jday", "yday", "yearday",
  ]
  :depth       => foreign_depth_units
  :pressure    => foreign_depth_units + metres + ["msw"]
  :temperature => ["f", "k"]
  :salinity    => ["ms", "cm", "%"]
  :note        => []
}

// So would one with any of these, even inside a word. Japanese has no spaces to set a unit off.
table Field.foreign_stems(self) -> List<Str> {
  :time               => ["hmm", "mmss", "時分", "日数"]
  :depth or :pressure => [
    "feet", "centimet", "kilomet", "millimet", "フィート", "ﾌｨｰﾄ", "呎", "センチ", "ｾﾝﾁ", "キロ",
    "ｷﾛ", "ミリ", "ｆｔ", "ｃｍ", "ｋｍ", "㎝", "㎞",
  ]
  :temperature        => [
    "fahr", "°f", "ºf", "˚f", "℉", "Ｆ", "degf", "deg-f", "degreef", "degreesf", "華氏", "カ氏",
    "ファーレンハイト", "kelvin", "ケルビン",
  ]
  :salinity or :note  => []
}

// A day is a unit, unless it's part of a date or of "time of day".
const days: [Str] = ["d", "day", "日"]
const months: [Str] = ["m", "mm", "mon", "month", "月"]

// These show that a row is one of units, and between spaces, which column each unit is under.
table Field.usual_units(self) -> List<Str> {
  :time        => ["s", "sec", "secs", "second", "seconds", "秒", "utc", "hh:mm:ss"]
  :depth       => metres + decibars + ["metre", "meter", "メートル"]
  :pressure    => decibars
  :temperature => ["c", "°c", "℃", "deg", "degc", "degree", "degrees", "celsius", "its-90"]
  :salinity    => ["psu", "ppt", "pss-78"]
  :note        => []
}

// These add nothing to a name. Any other word may make it another quantity, as in "air temp".
const own_units: [Str] = ["s", "sec", "m", "metres", "meters", "c", "°c", "℃", "deg", "degc", "psu"]

pub const openers: [Str] = ["(", "[", "（"]
pub const closers: [Str] = [")", "]", "）"]

pub type HeaderProblem = missing(Field) | unclear(Field) | foreign_unit(heading: Text)

pub data Columns {
  time: Size,
  depth: Size,
  temperature: Size,
  salinity: Size,
  note: Size?,
  count: Size,
  // Whether the depth's column holds decibars.
  is_pressure: Bool = false,
}

// The order of the columns in a record that has no header.
pub const usual = Columns { time: 0, depth: 1, temperature: 2, salinity: 3, note: 4, count: 5 }

pub fn from_header(headings: [Text]) -> Columns {
  (time, depth) = (position(headings, :time), depth_position(headings))
  Columns {
    time,
    depth,
    temperature: position(headings, :temperature),
    salinity: position(headings, :salinity),
    note: best_match(headings, :note),
    count: headings.size,
    is_pressure: not is_heading_of(headings[depth], :depth) or has_word(headings[depth], decibars),
  }
}

// Whether a record with no header would be read the same under this one.
pub fn is_usual(headings: [Text]) -> Bool {
  found = from_header(headings) catch _ { return false }
  Columns { ..found, note: usual.note, count: usual.count } == usual
}

// Capitals, brackets and the usual units make no difference.
pub fn are_same(one: [Text], other: [Text]) -> Bool {
  one.map(heading => telling_words(heading)) == other.map(heading => telling_words(heading))
}

fn telling_words(heading: Str) -> List<Text> {
  words_of(heading).filter(word => not plain_units(heading).has(word))
}

fn plain_units(heading: Str) -> [Str] {
  if is_heading_of(heading, :pressure) { decibars } else { own_units }
}

// The cells that name the time, the depth or pressure, the temperature and the salinity. One that
// names two of them counts once.
pub fn naming_cells(cells: [Text]) -> List<Size> {
  // A record may have thousands of comments, so only what a line mentions is looked for.
  line = cells.join(" ").lower_ascii()
  var found = List<Size>()
  for field in [Field.time, :depth, :pressure, :temperature, :salinity] {
    if not field.names.any(name => line.contains(name)) { continue }
    if field == :pressure and best_match(cells, :depth) is not none { continue }
    if best_match(cells, field) is some(at) and not found.has(at) { found.push(at) }
  }

  found.sorted()
}

pub fn named_by(heading: Str) -> List<Field> {
  Field.all.filter(field => is_heading_of(heading, field))
}

// The quantities that a cell has a known unit of, whether or not that unit can be read.
pub fn measured_in(cell: Str) -> List<Field> {
  Field.all.filter(field => has_word(cell, field.usual_units()) or has_foreign_unit(cell, field))
}

// Pressure stands in for a depth in metres, and is never read beside one.
fn depth_position(headings: [Text]) -> Size {
  depths = headings.filter(heading => is_heading_of(heading, :depth))
  if depths.is_empty() and headings.any(heading => is_heading_of(heading, :pressure)) {
    return position(headings, :pressure)
  }

  has_metres = depths.any(heading => is_plain(heading, :depth) or has_word(heading, metres))
  in_decibars = headings.find_where(heading => {
    is_heading_of(heading, :depth) and is_just(heading, :depth, decibars)
  })

  if not has_metres and in_decibars is some(at) { at } else { position(headings, :depth) }
}

fn position(headings: [Text], field: Field) -> Size {
  at = best_match(headings, field) else fail HeaderProblem.missing(field)

  // One clock is as good as another, but two measurements may be of different things.
  has_rival = field != :time and headings.count(heading => is_heading_of(heading, field)) > 1
  if has_rival and not is_plain(headings[at], field) { fail HeaderProblem.unclear(field) }
  if has_foreign_unit(headings[at], field) { fail HeaderProblem.foreign_unit(headings[at]) }

  at
}

fn has_foreign_unit(heading: Str, field: Field) -> Bool {
  lower = heading.lower_ascii()
  has_word(heading, field.foreign_units())
    or field.foreign_stems().any(stem => lower.contains(stem))
    or (field == :time and is_in_days(heading))
}

fn is_in_days(heading: Str) -> Bool {
  has_word(heading, days)
    and not (has_word(heading, months) or words_of(heading).join(" ").contains("of day"))
}

// A plain heading wins, and then the one whose name is earlier in the table.
fn best_match(headings: [Text], field: Field) -> Size? {
  for name in field.names {
    found = headings.find_where(heading => words_of(heading).has(name) and is_plain(heading, field))
    if found is not none { return found }
  }

  headings.find_where(heading => is_heading_of(heading, field))
}

fn is_heading_of(heading: Str, field: Field) -> Bool { has_word(heading, field.names) }

fn has_word(heading: Str, words: [Str]) -> Bool { words_of(heading).any(word => words.has(word)) }

fn is_plain(heading: Str, field: Field) -> Bool {
  is_just(heading, field, if field == :pressure { decibars } else { own_units })
}

fn is_just(heading: Str, field: Field, units: [Str]) -> Bool {
  words_of(heading).all(word => field.names.has(word) or units.has(word))
}

// "Depth (m)" and "depth_m" both have the words "depth" and "m".
fn words_of(heading: Str) -> List<Text> {
  var spaced = heading.lower_ascii()
  for mark in openers + closers + ["_", "/", ".", ","] { spaced = spaced.replace(mark, " ") }
  spaced.split(' ').list().filter(word => not word.is_empty()).map(word => Text(word))
}
