// The units that a heading may have: the usual ones, which are read, and the foreign ones, which
// get a dive refused. A unit that's in neither table is taken for the usual one.
import ./field_names { Field, has_word, words_of }

// Either kind of spelling shows that a row is one of units, and which column a unit is under. Only
// a `plain` one decides anything else: it adds nothing to a heading's name (see `telling_words`),
// and it says whether a depth is in metres or in decibars.
pub table Unit | plain: [Str]                    | other: [Str] {
  seconds      | ["s", "sec"]                    | ["secs", "second", "seconds", "秒", "utc", "hh:mm:ss"]
  metres       | ["m", "metres", "meters"]       | ["metre", "meter", "メートル"]
  decibars     | ["dbar", "dbars", "db", "decibar", "decibars", "デシバール"] | []
  celsius      | ["c", "°c", "℃", "deg", "degc"] | ["degree", "degrees", "celsius", "its-90"]
  psu          | ["psu"]                         | ["ppt", "pss-78"]
}

table usual_units(field: Field) -> List<Unit> {
  :time        => [:seconds]
  :depth       => [:metres, :decibars]
  :pressure    => [:decibars]
  :temperature => [:celsius]
  :salinity    => [:psu]
  :note        => []
}

// A column in a foreign unit would be read as a wrong number, with nothing to show for it. A stem
// counts even inside a word, since Japanese has no spaces to set a unit off.
data Foreign { words: List<Str> = [], stems: List<Str> = [] }

table foreign_units(field: Field) -> Foreign {
  :time        => foreign_times
  :depth       => foreign_depths
  :pressure    => foreign_pressures
  :temperature => foreign_temperatures
  :salinity    => Foreign { words: ["ms", "cm", "%"] }
  :note        => Foreign {}
}

const foreign_times = Foreign {
  words: [
    "ms", "msec", "millis", "milliseconds", "min", "mins", "minute", "minutes", "h", "hr", "hrs",
    "hour", "hours", "days", "m:ss", "mm:ss", "min:sec", "ミリ秒", "分", "分:秒", "時", "時間",
    "doy", "jday", "yday", "yearday",
  ],
  stems: ["hmm", "mmss", "時分", "日数"],
}

// A depth's heading may be given to a length or to a pressure, and so may a pressure's.
const foreign_depths = Foreign {
  words: [
    "ft", "fathom", "fathoms", "km", "cm", "mm", "bar", "bars", "mbar", "mb", "millibar",
    "millibars", "pa", "hpa", "kpa", "mpa", "pascal", "pascals", "kilopascal", "kilopascals",
    "megapascal", "megapascals", "psi", "psia", "psig", "atm", "atmospheres", "torr", "mmhg",
    "inhg", "kg", "kgf", "fsw", "バール", "気圧", "foot", "cms", "kms",
  ],
  stems: [
    "feet", "centimet", "kilomet", "millimet", "フィート", "ﾌｨｰﾄ", "呎", "センチ", "ｾﾝﾁ", "キロ",
    "ｷﾛ", "ミリ", "ｆｔ", "ｃｍ", "ｋｍ", "㎝", "㎞",
  ],
}

const foreign_pressures = Foreign {
  ..foreign_depths,
  words: foreign_depths.words + Unit.metres.plain + ["msw"],
}

const foreign_temperatures = Foreign {
  words: ["f", "k"],
  stems: [
    "fahr", "°f", "ºf", "˚f", "℉", "Ｆ", "degf", "deg-f", "degreef", "degreesf", "華氏", "カ氏",
    "ファーレンハイト", "kelvin", "ケルビン",
  ],
}

// Whether a heading has one of this unit's plain spellings.
pub fn Unit.is_in(self, heading: Str) -> Bool { has_word(heading, @plain) }

const plain_but_decibars =
  Unit.all.filter(unit => unit != :decibars).flat_map(unit => unit.plain.list())

// A heading's words, without those that add nothing to its name. Any that's left may make it
// another quantity, as in "air temp". Decibars add nothing to a pressure, but do change a depth.
pub fn telling_words(heading: Str) -> List<Text> {
  words = words_of(heading)
  is_pressure = words.any(word => Field.pressure.names.has(word))
  silent = if is_pressure { Unit.decibars.plain } else { plain_but_decibars[..] }
  words.filter(word => not silent.has(word))
}

// The fields that a cell has a known unit of, whether it's usual or foreign.
pub fn measured_in(cell: Str) -> List<Field> {
  words = words_of(cell)
  Field.all.filter(field => {
    usual_units(field).any(unit => words.any(word => unit.plain.has(word) or unit.other.has(word)))
      or has_foreign_unit(cell, field)
  })
}

pub fn has_foreign_unit(heading: Str, field: Field) -> Bool {
  (foreign, lower) = (foreign_units(field), heading.lower_ascii())
  has_word(heading, foreign.words)
    or foreign.stems.any(stem => lower.contains(stem))
    or (field == :time and is_in_days(heading))
}

// A day is a unit, unless it's part of a date or of "time of day".
fn is_in_days(heading: Str) -> Bool {
  if not has_word(heading, ["d", "day", "日"]) { return false }
  is_date = has_word(heading, ["m", "mm", "mon", "month", "月"])
  not is_date and not words_of(heading).join(" ").contains("of day")
}
