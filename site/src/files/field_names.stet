// Cuts a heading into words, and says which of a record's fields they name.

pub table Field | names: [Str] {
  time          | ["time", "timestamp", "datetime", "elapsed", "seconds", "時刻"]
  depth         | ["depth", "深度", "水深"]
  pressure      | ["pressure", "pres", "圧力"]
  temperature   | ["temperature", "temp", "水温"]
  salinity      | ["salinity", "sal", "psal", "saltiness", "塩分"]
  note          | ["note", "notes", "comment", "comments", "メモ", "備考"]
}

pub const openers: [Str] = ["(", "[", "（"]
pub const closers: [Str] = [")", "]", "）"]
const word_breaks = openers + closers + ["_", "/", ".", ","]

pub fn is_heading_of(heading: Str, field: Field) -> Bool { has_word(heading, field.names) }

pub fn named_by(heading: Str) -> List<Field> {
  Field.all.filter(field => is_heading_of(heading, field))
}

pub fn has_word(heading: Str, words: [Str]) -> Bool {
  words_of(heading).any(word => words.has(word))
}

// "Depth (m)" and "depth_m" both have the words "depth" and "m".
pub fn words_of(heading: Str) -> List<Text> {
  var spaced = heading.lower_ascii()
  for mark in word_breaks { spaced = spaced.replace(mark, " ") }
  spaced.split(' ').list().filter(word => not word.is_empty()).map(word => Text(word))
}
