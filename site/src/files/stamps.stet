// Reads the times in a record, as milliseconds.
import time

const hour = 3600 * 1000
pub const day = 24 * hour

// This is more seconds than any Unix time for thousands of years, and keeps sums from overflowing.
const most_seconds = 100_000_000_000.0

// A time of day that's further than this from another is nearly as close on the day before or
// after.
const longest_sure_step = 11 * hour

// A time of day could be on any day.
pub data Stamp { time: Int, is_time_of_day: Bool = false }

// A time is a number of seconds, a time of day, or a date and a time of day.
pub fn read(cell: Str) -> Stamp? {
  colon = cell.find(':') else return Stamp { time: try seconds(cell) }
  if cell.bytes[..colon].find_where(byte => byte is 'T' | ' ') is some(end) {
    date = try time.Date.parse(cell[..end].replace("/", "-"))
    clock = try time_of_day(cell[end + 1..].trim(), is_dated: true)
    return Stamp { time: date.day_number() * day + clock }
  }

  Stamp { time: try time_of_day(cell, is_dated: false), is_time_of_day: true }
}

// A time of day is put on whichever day is nearest to `other`, so that a dive can run past
// midnight.
pub fn Stamp.near(self, other: Int) -> Int {
  if not @is_time_of_day { return @time }
  @time + (other - @time + day / 2).floor_div(day) * day
}

pub fn Stamp.has_clear_day(self, other: Int) -> Bool {
  not @is_time_of_day or (@near(other) - other).abs() <= longest_sure_step
}

// Whether a cell is meant as a time, even if it can't be read as one.
pub fn looks_like_time(cell: Str) -> Bool {
  seconds(cell) is not none or (cell.has(':') and cell[0].is_digit())
}

pub fn is_am_or_pm(word: Str) -> Bool { hours_added_by(word) is not none }

// A time zone is ignored, so that times are shown as the crew wrote them. Any other word might
// change what the time means, so then it isn't read. It takes a date, or AM or PM, to rule out a
// unit such as the one in "1:30 min".
fn time_of_day(text: Str, is_dated: Bool) -> Int? {
  end = text.bytes.find_where(byte => byte is not '0'..='9' | ':' | '.')
    else return clock_reading(text)
  clock = try clock_reading(text[..end])
  words = words_of(text[end..])
  if not words.all(word => is_am_or_pm(word) or is_zone(word)) { return none }
  match words.filter_map(word => hours_added_by(word)) {
    [] if is_dated => clock
    [added] if hour <= clock < 13 * hour => clock % (12 * hour) + added * hour
    else => none
  }
}

// Spreadsheets may put a no-break space before PM, and a zone may follow it with no space at all.
fn words_of(text: Str) -> List<Text> {
  var spaced = text.replace("+", " +").replace("-", " -")
  for mark in ["\u{a0}", "\u{202f}", "(", ")"] { spaced = spaced.replace(mark, " ") }
  spaced.split(' ').list().filter(word => not word.is_empty()).map(word => Text(word))
}

// Punctuation doesn't count, and the last letter may be the zone Z.
fn hours_added_by(word: Str) -> Int? {
  match word.lower_ascii().bytes.filter(byte => byte is not '.' | ',' | ';' | '-').utf8_lossy() {
    "am" | "amz" => 0
    "pm" | "pmz" => 12
    else => none
  }
}

// Such as Z, +09:00, JST, ET, Asia/Tokyo or 日本時間, but not p, nachm. or 午後.
fn is_zone(word: Str) -> Bool {
  is_name = word[0] is 'A'..='Z' | 'a'..='z' and not word.ends_with(".")
  word[0] is 'Z' | '+' | '-'
    or word.starts_with("日本")
    or (is_name and (word.size > 2 or word.ends_with("T")))
}

fn clock_reading(text: Str) -> Int? {
  parts = text.split(':').list()
  if parts.size is not 2 | 3 { return none }
  (hours, minutes) = (try parts[0].parse_digits(10), try parts[1].parse_digits(10))
  rest = try seconds(parts.get(2) else "0")
  if hours > 999 or minutes > 59 or not 0 <= rest <= 60_000 { return none }
  (Int(hours) * 60 + Int(minutes)) * 60_000 + rest
}

fn seconds(cell: Str) -> Int? {
  number = try cell.to_float()
  if number.abs() > most_seconds { return none }
  (number * 1000.0).round().to_int()
}

test "each way of writing a time is read" {
  expect read("12.5")?.time == 12_500
  expect read("9:05")?.time == 32_700_000
  expect read("25:00:01.25")?.time == day + 3_601_250
  expect read("1970-01-03T00:00:02+09:00")?.time == 2 * day + 2000
  expect read("1970/01/03 00:01")?.time == 2 * day + 60_000
}

test "12 AM is midnight, and 12 PM is noon" {
  expect read("12:00 AM")?.time == 0 and read("12:00 PM")?.time == 12 * hour
  expect read("9:00 PM")?.time == 21 * hour
}

test "a zone is ignored" {
  zone = each(
    " UTC",
    " NZST",
    " ET",
    " Europe/Zurich",
    " America/Port-au-Prince",
    " GMT+0900 (日本標準時)",
  )
  expect read("1970-01-01 13:00:00{zone}")?.time == 13 * hour
}

test "a time of day goes on the nearest day" {
  expect read("00:00:01")?.near(day - 1000) == day + 1000
  expect read("23:59:59")?.near(day + 1000) == day - 1000
  expect read("09:00")?.near(17 * 3_600_000) == 9 * 3_600_000
}

test "what isn't a time is refused" {
  cell = each("", "noon", "9:75", "9:00:-1", "1:2:3:4", "1e300", "2027-02-30 09:00", "1:30 min")
  expect read(cell) is none
}
