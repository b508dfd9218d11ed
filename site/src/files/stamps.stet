// Reads the times in a record, as milliseconds.
import time

pub const day = 24 * 3600 * 1000

// This is more seconds than any Unix time for thousands of years, and keeps sums from overflowing.
const most_seconds = 100_000_000_000.0

// A time is a number of seconds, a time of day, or a date and a time of day. A time of day is put
// on whichever day is nearest to `previous`, so that a dive can run past midnight.
pub fn read(cell: Str, previous: Int?) -> Int? {
  if not cell.has(':') { return seconds(cell) }
  if cell.replace("T", " ").cut(' ') is (date, some(rest)) { return dated(date, rest) }
  clock = try time_of_day(cell)
  clock + ((previous else clock) - clock + day / 2).floor_div(day) * day
}

// A time zone is ignored, so that times are shown as the crew wrote them.
fn dated(date: Str, rest: Str) -> Int? {
  calendar_day = try time.Date.parse(date.replace("/", "-"))
  clock = rest.trim()
  end = clock.bytes.find_where(byte => byte is 'Z' | '+' | '-' | ' ') else clock.size
  calendar_day.day_number() * day + (try time_of_day(clock[..end]))
}

fn time_of_day(cell: Str) -> Int? {
  parts = cell.split(':').list()
  if parts.size is not 2 | 3 { return none }
  (hours, minutes) = (try parts[0].parse_digits(10), try parts[1].parse_digits(10))
  rest = try seconds(parts.get(2) else "0")
  if hours > 999 or minutes > 59 or not 0 <= rest <= 60_000 { return none }
  (Int(hours) * 60 + Int(minutes)) * 60_000 + rest
}

fn seconds(cell: Str) -> Int? {
  number = try cell.to_float()
  if number.abs() > most_seconds { return none }
  (number * 1000.0).round().to_int()
}

test "each way of writing a time is read" {
  expect read("12.5", none) == 12_500
  expect read("9:05", none) == 32_700_000
  expect read("25:00:01.25", none) == day + 3_601_250
  expect read("1970-01-03T00:00:02+09:00", none) == 2 * day + 2000
  expect read("1970/01/03 00:01", none) == 2 * day + 60_000
}

test "a time of day goes on the nearest day" {
  expect read("00:00:01", day - 1000) == day + 1000
  expect read("23:59:59", day + 1000) == day - 1000
  expect read("09:00", 17 * 3_600_000) == 9 * 3_600_000
}

test "what isn't a time is refused" {
  cell = each("", "noon", "9:75", "9:00:-1", "1:2:3:4", "1e300", "2027-02-30 09:00", "9:00 PM")
  expect read(cell, none) is none
}
