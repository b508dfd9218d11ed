// How quantities are written on the page.
import ./rules/band { Band }
import ./rules/dive { mm_per_metre, parts_per_unit }
import ./rules/seawater { TemperatureKind }

// The hours keep counting past midnight, so that times stay in order.
pub fn clock(time: Int) -> Text {
  total = (time + 500) / 1000
  "{(total / 3600).zero_pad(2)}:{(total / 60 % 60).zero_pad(2)}:{(total % 60).zero_pad(2)}"
}

pub fn duration(milliseconds: Int) -> Text {
  total = (milliseconds + 500) / 1000
  if milliseconds < 1000 { return "under 1 s" }
  if total < 60 { return "{total} s" }
  if total < 3600 { return "{total / 60} min {(total % 60).zero_pad(2)} s" }
  minutes = (total + 30) / 60
  "{minutes / 60} h {(minutes % 60).zero_pad(2)} min"
}

pub fn seconds(milliseconds: Int) -> Text { "{(F64(milliseconds) / 1000.0).to_fixed(1)} s" }

pub fn metres(count: Int) -> Text { "{count.with_commas()} m" }

pub fn depth(millimetres: Int) -> Text { metres((millimetres + mm_per_metre / 2) / mm_per_metre) }

pub fn depths(range: Band) -> Text {
  if range.thickness() == 0 { return metres(range.top) }
  "{range.top.with_commas()}–{metres(range.bottom)}"
}

// A temperature, a salinity or a density, to three places.
pub fn quantity(parts: Int) -> Text {
  thousandths = (parts.abs() * 1000 + parts_per_unit / 2) / parts_per_unit
  sign = if parts < 0 and thousandths > 0 { "−" } else { "" }
  "{sign}{thousandths / 1000}.{(thousandths % 1000).zero_pad(3)}"
}

pub fn degrees(parts: Int) -> Text { "{quantity(parts)} °C" }

// For a heading that has little room.
pub table temperature(kind: TemperatureKind) -> Str {
  :as_measured => "Temperature"
  :potential   => "Potential temp."
}

pub fn change(parts: Int) -> Text {
  text = quantity(parts)
  if parts > 0 and text != "0.000" { "+{text}" } else { text }
}

expect clock(9 * 3_600_000 + 59_500) == "09:01:00" and clock(25 * 3_600_000) == "25:00:00"

expect [999, 59_499, 59_500, 7_199_000].map(duration)
  == ["under 1 s", "59 s", "1 min 00 s", "2 h 00 min"]

expect depths(Band { top: 990, bottom: 1200 }) == "990–1,200 m" and depth(1500) == "2 m"
expect [-4, -5, 4, 12_345].map(change) == ["0.000", "−0.001", "0.000", "+1.235"]
