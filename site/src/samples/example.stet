// A dive that's short enough to read, to show how a pasted one is laid out. It has three layers, a
// hover, a small climb, and a thermometer that's one row late.
import ../words

const seconds_per_row = 5
const start = 9 * 3600

// Each leg has the depth that it ends at, its number of rows, and a note for its last row.
const legs: [(Int, Int, Str)] = [
  (0, 1, "Leaving the surface"),
  (50, 10, "Stopping to film a jelly"),
  (50, 12, ""),
  (80, 6, ""),
  (60, 4, "Back up for a second look"),
  (120, 12, "On the bottom"),
  (120, 10, "Leaving the bottom"),
  (0, 24, "Surfaced"),
]

pub fn text() -> Text {
  var lines = "time,depth,temperature,salinity,note\n", depth = 0, row = 0
  for (target, count, note) in legs {
    stride = (target - depth) / count
    for i in 1..=count {
      (temperature, _) = water_at(depth)
      depth += stride
      (_, salinity) = water_at(depth)
      time = words.clock((start + row * seconds_per_row) * 1000)
      lines.add("{time},{depth},{temperature},{salinity},{if i == count { note } else { "" }}\n")
      row += 1
    }
  }

  lines
}

table water_at(depth: Int) -> (Str, Str) {
  0..=35  => ("18.00", "34.60")
  36..=85 => ("15.00", "34.50")
  else    => ("11.00", "34.30")
}
