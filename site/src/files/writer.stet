// The CSV files that can be downloaded.
import csv
import ../rules/dive { Dive, Water, mm_per_metre, parts_per_unit }
import ../rules/layer_rows { LayerRow }
import ../rules/seawater { TemperatureKind }
import ../rules/visit_rows { VisitRow }
import ../words

pub fn layers(rows: [LayerRow], kind: TemperatureKind) -> Text {
  temperature = if kind == :potential { "potential_temperature" } else { "temperature" }
  header: List<Text> = [
    "name",
    "top_m",
    "bottom_m",
    "mean_{temperature}_c",
    "mean_salinity",
    "{temperature}_change_c",
    "salinity_change",
    "mean_sigma_theta",
    "sigma_theta_change",
    "by_hand",
  ]
  as_csv(header, rows.map(row => {
    amounts: List<Text> = [quantity(row.temperature), quantity(row.salinity)]
    place: List<Text> = [row.name.replace("–", "-"), "{row.depths.top}", "{row.depths.bottom}"]
    density = quantity(row.density)
    if row.is_boundary {
      place + ["", ""] + amounts + ["", density, ""]
    } else {
      place + amounts + ["", "", density, "", if row.is_by_hand { "yes" } else { "" }]
    }
  }))
}

pub fn visits(rows: [VisitRow]) -> Text {
  header: List<Text> = [
    "visit", "entered", "left", "seconds", "phase", "course", "has_gap", "notes",
  ]
  as_csv(header, rows.map(row => [
    "{row.number}",
    words.clock(row.entered),
    words.clock(row.left),
    "{row.duration / 1000}",
    row.phase,
    row.course,
    if row.has_gap { "yes" } else { "no" },
    row.notes.map(note => "{words.clock(note.time)} {note.text}").join(" / "),
  ]))
}

// A blank metre has a row, with empty cells.
pub fn profile(measured: [Water?], potential: [Water?], densities: [Int?]) -> Text {
  header: List<Text> = [
    "depth_m", "temperature_c", "salinity", "potential_temperature_c", "sigma_theta",
  ]
  as_csv(header, List.filled_by(measured.size, metre => {
    (some(water), some(converted), some(density)) =
      (measured[metre], potential[metre], densities[metre]) else return ["{metre}", "", "", "", ""]
    [
      "{metre}",
      quantity(water.temperature),
      quantity(water.salinity),
      quantity(converted.temperature),
      quantity(density),
    ]
  }))
}

// The page can open this again.
pub fn record(whole: Dive) -> Text {
  readings: List<List<Text>> = whole.readings.map(reading => [
    seconds(reading.time),
    (F64(reading.depth) / F64(mm_per_metre)).to_fixed(3),
    quantity(reading.water.temperature),
    quantity(reading.water.salinity),
    "",
  ])

  notes: List<List<Text>> = whole.notes.map(note => [seconds(note.time), "", "", "", note.text])
  as_csv(["time_s", "depth_m", "temperature_c", "salinity", "note"], readings + notes)
}

fn seconds(time: Int) -> Text { (F64(time) / 1000.0).without_exponent() }
fn quantity(parts: Int) -> Text { (F64(parts) / F64(parts_per_unit)).to_fixed(4) }

// A note may have come from anyone, so a spreadsheet mustn't run it as a formula.
fn as_csv(header: [Text], rows: [List<Text>]) -> Text {
  has_notes = header.any(name => name.starts_with("note"))
  var out = if has_notes { csv.Writer.for_people(',') } else { csv.Writer.for_programs(',') }
  out.write_row(header)
  for row in rows { out.write_row(row) }
  out.take_text()
}
