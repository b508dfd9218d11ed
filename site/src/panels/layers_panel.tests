import test_tabs { BrowserTab, css, open_tab }
import ../files/writer
import ../rules/flight { down_a_gentle_slope, hiss, there_and_back }
import ../rules/round_trip { RoundTrip, Way, gap }
import ../rules/seas { level_between, sea_through }
import ../steps { layer_depths, listed_rows, open_example, open_file, open_record, paste_dive }

with test_tabs

const warnings = css(".details .warning")

test "the example's layers and boundaries are listed from the top down" {
  tab = open_example()
  tab.click("Layers")
  expect tab.texts(listed_rows) == [
    "Layer 1 0–35 m 35 m 18.000 °C 34.600 24.967",
    "Boundary 1–2 35–40 m 5 m −3.000 °C −0.100 +0.622",
    "Layer 2 40–85 m 45 m 15.000 °C 34.500 25.589",
    "Boundary 2–3 85–90 m 5 m −4.000 °C −0.200 +0.644",
    "Layer 3 90–120 m 30 m 11.000 °C 34.300 26.233",
  ]

  tab.click("Boundary 1–2")
  expect tab.is_visible("2 visits to 35–40 m") and tab.is_enabled("All depths")
  expect tab.texts(css(".layers [aria-current=true]")) == ["Boundary 1–2"]
}

// The thermometer is 5 m behind. So it puts the step 5 m too deep going down, and 5 m too shallow
// coming up, while salinity has it in the right place.
test "an uncorrected lag smears the boundaries" {
  tab = open_example()
  tab.click("Layers")
  tab.click("Correct a lag of 5.0 s")
  expect tab.texts(listed_rows)[1] == "Boundary 1–2 30–45 m 15 m −3.000 °C −0.100 +0.622"
  tab.type("Measured from", "descent")
  expect tab.texts(listed_rows)[1] == "Boundary 1–2 35–45 m 10 m −3.000 °C −0.100 +0.622"
  tab.type("Measured from", "ascent")
  expect tab.texts(listed_rows)[1] == "Boundary 1–2 30–40 m 10 m −3.000 °C −0.100 +0.622"
}

test "a lag that isn't the estimate is given beside it, for as long as it's in use" {
  set_time_limit(120s)
  trip = RoundTrip { ocean: level_between(400, 500, 100_000), delay: 6s }
  tab = open_record(trip.record())
  tab.click("Layers")
  expect tab.count(warnings) == 0

  risk = "A wrong lag can carry a hover’s temperature into the metres beside it."
  tab.click("Correct a lag of 6.0 s")
  expect tab.texts(warnings) == ["The layers use a lag of 0.0 s, but the estimate is 6.0 s. {risk}"]

  tab.click("Thermometer lag")
  tab.type("Lag to correct", "10000")
  tab.click("Layers")
  expect tab.texts(warnings)
    == ["The layers use a lag of 10.0 s, but the estimate is 6.0 s. {risk}"]

  tab.click("Thermometer lag")
  tab.click("Use the estimate")
  tab.click("Layers")
  expect tab.count(warnings) == 0
}

test "with no estimate, the layers say nothing of a lag that was chosen" {
  tab = open_tab("/")
  paste_dive(tab, "0,0,20,34\n10,20,15,34\n20,40,10,34")
  tab.click("Thermometer lag")
  tab.type("Lag to correct", "2500")
  tab.click("Layers")
  expect tab.is_checked("Correct a lag of 2.5 s") and tab.count(warnings) == 0
}

test "an estimate of no lag is in use while the correction is off" {
  tab = open_tab("/")
  paste_dive(tab, "0,0,20,34\n200,20,15,34\n400,40,10,34\n600,20,15,34\n800,0,20,34")
  tab.click("Thermometer lag")
  tab.type("Lag to correct", "100")
  tab.click("Layers")
  expect tab.has_text(warnings, "a lag of 0.1 s, but the estimate is 0.0 s.")
  tab.click("Correct a lag of 0.1 s")
  expect tab.count(warnings) == 0
}

test "the settings decide what counts as a layer" {
  tab = open_example()
  tab.click("Layers")
  tab.type("Thinnest layer", "50 m")
  expect tab.count(listed_rows) == 0
    and tab.has_text(css(".layers"), "No water is that well mixed.")
  tab.type("Thinnest layer", "20 m")
  tab.type("Temperature spread", "0.200 °C")
  tab.type("Salinity spread", "0.002")
  expect tab.count(listed_rows) == 5
  expect [tab.value("Temperature spread"), tab.value("Salinity spread")] == ["2000", "20"]
}

// The step is between 20 and 40 m going down, and between 60 and 80 m coming up.
test "a step that moved during the dive doesn't make a layer of its own" {
  tab = open_tab("/")
  paste_dive(tab, """
    0,0,20,35
    600,20,20,35
    1200,40,10,34
    1800,60,10,34
    2400,80,10,34
    3000,100,10,34
    3600,80,10,34
    4200,60,20,35
    4800,40,20,35
    5400,20,20,35
    6000,0,20,35
    """)
  tab.click("Layers")
  expect tab.texts(listed_rows) == [
    "Layer 1 0–20 m 20 m 20.000 °C 35.000 24.763",
    "Layer 2 80–100 m 20 m 10.000 °C 34.000 26.173",
  ]
  expect tab.has_text(warnings, "disagree about 1 possible layer,")
  tab.type("Measured from", "descent")
  expect tab.texts(listed_rows).last() == "Layer 2 40–100 m 60 m 10.000 °C 34.000 26.173"
  expect tab.count(warnings) == 0
}

test "a layer that the descent partly missed is listed whole, or else warned of" {
  set_time_limit(120s)
  stopped = RoundTrip {
    ocean: level_between(900, 1000, 40_000),
    down: Way { stop: 940 },
    warmer: 160,
  }

  tab = open_record(stopped.record())
  tab.click("Layers")
  expect tab.texts(css(".summary dd"))[1] == "15 min 40 s"
  expect tab.texts(listed_rows) == ["Layer 1 898–1,000 m 102 m 4.013 °C 34.500 27.395"]
  expect tab.count(warnings) == 0

  apart = RoundTrip { ocean: level_between(400, 500, 100_000), down: gap(450, 520), warmer: 300 }
  open_file(tab, writer.record(apart.record()))
  expect tab.count(listed_rows) == 0 and tab.has_text(warnings, "disagree about 1 possible layer,")
}

// The water is 18 °C down to 40 m and 12 °C from 45 m, but 0.014 °C warmer at 20 m, where the crew
// stops for ten minutes. That fades out over 5 m each way, so it adds 0.07 °C over 41 metres. By
// time, the layer's mean would be 18.012 °C. The thermometer is one row late.
test "a hover has no extra weight in a layer's mean while a lag is corrected" {
  metres = List.filled_by(33, row => 80 - (row - 16).abs() * 5)
  track = metres[..4] + List.filled(120, 20) + metres[4..]
  lines = List.filled_by(track.size, row => {
    felt = track[max(row - 1, 0)]
    "{row * 5},{track[row]},{if felt == 20 { "18.014" } else if felt <= 40 { "18" } else { "12" }},34"
  })

  tab = open_tab("/")
  paste_dive(tab, lines.join("\n"))
  tab.click("Layers")
  expect tab.is_checked("Correct a lag of 5.0 s")
  expect tab.texts(listed_rows)[0] == "Layer 1 0–40 m 40 m 18.002 °C 34.000 24.508"
}

test "a layer with a rounded edge is listed" {
  tab = open_tab("/")
  paste_dive(tab, """
    time,depth,temperature,salinity
    0,0,16.000,34.5
    10,10,15.020,34.5
    16,16,15.000,34.5
    36,36,15.000,34.5
    46,46,14.000,34.5
    """)
  tab.click("Layers")
  expect tab.texts(listed_rows) == ["Layer 1 15–36 m 21 m 15.000 °C 34.500 25.588"]
}

test "in a window of any width, no column of figures stands off from the one before it" {
  tab = open_example()
  tab.click("Layers")
  for width in [1920, 769, 1090, 1120, 1280, 3000] {
    tab.resize(width, 1000)
    widths = tab.bounding_boxes(css(".layers th")).map(box => box.width)
    expect widths.size == 6 and widths[1..].all(it => 70.0 <= it <= 125.0)
  }
}

// A card's labels are drawn in its cells' padding, so the wide table's padding would hide them.
test "a layer's card is laid out the same in every window that has cards" {
  tab = open_example()
  tab.click("Layers")
  tab.resize(390, 1000)
  on_phone = tab.bounding_boxes(listed_rows)[0].height
  for width in [640, 641, 768] {
    tab.resize(width, 1000)
    expect not tab.is_visible(css(".layers th"))
      and tab.bounding_boxes(listed_rows)[0].height == on_phone
  }
}

test "under a gentle slope, only the level water is listed" {
  set_time_limit(120s)
  tab = open_record(down_a_gentle_slope(20).record(hiss))
  expect layer_depths(tab) == ["1,708–2,000 m"] and tab.count(warnings) == 0
}

// The water is 13 °C throughout. Each knot has a depth and a salinity.
fn open_salty_sea(knots: [(Int, Int)]) -> BrowserTab {
  ocean = sea_through(knots.map(((metre, salinity)) => (metre, 130_000, salinity)))
  open_record(there_and_back(ocean).record(_ => 0))
}

test "a step in salinity alone has two layers and a boundary, and shows no lag" {
  set_time_limit(120s)
  tab = open_salty_sea([(0, 345_000), (100, 345_000), (105, 346_000), (400, 346_000)])
  expect tab.texts(css(".summary dd")).last() == "unknown"
  expect layer_depths(tab) == ["0–100 m", "100–105 m", "105–400 m"]
  expect tab.texts(listed_rows)[1].starts_with("Boundary 1–2 100–105 m 5 m 0.000 °C +0.100 ")
}

test "a gentle slope in salinity alone isn't a layer, so its step isn't a boundary" {
  set_time_limit(120s)
  tab = open_salty_sea([(0, 345_000), (300, 345_150), (305, 346_000), (400, 346_000)])
  expect layer_depths(tab) == ["305–400 m"]
}
