import test_tabs { BrowserTab, css, open_tab }
import ./steps { open_example, paste_dive, select_band }

with test_tabs

// The simulated treads are 32, 42, 28, 52, 25 and 39 m thick. Each loses a metre to its edges.
test "the staircase is labelled with its layers and boundaries" {
  tab = open_tab("/")
  expect tab.texts(css(".layer-label")) == [
    "Layer 4 · 31 m", "Layer 5 · 41 m", "Layer 6 · 27 m", "Layer 7 · 51 m", "Layer 8 · 24 m",
    "Layer 9 · 38 m",
  ]
  expect tab.texts(css(".boundary-label")).first() == "−0.850 °C in 6 m"
}

test "without the correction, the traces are those that were recorded" {
  tab = open_tab("/")
  descent = css(".temperature .trace.descent:not(.recorded)")
  recorded = tab.attribute(css(".trace.descent.recorded"), "d")
  salinity = tab.attribute(css(".salinity .trace.descent"), "d")
  expect tab.attribute(descent, "d") != recorded
  tab.click("Correct a lag of 6.0 s")
  expect tab.attribute(descent, "d") == recorded and tab.count(css(".recorded")) == 0
  expect tab.attribute(css(".salinity .trace.descent"), "d") == salinity
}

// The depths at which each shape begins and ends. The example's profile shows 0 to 133.6 m.
fn extents(tab: BrowserTab, shapes: Str) -> List<(F64, F64)> {
  plot = tab.bounding_box(css("#profile .sea"))
  tab.bounding_boxes(css("#profile {shapes}")).map(box => {
    top = (box.y - plot.y) / plot.height * 133.6
    (top.round(), (top + box.height / plot.height * 133.6).round())
  })
}

fn middle_of_tick(tab: BrowserTab, label: Str) -> F64 {
  box = tab.bounding_box(css("#profile .tick:not(.depth)", text: label))
  box.x + box.width / 2.0
}

test "the layers, the band and the traces are drawn at their depths and values" {
  tab = open_example()
  select_band(tab, 48, 72)
  expect extents(tab, ".layer") == [(0.0, 35.0), (40.0, 85.0), (90.0, 120.0)]
  expect extents(tab, ".band") == [(48.0, 72.0)]
  expect extents(tab, ".blank") == [(120.0, 134.0)]

  // The record ends before the late thermometer has reported the ascent's last five metres.
  expect extents(tab, ".temperature .ascent") == [(0.0, 120.0), (5.0, 120.0)]

  salinity = tab.bounding_box(css(".salinity .descent"))
  expect salinity.x.is_near(middle_of_tick(tab, "34.3"), 1.0)
  expect (salinity.x + salinity.width).is_near(middle_of_tick(tab, "34.6"), 1.0)
  temperature = tab.bounding_box(css(".temperature .descent:not(.recorded)"))
  expect (temperature.x + temperature.width).is_near(middle_of_tick(tab, "18"), 1.0)
}

// The example's density runs from 24.967 at the surface to 26.233 at the bottom.
test "density can be drawn in place of salinity, and is the same with either temperature" {
  set_time_limit(120s)
  tab = open_example()
  expect tab.count(css(".salinity .trace")) == 3 and tab.count(css(".density")) == 0
  tab.click("Density")
  expect tab.texts(css("#profile .title")) == ["Temperature (°C)", "Density (σθ)"]
  expect tab.count(css(".salinity")) == 0

  descent = css(".density .descent:not(.recorded)")
  (at_25, at_26) = (middle_of_tick(tab, "25.0"), middle_of_tick(tab, "26.0"))
  box = tab.bounding_box(descent)
  expect box.x.is_near(at_25 - 0.033 * (at_26 - at_25), 1.0)
  expect (box.x + box.width).is_near(at_26 + 0.233 * (at_26 - at_25), 1.0)

  // Pressure matters more in a deep dive.
  tab.type("Dive", "japan_trench")
  tab.click("All depths")
  traces = [descent, css(".density .bottom"), css(".density .ascent.recorded")]
  before = traces.map(trace => tab.attribute(trace, "d"))
  temperature = tab.attribute(css(".temperature .bottom"), "d")
  tab.click("As measured")
  expect traces.map(trace => tab.attribute(trace, "d")) == before
  expect tab.attribute(css(".temperature .bottom"), "d") != temperature
}

test "the drawing of density breaks at a blank" {
  tab = open_tab("/")
  paste_dive(tab, "0,0,20,34\n5,5,20,34\n10,10,20,34\n200,30,10,34\n205,35,10,34\n210,40,10,34")
  tab.click("Density")
  expect tab.attribute(css(".density .descent"), "d")?.bytes.count(byte => byte == 'M') == 2
}

test "on a phone, each scale has two numbers or more, and none overlaps another" {
  tab = open_tab("/")
  tab.resize(390, 800)
  for site in ["japan_trench", "okinawa_trough", "sagami_bay"] {
    tab.type("Dive", site)
    expect tab.count(css(".temperature .tick")) >= 2 and tab.count(css(".salinity .tick")) >= 2
    boxes = tab.bounding_boxes(css("#profile .tick:not(.depth)"))
    for i in 1..boxes.size { expect boxes[i - 1].x + boxes[i - 1].width < boxes[i].x }
  }
}

// The corners of each line in the temperature's panel, in the window's pixels.
fn trace_points(tab: BrowserTab) -> List<(F64, F64)> {
  chart = tab.bounding_box(css("#profile"))
  ways = [
    ".descent:not(.recorded)", ".ascent:not(.recorded)", ".bottom", ".descent.recorded",
    ".ascent.recorded",
  ]
  paths = ways.map(way => tab.attribute(css(".temperature {way}"), "d") else panic("it's drawn"))
  corners = paths.join("").replace("h0", "").replace("M", "L")
  corners.split('L').list().filter_map(corner => {
    (x, y) = corner.cut(' ')
    some((chart.x + (try x.to_float()), chart.y + (try (try y).to_float())))
  })
}

test "on a phone, every layer in view has a label that doesn't touch a trace" {
  set_time_limit(120s)
  tab = open_tab("/")
  tab.resize(390, 800)
  expect tab.texts(css(".layer-label"))[1..4] == ["Layer 5 · 41 m", "Layer 6", "Layer 7 · 51 m"]
  for (site, count) in [("okinawa_trough", 5), ("sagami_bay", 3), ("japan_trench", 6)] {
    tab.type("Dive", site)
    for width in [320, 360, 390, 430] {
      tab.resize(width, 800)
      (labels, points) = (tab.bounding_boxes(css(".layer-label")), trace_points(tab))
      expect labels.size == count and points.size > 500
      for box in labels {
        expect not points.any(((x, y)) => {
          box.x - 2.0 <= x <= box.x + box.width + 2.0 and box.y <= y <= box.y + box.height
        })
      }
    }
  }
}

test "on a phone, the choices and the panels' titles fit" {
  tab = open_tab("/")
  tab.click("Density")
  for width in [320, 390] {
    tab.resize(width, 800)
    expect not tab.overflows_horizontally(css("html, .profile, .figures"))
    boxes = tab.bounding_boxes(css("#profile .sea + text, #profile .title"))
    for i in 1..3 { expect boxes[i - 1].x + boxes[i - 1].width < boxes[i].x }
    expect tab.bounding_box(css("#profile")).height >= 330.0
  }
}
