import test_tabs { css, open_tab }
import ./steps { open_example, paste_dive }

with test_tabs

// The example's profile shows 0 to 133.6 m, and its timeline 390 seconds.
test "pointing at either chart reads it out, and marks the depth in both" {
  tab = open_example()
  pixels_a_metre = (tab.bounding_box(css("#profile")).height - 48.0) / 133.6
  tab.point_at(css("#profile"), 200.0, 42.0 + 37.0 * pixels_a_metre)
  expect tab.texts(css(".readout")) == ["37 m · 16.800 °C · 34.560 · σθ 25.226"]
  expect tab.count(css("#timeline .probe")) == 1
  tab.point_at(css("#profile"), 200.0, 42.0 + 128.0 * pixels_a_metre)
  expect tab.texts(css(".readout")) == ["128 m · not measured"]

  tab.click("Potential temperature")
  tab.point_at(css("#profile"), 200.0, 42.0 + 37.0 * pixels_a_metre)
  expect tab.texts(css(".readout")) == ["37 m · θ 16.794 °C · 34.560 · σθ 25.226"]

  // The timeline stays as measured.
  pixels_a_second = (tab.bounding_box(css("#timeline")).width - 68.0) / 390.0
  tab.point_at(css("#timeline"), 54.0 + 80.0 * pixels_a_second, 150.0)
  expect tab.texts(css(".readout")) == ["09:01:20 · 50 m · 15.000 °C · 34.500"]
  expect tab.count(css("#profile .probe")) == 1

  tab.hover(css("h1"))
  expect tab.count(css(".readout")) == 0 and tab.count(css(".probe")) == 0
}

test "on a phone, a long readout isn't cut off" {
  tab = open_tab("/")
  paste_dive(tab, "0,11960,-5,35\n40,12000,-5,35")
  tab.click("Potential temperature")
  for width in [320, 420] {
    tab.resize(width, 900)
    chart = tab.bounding_box(css("#profile"))
    tab.point_at(css("#profile"), 150.0, chart.height - 6.5)
    expect tab.has_text(css(".readout"), "σθ")
    expect tab.bounding_box(css(".readout")).x >= chart.x
  }
}
