import test_tabs { css, open_tab }

with test_tabs

// The simulated treads are 32, 42, 28, 52, 25 and 39 m thick. Each loses a metre to its edges.
test "the staircase is labelled with its layers and boundaries" {
  tab = open_tab("/")
  expect tab.texts(css(".layer-label")) == [
    "Layer 4 · 31 m", "Layer 5 · 41 m", "Layer 6 · 27 m", "Layer 7 · 51 m", "Layer 8 · 24 m",
    "Layer 9 · 38 m",
  ]
  expect tab.texts(css(".boundary-label")).first() == "−0.850 °C in 6 m"
}

test "without the correction, the traces are those that were recorded" {
  tab = open_tab("/")
  descent = css(".temperature .trace.descent:not(.recorded)")
  recorded = tab.attribute(css(".trace.descent.recorded"), "d")
  salinity = tab.attribute(css(".salinity .trace.descent"), "d")
  expect tab.attribute(descent, "d") != recorded
  tab.click("Correct a lag of 6.0 s")
  expect tab.attribute(descent, "d") == recorded and tab.count(css(".recorded")) == 0
  expect tab.attribute(css(".salinity .trace.descent"), "d") == salinity
}
