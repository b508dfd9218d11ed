import test_tabs { css, open_tab }

with test_tabs

test "the page opens on a simulated dive, and another can be picked" {
  tab = open_tab("/")
  expect tab.texts(css(".phase-name")) == ["Descent", "Bottom work", "Ascent"]
  expect tab.texts(css(".summary dd")).first() == "6,262 m"
  expect tab.texts(css(".summary dd")).last() == "6.0 s"
  tab.type("Dive", "okinawa_trough")
  expect tab.texts(css(".summary dd")).first() == "1,524 m"
  expect tab.texts(css(".summary dd")).last() == "11.5 s"
}
