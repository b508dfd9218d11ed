import test_tabs { css, open_tab }

with test_tabs

test "the page opens on a simulated dive, and another can be picked" {
  tab = open_tab("/")
  expect tab.texts(css(".phase-name")) == ["Descent", "Bottom work", "Ascent"]
  expect tab.texts(css(".summary dd")).first() == "6,262 m"
  expect tab.texts(css(".summary dd")).last() == "6.0 s"
  tab.type("Dive", "okinawa_trough")
  expect tab.texts(css(".summary dd")).first() == "1,524 m"
  expect tab.texts(css(".summary dd")).last() == "11.5 s"
}

test "the help opens and closes" {
  tab = open_tab("/")
  tab.click("How it works")
  expect tab.is_visible("Every metre counts once")
  tab.click("Close")
  expect not tab.is_visible("Every metre counts once")
}

test "every tab fits a phone, and no table is cut off on a small laptop" {
  tab = open_tab("/")
  for (width, height) in [(390, 800), (1120, 700)] {
    tab.resize(width, height)
    for topic in ["Layers", "Thermometer lag", "Crew’s notes", "Visits"] {
      tab.click(topic)
      expect not tab.overflows_horizontally(css("html, .rows"))
    }
  }
}
