import test_tabs { css, open_tab }

with test_tabs

// The layer is at 9.7 °C, but the last of its 28 metres is 0.019 °C colder.
test "the first band is measured, and its visits have the crew's notes" {
  tab = open_tab("/")
  expect tab.texts(css(".figures dd"))[..3] == ["27 m", "9.699 °C", "34.262"]
  expect tab.texts(css(".visits td:first-child small"))
    == ["passing down", "passing up", "passing down", "passing up"]
  expect tab.has_text(css(".visits tbody tr", showing: "2 · Descent"), "a siphonophore")
  expect tab.has_text(css(".visits tbody tr", showing: "4 · Ascent"), "Water bottle 2")
  tab.click("Zoom to visit 2")
  expect tab.texts(css(".visit-badge")) == ["1", "2", "3"]
}

test "a typed band may be upside down, and is brought into view" {
  tab = open_tab("/")
  tab.type("From (m)", "3100")
  tab.type("To (m)", "3000")
  tab.press("enter")
  expect tab.value("From (m)") == "3000" and tab.value("To (m)") == "3100"
  expect tab.texts(css("#profile .tick.depth")).has("3,000")
  expect tab.count(css(".band-edge")) == 2
}

test "a band that's half typed or impossible selects nothing" {
  tab = open_tab("/")
  for typed in ["", "-5", "12001", "deep"] {
    tab.type("To (m)", typed)
    tab.click("Select band")
    expect tab.is_visible("4 visits to 476–503 m")
  }
}

test "a band below the dive has no water and no visits" {
  tab = open_tab("/")
  tab.type("From (m)", "7000")
  tab.type("To (m)", "8000")
  tab.click("Select band")
  expect tab.texts(css(".figures dd")) == ["1,000 m", "all of it"]
  expect tab.is_visible("The submersible was never in this band.")
  tab.click("Clear")
  expect tab.value("From (m)") == "" and tab.count(css(".figures")) == 0
}
