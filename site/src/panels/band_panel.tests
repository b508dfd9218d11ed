import test_tabs { css, open_tab }
import ../steps { open_example, paste_dive, select_band }

with test_tabs

// The layer is at 9.7 °C, but the last of its 28 metres is 0.019 °C colder.
test "the first band is measured, and its visits have the crew's notes" {
  tab = open_tab("/")
  expect tab.texts(css(".figures dd"))[..3] == ["27 m", "9.699 °C", "34.262"]
  expect tab.texts(css(".visits td:first-child small"))
    == ["passing down", "passing up", "passing down", "passing up"]
  expect tab.has_text(css(".visits tbody tr", showing: "2 · Descent"), "a siphonophore")
  expect tab.has_text(css(".visits tbody tr", showing: "4 · Ascent"), "Water bottle 2")
  tab.click("Zoom to visit 2")
  expect tab.texts(css(".visit-badge")) == ["1", "2", "3"]
}

test "a typed band may be upside down, and is brought into view" {
  tab = open_tab("/")
  tab.type("From (m)", "3100")
  tab.type("To (m)", "3000")
  tab.press("enter")
  expect tab.value("From (m)") == "3000" and tab.value("To (m)") == "3100"
  expect tab.texts(css("#profile .tick.depth")).has("3,000")
  expect tab.count(css(".band-edge")) == 2
}

test "a band that's half typed or impossible selects nothing" {
  tab = open_tab("/")
  for typed in ["", "-5", "12001", "deep"] {
    tab.type("To (m)", typed)
    tab.click("Select band")
    expect tab.is_visible("4 visits to 476–503 m")
  }
}

test "a band below the dive has no water and no visits" {
  tab = open_tab("/")
  tab.type("From (m)", "7000")
  tab.type("To (m)", "8000")
  tab.click("Select band")
  expect tab.texts(css(".figures dd")) == ["1,000 m", "all of it"]
  expect tab.is_visible("The submersible was never in this band.")
  tab.click("Clear")
  expect tab.value("From (m)") == "" and tab.count(css(".figures")) == 0
}

test "every visit is listed once, with the times that were worked out by hand" {
  tab = open_example()
  select_band(tab, 48, 72)
  expect tab.texts(css(".visits tbody tr:has(button)")) == [
    "1 · Descent passing down 09:00:48 09:02:12 1 min 24 s 09:00:50 Stopping to film a jelly",
    "2 · Descent up and back down 09:02:28 09:02:52 24 s 09:02:40 Back up for a second look",
    "3 · Ascent passing up 09:05:18 09:05:42 24 s",
  ]
  expect tab.texts(css(".figures dd"))
    == ["24 m", "15.000 °C", "34.500", "25.589", "0.000 °C", "2 min 12 s"]
}

// From 30 to 50 m there are 6 metres at 18 °C, 4 that average 16.5 °C, and 11 at 15 °C, which makes
// 339 / 21. By time, the minute at 50 m would pull the mean down to about 15.5 °C.
test "a minute's hover has no extra weight in the mean" {
  tab = open_example()
  select_band(tab, 30, 50)
  expect tab.texts(css(".figures dd"))[..5]
    == ["20 m", "16.143 °C", "34.538", "25.354", "−3.000 °C"]
}

test "a gap is blank and adds nothing to the mean, but is still a visit" {
  tab = open_tab("/")
  paste_dive(tab, "0,0,20,34\n5,5,20,34\n10,10,20,34\n200,30,10,34\n205,35,10,34\n210,40,10,34")
  select_band(tab, 5, 40)
  expect tab.texts(css(".figures dd"))
    == ["35 m", "13.529 °C", "34.000", "25.406", "−10.000 °C", "19 m", "3 min 25 s"]
  expect tab.texts(css(".blank-label")) == ["Not measured", "Not measured"]
  expect tab.attribute(css(".temperature .trace.descent"), "d")?.bytes.count(byte => byte == 'M')
    == 2
  expect tab.has_text(css(".visits"), "The record has a gap here")
}

test "on a phone, the list says that there's more until its last visit is in view" {
  tab = open_tab("/")
  tab.resize(390, 800)
  expect tab.is_visible("4 visits to 476–503 m") and tab.is_visible("Scroll for more")
  tab.scroll_by(css(".visits"), 0.0, 1000.0)
  expect not tab.is_visible("Scroll for more")
}
