import test_tabs { BrowserTab, css, open_tab }

with test_tabs

const profile = css("#profile")

// The first and the last number on an axis.
fn ends(tab: BrowserTab, ticks: Str) -> (Text, Text) {
  labels = tab.texts(css(ticks)).filter(label => label != "metres")
  (labels[0], labels[labels.size - 1])
}

fn depths_shown(tab: BrowserTab) -> (Text, Text) { ends(tab, "#profile .tick.depth") }
fn times_shown(tab: BrowserTab) -> (Text, Text) { ends(tab, "#timeline .tick.time") }

test "the buttons zoom the profile, as far as there's anything to see" {
  tab = open_tab("/")
  expect depths_shown(tab) == ("400", "650")
  tab.click("Zoom in on depths")
  expect depths_shown(tab) == ("460", "580")
  for _ in 0..4 { tab.click("Zoom in on depths") }
  expect depths_shown(tab) == ("510", "520") and tab.is_disabled("Zoom in on depths")
  tab.click("All depths")
  expect depths_shown(tab) == ("0", "6,000") and tab.is_disabled("Zoom out of depths")
}

test "the keys, the wheel and the overview move the profile" {
  tab = open_tab("/")

  // Each press moves a tenth of the chart, which is 33 m.
  tab.press_in(profile, "down")
  expect depths_shown(tab) == ("450", "650")
  tab.press("down")
  expect depths_shown(tab) == ("450", "700")
  tab.click(css("#overview"))
  expect depths_shown(tab).0.starts_with("2,9")
  tab.press_in(profile, "0")
  expect tab.is_disabled("All depths")
  tab.scroll_by(profile, 0.0, -300.0)
  expect tab.is_enabled("All depths")
}

test "the timeline zooms and drags, and another dive starts afresh" {
  tab = open_tab("/")
  expect times_shown(tab) == ("10:00", "16:00")
  tab.click("Zoom in on times")
  expect times_shown(tab) == ("12:00", "15:00")
  tab.point_at(css("#timeline"), 100.0, 100.0)
  tab.pointer_down()
  tab.point_at(css("#timeline"), 600.0, 100.0)
  tab.pointer_up()
  expect times_shown(tab) == ("09:00", "13:00")
  tab.type("Dive", "okinawa_trough")
  expect tab.is_disabled("All times") and depths_shown(tab) == ("1,150", "1,500")
}
