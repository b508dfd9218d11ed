import test_tabs { BrowserTab, css, open_tab }

with test_tabs

const profile = css("#profile")

fn caption(tab: BrowserTab) -> Text { tab.texts(css(".timeline .caption")).join("") }

// The page opens on 370 to 660 m, between margins of 42 and 6 pixels.
fn point_at_depth(tab: BrowserTab, metre: Int) {
  length = tab.bounding_box(profile).height - 48.0
  tab.point_at(profile, 200.0, 42.0 + F64(metre - 370) / 290.0 * length)
}

fn start_drag(tab: BrowserTab, from: Int, to: Int) {
  point_at_depth(tab, from)
  tab.pointer_down()
  point_at_depth(tab, to)
}

fn drag(tab: BrowserTab, from: Int, to: Int) {
  start_drag(tab, from, to)
  tab.pointer_up()
}

// The crew went down to 530 m, back up to 455 m, down again, and up at the end.
test "dragging selects a band either way up, and its edges can be moved" {
  tab = open_tab("/")
  expect caption(tab) == "4 visits to 476–503 m" and tab.count(css(".visit")) == 4
  drag(tab, 600, 550)
  expect caption(tab) == "2 visits to 550–600 m" and tab.count(css(".visit")) == 2
  drag(tab, 551, 440)
  expect caption(tab) == "2 visits to 440–600 m"
  drag(tab, 600, 460)
  expect caption(tab) == "3 visits to 440–460 m"
  expect tab.texts(css(".visit-badge")) == ["1–2", "3"]
}

test "a click selects a layer or a boundary, and elsewhere clears the band" {
  tab = open_tab("/")
  drag(tab, 410, 410)
  expect caption(tab) == "2 visits to 392–423 m"
  drag(tab, 563, 563)
  expect caption(tab) == "2 visits to 561–565 m"
  drag(tab, 650, 650)
  expect caption(tab) == "" and tab.count(css(".visit")) == 0
}

test "Escape gives up a drag, and then clears the band" {
  tab = open_tab("/")
  start_drag(tab, 400, 440)
  expect caption(tab) == "2 visits to 400–440 m"
  tab.press("escape")
  point_at_depth(tab, 450)
  tab.pointer_up()
  expect caption(tab) == "4 visits to 476–503 m"
  tab.press("escape")
  expect caption(tab) == ""
}

test "a drag with Shift held moves the profile" {
  tab = open_tab("/")
  tab.key_down("shift")
  drag(tab, 600, 400)
  expect tab.texts(css("#profile .tick.depth")).last() == "850"
  expect caption(tab) == "4 visits to 476–503 m"
}

test "an interrupted touch, a pinch and the Move tool all leave the band as it was" {
  tab = open_tab("/")
  tab.finger_down(profile, 200.0, 80.0)
  tab.finger_move(profile, 200.0, 180.0)
  expect caption(tab) != "4 visits to 476–503 m"
  tab.cancel_touch()
  expect caption(tab) == "4 visits to 476–503 m"

  tab.click("Move")
  drag(tab, 600, 400)
  expect tab.texts(css("#profile .tick.depth")).last() == "850"
  tab.click("Select")
  tab.finger_down(profile, 200.0, 80.0)
  tab.finger_move(profile, 200.0, 200.0)
  tab.finger_down(profile, 200.0, 300.0, finger: 2)
  tab.finger_move(profile, 200.0, 600.0, finger: 2)
  tab.finger_up(finger: 2)
  tab.finger_up()
  expect tab.texts(css("#profile .tick.depth")).last() != "850"
  expect caption(tab) == "4 visits to 476–503 m"
}
