import test_tabs { BrowserTab, css, open_tab }
import ./steps { paste_dive, select_band }

with test_tabs

test "the page opens on a simulated dive, and another can be picked" {
  tab = open_tab("/")
  expect tab.texts(css(".phase-name")) == ["Descent", "Bottom work", "Ascent"]
  expect tab.texts(css(".summary dt"))
    == ["Deepest", "Descent", "Bottom work", "Ascent", "Sensor lag"]
  expect tab.texts(css(".summary dd")).first() == "6,262 m"
  expect tab.texts(css(".summary dd")).last() == "6.0 s"
  tab.type("Dive", "okinawa_trough")
  expect tab.texts(css(".summary dd")).first() == "1,524 m"
  expect tab.texts(css(".summary dd")).last() == "11.5 s"
}

test "the help opens and closes" {
  tab = open_tab("/")
  tab.click("How it works")
  expect tab.is_visible("Every metre counts once")
  tab.click("Close")
  expect not tab.is_visible("Every metre counts once")
}

test "every tab fits a phone, and no table is cut off on a small laptop" {
  tab = open_tab("/")
  for (width, height) in [(390, 800), (1120, 700)] {
    tab.resize(width, height)
    for topic in ["Layers", "Thermometer lag", "Crew’s notes", "Visits"] {
      tab.click(topic)
      expect not tab.overflows_horizontally(css("html, .rows"))
    }
  }
}

fn is_cut_short(tab: BrowserTab) -> Bool {
  (box, list) = (tab.bounding_box(css(".rows")), tab.bounding_box(css(".rows table")))
  list.y + list.height > box.y + box.height + 1.0
}

test "in any window, a list says that there's more just when some of it is out of view" {
  set_time_limit(120s)
  tab = open_tab("/")
  var seen = Set<Bool>()
  for (width, height) in [(390, 800), (800, 1000), (1280, 720), (1920, 1000)] {
    tab.resize(width, height)
    for topic in ["Layers", "Crew’s notes", "Visits"] {
      tab.click(topic)
      expect tab.is_visible("Scroll for more") == is_cut_short(tab)
      seen.add(is_cut_short(tab))
    }
  }

  expect seen.size == 2
}

// A panic in any view would fail the test.
test "an odd dive can be looked at in every tab" {
  set_time_limit(120s)
  tab = open_tab("/")
  for (text, deepest) in [
    ("0,0,9,34\n0.001,0,9,34", "0 m"),
    ("0,12000,-5,0\n2000000,0,60,50", "12,000 m"),
    ("0,30,9,34\n10,20,9,34\n20,0.4,9,34", "30 m"),
  ] {
    paste_dive(tab, text)
    expect tab.texts(css(".summary dd")).first() == deepest
    select_band(tab, 0, 12_000)
    expect tab.is_visible("1 visit to 0–12,000 m")
    for topic in ["Layers", "Thermometer lag", "Crew’s notes", "Visits"] { tab.click(topic) }
  }
}

test "random use doesn't break the page" {
  set_time_limit(180s)
  open_tab("/").run_random_steps(50)
}
