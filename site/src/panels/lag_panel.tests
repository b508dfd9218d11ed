import test_tabs { css, open_tab }
import ../files/writer
import ../rules/flight { Flight, from_the_floor, hiss, there_and_back }
import ../rules/seas { cooling_sea }
import ../steps { layer_depths, open_example, open_file, open_record, paste_dive }

with test_tabs

// As recorded, the two ways are 10 m apart at a step of 3 °C and at one of 4 °C. That's 70 °C over
// 121 metres. With 2.5 s corrected they're half as far apart, over the 118 that both still reach.
test "the slider tries another lag, and the estimate can be brought back" {
  tab = open_example()
  tab.click("Thermometer lag")
  expect tab.has_text(css(".verdict"), "5.0 s late") and tab.is_disabled("Use the estimate")
  expect tab.texts(css(".figures dd")) == ["0.5785 °C", "0.0000 °C"]
  lowest = tab.bounding_box(css("circle.chosen"))

  tab.click("Correct a lag of 5.0 s")
  tab.type("Lag to correct", "2500")
  expect tab.is_checked("Correct a lag of 2.5 s")
  expect tab.texts(css(".figures dd")) == ["0.5785 °C", "0.2966 °C"]
  moved = tab.bounding_box(css("circle.chosen"))
  expect moved.x < lowest.x and moved.y < lowest.y

  tab.click("Use the estimate")
  expect tab.is_checked("Correct a lag of 5.0 s")
}

test "a lag that was set by hand doesn't carry over to a dive that has no estimate" {
  tab = open_tab("/")
  tab.click("Thermometer lag")
  tab.type("Lag to correct", "20000")
  paste_dive(tab, "0,0,20,34\n10,20,15,34\n20,40,10,34")
  expect tab.has_text(css(".verdict"), "too few depths") and tab.value("Lag to correct") == "0"
  expect tab.texts(css(".summary dd")) == ["40 m", "20 s", "none", "none", "unknown"]
}

test "with no estimate, the switch says that no lag is corrected until one is chosen" {
  tab = open_tab("/")
  paste_dive(tab, "0,0,20,34\n10,20,15,34\n20,40,10,34")
  expect tab.is_disabled("No lag is being corrected")
  expect not tab.is_checked("No lag is being corrected")
  tab.click("Thermometer lag")
  tab.type("Lag to correct", "2500")
  expect tab.is_checked("Correct a lag of 2.5 s") and tab.is_enabled("Correct a lag of 2.5 s")
  tab.type("Lag to correct", "0")
  expect tab.is_checked("Correct a lag of 0.0 s")
}

// The first dive never comes back, the second has no features, and the third has the same slope
// both ways.
test "a lag of 0.0 s shows nowhere unless it was measured" {
  tab = open_tab("/")
  tab.click("Thermometer lag")
  for (text, is_measured) in [
    ("0,0,20,34\n200,20,15,34\n400,40,10,34", false),
    ("0,0,20,34\n200,20,20,34\n400,40,20,34\n600,20,20,34\n800,0,20,34", false),
    ("0,0,20,34\n200,20,15,34\n400,40,10,34\n600,20,15,34\n800,0,20,34", true),
  ] {
    paste_dive(tab, text)
    expect tab.has_text(css("body"), "0.0 s") == is_measured
    expect (tab.attribute("Lag to correct", "aria-valuetext") == "0.0 s") == is_measured
  }
}

test "a noisy record that ends early has a lag only if the two ways show one" {
  set_time_limit(120s)
  tab = open_record(from_the_floor([(790, 310)]).record(hiss))
  expect tab.texts(css(".summary dd"))[3..] == ["1 min 30 s", "unknown"]
  expect not tab.is_checked("No lag is being corrected")
  expect layer_depths(tab) == ["0–50 m", "110–160 m", "300–400 m"]
  tab.click("Thermometer lag")
  expect tab.has_text(css(".verdict"), "The lag can’t be estimated, as")
  expect tab.has_text(css(".verdict"), "noise")

  open_file(tab, writer.record(Flight { ..from_the_floor([(900, 200)]), delay: 6s }.record(hiss)))
  expect tab.is_checked("Correct a lag of 6.0 s")
  expect layer_depths(tab) == ["0–50 m", "110–160 m", "300–400 m"]
}

test "a long lag is found, and one beyond the longest that's tried is unknown" {
  set_time_limit(120s)
  tab = open_tab("/")
  for (delay, estimate, verdict) in [
    (45s, "45.0 s", "45.0 s late"),
    (90s, "unknown", "still drawing closer at the longest lag tried"),
  ] {
    open_file(tab, writer.record(Flight { ..there_and_back(cooling_sea()), delay }.record(_ => 0)))
    expect tab.texts(css(".summary dd")).last() == estimate and layer_depths(tab) == []
    tab.click("Thermometer lag")
    expect tab.has_text(css(".verdict"), verdict)
  }
}
