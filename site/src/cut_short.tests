// What the page shows for a record that starts or ends on the floor.
import test_tabs { css, open_tab }
import ./files/writer
import ./rules/flight { Flight, from_the_floor, played_backward }
import ./rules/seas { cooling_sea }
import ./samples/simulator
import ./samples/sites { Site }
import ./steps { layer_depths, open_file, select_band }

with test_tabs

const summary = css(".summary dd")

test "a plume that's met while creeping along the floor stays out of the profile" {
  set_time_limit(120s)
  creep = from_the_floor([(2700, 360), (3000, 360)])
  record = creep.record(second => if 600 <= second <= 2900 { 5000 } else { 0 })
  tab = open_tab("/")
  for (played, descent, ascent) in [
    (record, "6 min 40 s", "none"),
    (played_backward(record), "none", "6 min 40 s"),
  ] {
    open_file(tab, writer.record(played))
    expect tab.texts(summary) == ["400 m", descent, "43 min 20 s", ascent, "unknown"]
    expect layer_depths(tab) == ["0–50 m", "110–160 m", "300–400 m"]
    expect tab.count(css(".details .warning")) == 0
    tab.click("Visits")
    select_band(tab, 370, 390)
    expect tab.texts(css(".figures dd"))[1] == "5.000 °C"
  }
}

test "Sagami Bay's record has no ascent and no lag if it ends before leaving the bottom" {
  set_time_limit(120s)
  lines = writer.record(simulator.run(Site.sagami_bay.plan())).lines()
  kept = lines.filter(line => (line.cut(',').0.replace("\"", "").to_int() else 0) <= 36_000)
  tab = open_tab("/")
  open_file(tab, kept.join("\n"))
  expect tab.texts(summary)[1] == "48 min 19 s" and tab.texts(summary)[3..] == ["none", "unknown"]
}

// A quarter of the descent's speed would take 240 s.
test "a last climb of 60 m is an ascent if it takes 200 s, and bottom work if it takes 300" {
  set_time_limit(120s)
  tab = open_tab("/")
  for (seconds, bottom_work, ascent, estimate) in [
    (200, "5 min 00 s", "3 min 20 s", "0.0 s"),
    (300, "10 min 00 s", "none", "unknown"),
  ] {
    climb = Flight { ..from_the_floor([(700 + seconds, 340)]), ocean: cooling_sea() }
    open_file(tab, writer.record(climb.record(_ => 0)))
    expect tab.texts(summary) == ["400 m", "6 min 40 s", bottom_work, ascent, estimate]
  }

  tab.click("Thermometer lag")
  expect tab.has_text(css(".verdict"), "too few depths were measured both")
}
