import test_tabs { BrowserTab, css, open_tab }
import ../rules/round_trip { RoundTrip, gap, weak_slope }
import ../rules/seas { warmed_sea }
import ../steps { fetch, layer_depths, listed_rows, open_record, select_band }

with test_tabs

const names = css(".layers td:first-child > .link")
const outcome = css(".outcome")
const set_aside = css(".set-aside")

// Gives what the page answers.
fn add(tab: BrowserTab, from: Int, to: Int) -> Text {
  tab.click("Visits")
  select_band(tab, from, to)
  tab.click("Add as layer")
  tab.texts(outcome).join("")
}

fn listing(tab: BrowserTab) -> Text {
  depths = layer_depths(tab)
  List.filled_by(depths.size, at => "{tab.texts(names)[at]} at {depths[at]}").join(", ")
}

fn download(tab: BrowserTab) -> List<Text> { fetch(tab, "Layers and boundaries", "layers.csv") }

const as_opened = "Layer 1 at 0–50 m, Layer 2 at 110–160 m"

const with_weak_slope: List<Text> = [
  "name,top_m,bottom_m,mean_temperature_c,mean_salinity,temperature_change_c,salinity_change,mean_sigma_theta,sigma_theta_change,by_hand",
  "Layer 1,0,50,20.0000,34.5000,,,24.3828,,",
  "Boundary 1-2,50,55,,,-1.0500,0.0500,,0.3119,",
  "Layer 2,55,105,18.9500,34.5500,,,24.6947,,yes",
  "Boundary 2-3,105,110,,,-1.9500,0.0500,,0.5188,",
  "Layer 3,110,160,17.0000,34.6000,,,25.2135,,",
]

test "an added band is numbered with the other layers, in the table, the profile and the download" {
  set_time_limit(120s)
  tab = open_record(weak_slope().record())
  expect listing(tab) == as_opened and tab.count(css("#profile .layer")) == 2
  expect add(tab, 55, 105) == "55–105 m is Layer 2, added by hand."
  expect tab.count(css("#profile .layer")) == 3
  expect tab.texts(css(".layer-label")) == ["Layer 1 · 50 m", "Layer 2 · 50 m", "Layer 3 · 50 m"]
  expect tab.texts(css(".boundary-label")) == ["−1.050 °C in 5 m", "−1.950 °C in 5 m"]
  expect listing(tab)
    == "Layer 1 at 0–50 m, Boundary 1–2 at 50–55 m, Layer 2 at 55–105 m, "
      + "Boundary 2–3 at 105–110 m, Layer 3 at 110–160 m"
  expect tab.texts(listed_rows)[2] == "Layer 2 by hand Remove 55–105 m 50 m 18.950 °C 34.550 24.695"
  expect tab.count(css(".by-hand")) == 1 and download(tab) == with_weak_slope
}

test "she adds several, and once they're removed all is as it was" {
  set_time_limit(120s)
  tab = open_record(weak_slope().record())
  before = download(tab)
  _ = add(tab, 55, 105)
  _ = add(tab, 200, 204)
  _ = add(tab, 300, 300)
  expect download(tab) == with_weak_slope + ["Layer 4,200,204,14.9000,34.5475,,,25.6523,,yes"]

  tab.click("Layers")
  tab.click("Remove Layer 2")
  expect listing(tab) == "{as_opened}, Layer 3 at 200–204 m"
  tab.click("Remove Layer 3")
  expect listing(tab) == as_opened and download(tab) == before
}

test "her layer follows the choice of temperature" {
  set_time_limit(120s)
  tab = open_record(weak_slope().record())
  _ = add(tab, 55, 105)
  tab.click("Potential temperature")
  expect download(tab)[1..] == ["Layer 1,55,105,18.9357,34.5500,,,24.6947,,yes"]
  tab.click("As measured")
  expect download(tab) == with_weak_slope
}

// The ticket has a density of 24.6717, to within 0.0003. A mean is rounded down here.
test "her layer follows the lag and where it's measured from, just as its band does" {
  set_time_limit(120s)
  tab = open_record(RoundTrip { ..weak_slope(), delay: 6s }.record())
  _ = add(tab, 55, 105)
  expect download(tab) == with_weak_slope

  tab.click("Correct a lag of 6.0 s")
  tab.click("Layers")
  tab.type("Measured from", "descent")
  expect download(tab)[3] == "Layer 2,55,105,19.0396,34.5500,,,24.6716,,yes"
  expect tab.texts(listed_rows)[2] == "Layer 2 by hand Remove 55–105 m 50 m 19.040 °C 34.550 24.672"
  tab.click("Visits")
  expect tab.texts(css(".figures dd"))[..4] == ["50 m", "19.040 °C", "34.550", "24.672"]
}

test "a layer that's added in the Japan Trench can be clicked, in the table or the profile" {
  set_time_limit(120s)
  tab = open_tab("/")
  _ = add(tab, 300, 350)
  tab.click("Clear")
  tab.click("Layers")
  expect tab.count(css(".layers td:first-child > .link:not(.boundary)")) == 11
  expect tab.texts(listed_rows)[4]
    == "Layer 4 by hand Remove 300–350 m 50 m 13.932 °C 34.564 25.864"
  tab.click("Layer 4")
  tab.click("Visits")
  expect tab.is_visible("2 visits to 300–350 m") and tab.count(css(".visits .link")) == 2

  // The profile now has that band in its middle.
  tab.click("Clear")
  tab.click(css("#profile"))
  expect tab.is_visible("2 visits to 300–350 m")
}

test "both buttons work from the keyboard, and a second press changes nothing more" {
  set_time_limit(120s)
  tab = open_record(weak_slope().record())
  _ = add(tab, 300, 320)
  select_band(tab, 200, 204)
  tab.press("tab")
  for _ in 0..2 {
    expect tab.is_focused("Add as layer")
    tab.press("enter")
  }

  expect listing(tab) == "{as_opened}, Layer 3 at 200–204 m, Layer 4 at 300–320 m"
  tab.focus("Layer 3")
  tab.press("tab")
  expect tab.is_focused("Remove Layer 3")
  for _ in 0..2 { tab.press("enter") }
  expect tab.is_focused(css(".layers"))
  expect listing(tab) == "{as_opened}, Layer 3 at 300–320 m"
}

fn fits(tab: BrowserTab, button: Str) -> Bool {
  (box, panel) = (tab.bounding_box(button), tab.bounding_box(css(".details")))
  panel.x <= box.x
    and box.x + box.width <= panel.x + panel.width
    and not tab.overflows_horizontally(css("html, .rows"))
}

test "both buttons fit a phone and a small laptop" {
  set_time_limit(120s)
  tab = open_record(weak_slope().record())
  for width in [320, 390, 1120] {
    tab.resize(width, 800)
    _ = add(tab, 55, 105)
    expect fits(tab, "Add as layer")
    tab.click("Layers")
    expect fits(tab, "Remove Layer 2")
    tab.click("Remove Layer 2")
  }
}

test "a band that can't be a layer isn't added, and the page says why" {
  set_time_limit(120s)
  tab = open_record(weak_slope().record())
  expect add(tab, 300, 300) == "300 m can’t be a layer, as it’s a single depth."
  expect add(tab, 390, 401) == "390–401 m can’t be a layer, as it has water that wasn’t measured."
  expect add(tab, 55, 110) == "55–110 m can’t be a layer, as it overlaps Layer 2 at 110–160 m."
  expect add(tab, 0, 50) == "0–50 m is Layer 1, which the search found."
  select_band(tab, 300, 300)
  expect tab.texts(outcome).join("") == "" and listing(tab) == as_opened

  // The search finds nothing here, so a band that had been kept would now have room.
  tab.click("Potential temperature")
  expect listing(tab) == ""
}

test "her layer is set aside while the search finds one that overlaps it" {
  set_time_limit(120s)
  tab = open_record(weak_slope().record())
  before = download(tab)
  tab.click("Potential temperature")
  _ = add(tab, 100, 120)
  tab.click("As measured")
  expect tab.texts(outcome) == ["100–120 m can’t be a layer, as it overlaps Layer 2 at 110–160 m."]
  expect listing(tab) == as_opened and download(tab) == before
  expect tab.count(css("#profile .layer")) == 2
  expect tab.texts(set_aside)
    == ["Your layer at 100–120 m is set aside for now, as it overlaps Layer 2 at 110–160 m. Remove"]

  tab.click("Potential temperature")
  expect listing(tab) == "Layer 1 at 100–120 m" and tab.count(set_aside) == 0
}

test "her layer is set aside while it has a blank metre, and can be removed then" {
  set_time_limit(120s)
  tab = open_record(RoundTrip { ..weak_slope(), down: gap(250, 270) }.record())
  _ = add(tab, 240, 280)
  tab.click("Layers")
  tab.type("Measured from", "descent")
  expect listing(tab) == as_opened
  expect tab.texts(set_aside) == [
    "Your layer at 240–280 m is set aside for now, as it has water that wasn’t measured. Remove",
  ]

  tab.type("Measured from", "ascent")
  expect listing(tab) == "{as_opened}, Layer 3 at 240–280 m" and tab.count(set_aside) == 0
  tab.type("Measured from", "descent")
  tab.press_in("Remove your layer at 240–280 m", "enter")
  expect tab.count(set_aside) == 0 and tab.is_focused(css("[role=tabpanel]"))
  tab.type("Measured from", "ascent")
  expect listing(tab) == as_opened
}

test "the warning that the two ways disagree stays true once she has added that water" {
  set_time_limit(120s)
  tab = open_record(RoundTrip { ..weak_slope(), saltier: 500 }.record())
  warning = css(".details .warning")
  expect listing(tab) == "" and tab.has_text(warning, "2 possible layers, not listed here. Check")
  _ = add(tab, 110, 160)
  expect listing(tab) == "Layer 1 at 110–160 m"
  expect tab.has_text(warning, "2 possible layers, not listed unless by hand. Check")
}

test "another dive forgets her layers, and so does a reload" {
  set_time_limit(120s)
  tab = open_record(weak_slope().record())
  _ = add(tab, 55, 105)
  tab.type("Dive", "sagami_bay")
  tab.click("Layers")
  expect tab.count(css(".layers td:first-child > .link:not(.boundary)")) == 5
  tab.type("Dive", "dive.csv")
  expect listing(tab) == as_opened

  tab.type("Dive", "japan_trench")
  usual = listing(tab)
  expect add(tab, 300, 350) == "300–350 m is Layer 4, added by hand."
  tab.reload()
  expect listing(tab) == usual
}

test "a layer that potential temperature would find isn't counted once she has added it" {
  set_time_limit(120s)
  tab = open_record(RoundTrip { ocean: warmed_sea() }.record())
  _ = add(tab, 6100, 6400)
  tab.click("Layers")
  expect tab.has_text(css(".to-add"), "Potential temperature would add 2 layers.")
}
