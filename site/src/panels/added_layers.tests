import test_tabs { BrowserTab, css, open_tab }
import ../files/writer
import ../rules/round_trip { RoundTrip, weak_slope }
import ../steps { open_file, select_band }

with test_tabs

const names = css(".layers td:first-child > .link")
const outcome = css(".outcome")

fn open_trip(trip: RoundTrip) -> BrowserTab {
  tab = open_tab("/")
  open_file(tab, writer.record(trip.record()))
  tab
}

// Gives what the page answers.
fn add(tab: BrowserTab, from: Int, to: Int) -> Text {
  tab.click("Visits")
  select_band(tab, from, to)
  tab.click("Add as layer")
  tab.texts(outcome).join("")
}

fn listing(tab: BrowserTab) -> Text {
  tab.click("Layers")
  depths = tab.texts(css(".layers tbody tr:has(button) td:nth-child(2)"))
  List.filled_by(depths.size, at => "{tab.texts(names)[at]} at {depths[at]}").join(", ")
}

const as_opened = "Layer 1 at 0–50 m, Layer 2 at 110–160 m"

test "an added band is numbered with the other layers, in the table and the profile" {
  set_time_limit(120s)
  tab = open_trip(weak_slope())
  expect listing(tab) == as_opened and tab.count(css("#profile .layer")) == 2
  expect add(tab, 55, 105) == "55–105 m is Layer 2, added by hand."
  expect tab.count(css("#profile .layer")) == 3
  expect tab.texts(css(".layer-label")) == ["Layer 1 · 50 m", "Layer 2 · 50 m", "Layer 3 · 50 m"]
  expect tab.texts(css(".boundary-label")) == ["−1.050 °C in 5 m", "−1.950 °C in 5 m"]
  expect listing(tab)
    == "Layer 1 at 0–50 m, Boundary 1–2 at 50–55 m, Layer 2 at 55–105 m, "
      + "Boundary 2–3 at 105–110 m, Layer 3 at 110–160 m"
}

test "a band that can't be a layer isn't added, and the page says why" {
  set_time_limit(120s)
  tab = open_trip(weak_slope())
  expect add(tab, 300, 300) == "300 m can’t be a layer, as it’s a single depth."
  expect add(tab, 390, 401) == "390–401 m can’t be a layer, as it has water that wasn’t measured."
  expect add(tab, 55, 110) == "55–110 m can’t be a layer, as it overlaps Layer 2 at 110–160 m."
  expect add(tab, 0, 50) == "0–50 m is Layer 1, which the search found."
  select_band(tab, 300, 300)
  expect tab.texts(outcome).join("") == "" and listing(tab) == as_opened

  // The search finds nothing here, so a band that had been kept would now have room.
  tab.click("Potential temperature")
  expect listing(tab) == ""
}

test "another dive forgets her layers, and so does a reload" {
  set_time_limit(120s)
  tab = open_trip(weak_slope())
  _ = add(tab, 55, 105)
  tab.type("Dive", "sagami_bay")
  tab.click("Layers")
  expect tab.count(css(".layers td:first-child > .link:not(.boundary)")) == 5
  tab.type("Dive", "dive.csv")
  expect listing(tab) == as_opened

  tab.type("Dive", "japan_trench")
  usual = listing(tab)
  expect add(tab, 300, 350) == "300–350 m is Layer 4, added by hand."
  tab.reload()
  expect listing(tab) == usual
}

test "a layer that potential temperature would find isn't counted once she has added it" {
  set_time_limit(120s)
  tab = open_trip(RoundTrip { ocean: round_trip.warmed_sea() })
  _ = add(tab, 6100, 6400)
  tab.click("Layers")
  expect tab.has_text(css(".to-add"), "Potential temperature would add 2 layers.")
}
