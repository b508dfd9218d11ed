// What the choice of temperature changes on the page, and what it leaves alone.
import test_tabs { BrowserTab, css, open_tab }
import ./rules/round_trip { RoundTrip }
import ./rules/seas { warmed_sea }
import ./steps { fetch, listed_rows, open_example, open_record, paste_dive, select_band }

with test_tabs

const chosen = css("[aria-label='Which temperature'] [aria-pressed=true]")

// The deepest layer is at 1.0005 °C, and the boundary has a change of −0.1494 °C.
test "a dive opens as measured, and says how many layers potential temperature would add" {
  set_time_limit(180s)
  delay = each(0, 6)
  tab = open_record(RoundTrip { ocean: warmed_sea(), delay: 1s * delay }.record())
  tab.click("Layers")
  expect tab.texts(chosen) == ["As measured"] and tab.count(listed_rows) == 0
  expect tab.has_text(css(".to-add"), "Potential temperature would add 3 layers.")
  expect tab.texts(css(".layers th"))[3] == "Temperature"
  expect tab.texts(css(".summary dd")).last() == "{delay}.0 s"

  tab.click("Potential temperature")
  expect tab.texts(chosen) == ["Potential temperature"] and tab.count(css(".to-add")) == 0
  expect tab.texts(css(".layers th"))[3] == "Potential temp."
  expect tab.texts(css(".summary dd")).last() == "{delay}.0 s"
  expect tab.texts(listed_rows) == [
    "Layer 1 0–200 m 200 m 18.000 °C 34.700 25.043",
    "Layer 2 5,795–5,995 m 200 m 1.150 °C 34.680 27.778",
    "Boundary 2–3 5,995–6,000 m 5 m −0.149 °C +0.020 +0.026",
    "Layer 3 6,000–6,500 m 500 m 1.001 °C 34.700 27.804",
  ]

  expect fetch(tab, "Layers and boundaries", "layers.csv")[3]
    == "Boundary 2-3,5995,6000,,,-0.1494,0.0200,,0.0262,"
}

test "a simulated dive opens with potential temperature, and her own as measured" {
  set_time_limit(120s)
  tab = open_tab("/")
  expect tab.texts(chosen) == ["Potential temperature"]
  tab.click("Layers")
  for (site, listed, to_add) in [
    ("sagami_bay", 5, "1 layer"), ("okinawa_trough", 6, "2 layers"),
    ("japan_trench", 10, "3 layers"),
  ] {
    tab.type("Dive", site)
    expect tab.texts(chosen) == ["Potential temperature"]
    expect tab.count(css(".layers .link:not(.boundary)")) == listed
    tab.click("As measured")
    expect tab.has_text(css(".to-add"), "would add {to_add}.")
  }

  tab.click("Potential temperature")
  paste_dive(tab, "0,0,9,34\n10,20,9,34")
  expect tab.texts(chosen) == ["As measured"]
  tab.type("Dive", "sagami_bay")
  tab.type("Dive", "Pasted dive")
  expect tab.texts(chosen) == ["As measured"]
}

test "nothing is said of layers to add when each one is already listed" {
  tab = open_example()
  tab.click("Layers")
  expect tab.count(listed_rows) == 5 and tab.count(css(".to-add")) == 0
}

// All that has to be the same under either choice.
fn untouched(tab: BrowserTab) -> List<Text> {
  tab.click("Thermometer lag")
  lag_tab = tab.texts(css(".verdict, .figures dd"))
  tab.click("Visits")
  lag_tab
    + tab.texts(css(".summary dd, .visits tbody tr"))
    + [tab.attribute(css("#timeline .sensor:not(.sensor ~ *)"), "d") else panic("it's drawn")]
    + fetch(tab, "Profile, by the metre", "profile.csv")
    + fetch(tab, "The whole record", "record.csv")
}

test "the choice changes a band's figures and the profile, and nothing that's about time" {
  set_time_limit(180s)
  tab = open_record(RoundTrip { ocean: warmed_sea(), delay: 6s }.record())
  select_band(tab, 1000, 2000)
  expect tab.texts(css(".figures dd"))[..5]
    == ["1,000 m", "3.781 °C", "34.338", "27.293", "−0.438 °C"]
  expect tab.texts(css(".visits td:is(:nth-child(2), :nth-child(3))"))
    == ["00:16:40", "00:33:20", "03:33:20", "03:50:00"]
  expect tab.texts(css("#profile .title"))[0] == "Temperature (°C)"
  before = untouched(tab)
  expect before.has("0,18.0000,34.7000,18.0000,25.0433")
  expect before.has("1000,4.0000,34.3000,3.9238,27.2372")
  expect before.has("6500,1.6580,34.7000,1.0003,27.8043")

  tab.click("Potential temperature")
  expect tab.texts(css(".figures dd"))[..5]
    == ["1,000 m", "3.663 °C", "34.338", "27.293", "−0.524 °C"]
  expect tab.texts(css(".figures dt"))[1] == "Mean potential temperature"
  expect tab.texts(css("#profile .title"))[0] == "Potential temp. (°C)"
  expect untouched(tab) == before
}
