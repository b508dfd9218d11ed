import test_tabs
import ./steps { fetch, open_example, select_band }

with test_tabs

test "the downloads hold what the page shows" {
  tab = open_example()
  expect fetch(tab, "Layers and boundaries", "layers.csv")[1..3]
    == ["Layer 1,0,35,18.0000,34.6000,,", "Boundary 1-2,35,40,,,-3.0000,-0.1000"]
  expect fetch(tab, "Profile, by the metre", "profile.csv")[38] == "37,16.8000,34.5600"
  expect fetch(tab, "The whole record", "record.csv")[9] == "32440,40.000,18.0000,34.5000,"
  select_band(tab, 100, 120)
  expect fetch(tab, "Visits to the band", "visits-100-120m.csv")[1..] == [
    "1,09:03:20,09:04:50,90,Descent to ascent,down and back up,no,09:03:40 On the bottom / 09:04:30 Leaving the bottom",
  ]
}
