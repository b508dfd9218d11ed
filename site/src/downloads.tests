import test_tabs
import ./steps { fetch, open_example, select_band }

with test_tabs

test "the downloads hold what the page shows" {
  tab = open_example()
  expect fetch(tab, "Layers and boundaries", "layers.csv")[1..3]
    == ["Layer 1,0,35,18.0000,34.6000,,,24.9674,,", "Boundary 1-2,35,40,,,-3.0000,-0.1000,,0.6218,"]
  expect fetch(tab, "Profile, by the metre", "profile.csv")[38]
    == "37,16.8000,34.5600,16.7939,25.2261"
  expect fetch(tab, "The whole record", "record.csv")[9] == "32440,40.000,18.0000,34.5000,"
  select_band(tab, 100, 120)
  expect fetch(tab, "Visits to the band", "visits-100-120m.csv")[1..] == [
    "1,09:03:20,09:04:50,90,Descent to ascent,down and back up,no,09:03:40 On the bottom / 09:04:30 Leaving the bottom",
  ]
}

// The first layer averages 17.99699 °C, and a mean is rounded down.
test "the layers' headings say which temperature they have" {
  tab = open_example()
  expect fetch(tab, "Layers and boundaries", "layers.csv")[0]
    == "name,top_m,bottom_m,mean_temperature_c,mean_salinity,temperature_change_c,salinity_change,mean_sigma_theta,sigma_theta_change,by_hand"
  tab.click("Potential temperature")
  expect fetch(tab, "Layers and boundaries", "layers.csv")[..2] == [
    "name,top_m,bottom_m,mean_potential_temperature_c,mean_salinity,potential_temperature_change_c,salinity_change,mean_sigma_theta,sigma_theta_change,by_hand",
    "Layer 1,0,35,17.9969,34.6000,,,24.9674,,",
  ]
}
