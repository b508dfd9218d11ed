import test_tabs { css }
import ../steps { open_example }

with test_tabs

const rows = css(".layers tbody tr:has(button)")

test "the example's layers and boundaries are listed from the top down" {
  tab = open_example()
  tab.click("Layers")
  expect tab.texts(rows) == [
    "Layer 1 0–35 m 35 m 18.000 °C 34.600",
    "Boundary 1–2 35–40 m 5 m −3.000 °C −0.100",
    "Layer 2 40–85 m 45 m 15.000 °C 34.500",
    "Boundary 2–3 85–90 m 5 m −4.000 °C −0.200",
    "Layer 3 90–120 m 30 m 11.000 °C 34.300",
  ]

  tab.click("Boundary 1–2")
  expect tab.is_visible("2 visits to 35–40 m") and tab.is_enabled("All depths")
  expect tab.texts(css(".layers [aria-current=true]")) == ["Boundary 1–2"]
}

// The thermometer is 5 m behind. So it puts the step 5 m too deep going down, and 5 m too shallow
// coming up, while salinity has it in the right place.
test "an uncorrected lag smears the boundaries" {
  tab = open_example()
  tab.click("Layers")
  tab.click("Correct a lag of 5.0 s")
  expect tab.texts(rows)[1] == "Boundary 1–2 30–45 m 15 m −3.000 °C −0.100"
  tab.type("Measured from", "descent")
  expect tab.texts(rows)[1] == "Boundary 1–2 35–45 m 10 m −3.000 °C −0.100"
  tab.type("Measured from", "ascent")
  expect tab.texts(rows)[1] == "Boundary 1–2 30–40 m 10 m −3.000 °C −0.100"
}

test "the settings decide what counts as a layer" {
  tab = open_example()
  tab.click("Layers")
  tab.type("Thinnest layer", "50 m")
  expect tab.count(rows) == 0 and tab.has_text(css(".layers"), "No water is that well mixed.")
  tab.type("Thinnest layer", "20 m")
  tab.type("Temperature spread", "0.200 °C")
  tab.type("Salinity spread", "0.002")
  expect tab.count(rows) == 5
  expect [tab.value("Temperature spread"), tab.value("Salinity spread")] == ["2000", "20"]
}
