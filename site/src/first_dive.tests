// The example in README.md, step by step. Change the two together.
import test_tabs { css, open_tab }
import ./steps { listed_rows, select_band }

with test_tabs

const record = """
  time,depth,temperature,salinity,note
  09:00:00,0,18.0,34.6,Leaving the surface
  09:00:10,10,18.0,34.6
  09:00:20,20,18.0,34.6
  09:00:30,30,18.0,34.6
  09:00:40,40,18.0,34.4
  09:00:50,50,12.0,34.4,A siphonophore
  09:01:00,60,12.0,34.4
  09:01:10,70,12.0,34.4,On the bottom
  09:01:20,70,12.0,34.4
  09:01:30,60,12.0,34.4
  09:01:40,50,12.0,34.4
  09:01:50,40,12.0,34.4
  09:02:00,30,12.0,34.6
  09:02:10,20,18.0,34.6
  09:02:20,10,18.0,34.6
  09:02:30,0,18.0,34.6
  09:02:40,0,18.0,34.6,Surfaced
  """

test "the first dive in README.md has the figures that are given there" {
  set_time_limit(120s)
  tab = open_tab("/")
  tab.click("Paste a dive")
  tab.paste("Dive record", record)
  expect tab.texts(css(".findings p"))
    == ["17 readings and 4 notes, over 2 min 40 s and down to 70 m."]
  tab.click("Open dive")
  expect tab.texts(css(".summary dd")) == ["70 m", "1 min 10 s", "10 s", "1 min 20 s", "10.0 s"]

  expect tab.is_checked("Correct a lag of 10.0 s")
  for _ in 0..2 { tab.click("Correct a lag of 10.0 s") }

  tab.click("Layers")
  expect tab.texts(listed_rows) == [
    "Layer 1 0–30 m 30 m 18.000 °C 34.600 24.967",
    "Boundary 1–2 30–40 m 10 m −6.000 °C −0.200 +1.158",
    "Layer 2 40–70 m 30 m 12.000 °C 34.400 26.125",
  ]

  tab.click("Visits")
  select_band(tab, 45, 55)
  expect tab.texts(css(".figures dd"))[1] == "12.000 °C"
  expect tab.texts(css(".visits tbody tr:has(button)")) == [
    "1 · Descent passing down 09:00:45 09:00:55 10 s 09:00:50 A siphonophore",
    "2 · Ascent passing up 09:01:35 09:01:45 10 s",
  ]
}
