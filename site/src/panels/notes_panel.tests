import test_tabs { css, open_tab }
import ../steps { open_example, paste_dive }

with test_tabs

test "each note has its depth, which selects the water round it" {
  tab = open_example()
  expect tab.count(css(".note")) == 6 and tab.count(css(".note.visited")) == 0
  tab.click("Crew’s notes")
  expect tab.texts(css(".notes tbody tr:has(button)"))[..3] == [
    "09:00:00 0 m Leaving the surface",
    "09:00:50 50 m Stopping to film a jelly",
    "09:02:40 60 m Back up for a second look",
  ]

  tab.click("50 m")
  expect tab.is_visible("3 visits to 40–60 m") and tab.count(css(".note.visited")) == 2
  expect tab.texts(css(".callout")) == ["Stopping to film a jelly", "Back up for a second look"]
}

test "a note from before the record, or from a gap in it, has no depth" {
  tab = open_tab("/")
  paste_dive(tab, "0,,,,Hatch closed\n60,0,20,34\n70,20,15,34\n90,,,,Rebooting\n900,30,15,34")
  tab.click("Crew’s notes")
  expect tab.texts(css(".notes tbody tr:has(td + td)"))
    == ["00:00:00 unknown Hatch closed", "00:01:30 unknown Rebooting"]
  expect tab.count(css(".note")) == 1
}
