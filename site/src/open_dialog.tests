import test_tabs { css, open_tab }
import ./steps { open_example, paste_dive }

with test_tabs

const findings = css(".findings p")

test "the example opens with its phases and its lag, and stays in the list" {
  tab = open_example()
  summary: List<Text> = ["120 m", "3 min 40 s", "50 s", "2 min 00 s", "5.0 s"]
  expect tab.texts(css(".summary dd")) == summary
  expect tab.is_disabled("All depths") and tab.count(css(".band")) == 0
  tab.type("Dive", "sagami_bay")
  expect tab.texts(css(".summary dd")) != summary
  tab.type("Dive", "Pasted dive")
  expect tab.texts(css(".summary dd")) == summary
}

test "a second paste replaces the first" {
  tab = open_example()
  paste_dive(tab, "0,0,9,34\n10,20,9,34")
  expect tab.texts(css(".summary dd"))[..2] == ["20 m", "10 s"]
}

test "a paste is explained before it's opened, and outlasts closing the dialog" {
  tab = open_tab("/")
  tab.click("Paste a dive")
  expect tab.is_disabled("Open dive")
  tab.paste("Dive record", "0,1,9,34\n5,deep,9,34\n")
  expect tab.texts(findings) == [
    "A dive needs at least two readings. Line 2 is left out, as its depth isn’t a number from 0 to 12,000 m.",
  ]
  expect tab.is_disabled("Open dive")
  tab.paste("Dive record", "70,12,8,34,Hello")
  tab.press("escape")
  expect tab.texts(css(".summary dd")).first() == "6,262 m"
  tab.click("Paste a dive")
  expect tab.texts(findings) == [
    "2 readings and 1 note, over 1 min 10 s and down to 12 m.",
    "Line 2 is left out, as its depth isn’t a number from 0 to 12,000 m.",
  ]
}

test "a dropped file opens under its name, unless it isn't text" {
  tab = open_tab("/")
  tab.add_file("photo.jpg", "image/jpeg", [255, 216, 255])
  tab.add_file("dive-1500.csv", "text/csv", example.text().bytes)
  tab.click("Paste a dive")
  tab.drop_files(css(".drop-zone"), ["photo.jpg"])
  expect tab.texts(findings) == ["photo.jpg couldn’t be read as UTF-8 text."]
  tab.drop_files(css(".drop-zone"), ["dive-1500.csv"])
  expect tab.texts(findings) == ["79 readings and 6 notes, over 6 min 30 s and down to 120 m."]
  tab.click("Open dive")
  expect tab.has_text(css("select"), "dive-1500.csv")
  expect tab.texts(css(".summary dd")).first() == "120 m"
}
