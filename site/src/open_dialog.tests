import test_tabs { css, open_tab }
import ./steps { fetch, open_example, paste_dive, select_band }

with test_tabs

const findings = css(".findings p")

test "the example opens with its phases and its lag, and stays in the list" {
  tab = open_example()
  summary: List<Text> = ["120 m", "3 min 40 s", "50 s", "2 min 00 s", "5.0 s"]
  expect tab.texts(css(".summary dd")) == summary
  expect tab.is_disabled("All depths") and tab.count(css(".band")) == 0
  tab.type("Dive", "sagami_bay")
  expect tab.texts(css(".summary dd")) != summary
  tab.type("Dive", "Pasted dive")
  expect tab.texts(css(".summary dd")) == summary
}

test "a second paste replaces the first" {
  tab = open_example()
  paste_dive(tab, "0,0,9,34\n10,20,9,34")
  expect tab.texts(css(".summary dd"))[..2] == ["20 m", "10 s"]
}

test "a paste is explained before it's opened, and outlasts closing the dialog" {
  tab = open_tab("/")
  tab.click("Paste a dive")
  expect tab.is_disabled("Open dive")
  tab.paste("Dive record", "0,1,9,34\n5,deep,9,34\n")
  expect tab.texts(findings) == [
    "A dive needs at least two readings. Line 2 is left out, as its depth isn’t a number from 0 to 12,000 m.",
  ]
  expect tab.is_disabled("Open dive")
  tab.paste("Dive record", "70,12,8,34,Hello")
  tab.press("escape")
  expect tab.texts(css(".summary dd")).first() == "6,262 m"
  tab.click("Paste a dive")
  expect tab.texts(findings) == [
    "2 readings and 1 note, over 1 min 10 s and down to 12 m.",
    "Line 2 is left out, as its depth isn’t a number from 0 to 12,000 m.",
  ]
}

fn every_two_minutes(depths: [Int]) -> Text {
  List.filled_by(depths.size, row => "{row * 120},{depths[row]},{18 - row},34").join("\n")
}

test "a dive's gaps are counted and explained, and it can still be opened" {
  meaning = "A gap is a long silence or a move of over 50 m, and its water is left blank."
  summary = "4 readings and 0 notes, over 6 min 00 s and down to 130 m."
  tab = open_tab("/")
  tab.click("Paste a dive")
  tab.type("Dive record", every_two_minutes([0, 50, 100, 130]))
  expect tab.texts(findings) == [summary]

  tab.type("Dive record", "0,0,18,34\n1,1,18,34\n2,2,18,34\n60,3,18,34")
  expect tab.texts(findings)[1..] == ["1 step is a gap. {meaning}"]

  tab.type("Dive record", every_two_minutes([0, 60, 120, 130]))
  expect tab.texts(findings) == [summary, "2 steps are gaps. {meaning}"]
  tab.click("Open dive")
  expect tab.texts(css(".summary dd")).first() == "130 m"
}

test "a record in decibars is opened as depths, and the dialog says so first" {
  set_time_limit(120s)
  rows = "temperature,salinity\n0,6000,-5,35\n10,6010,-5,35\n20,6020,-5,35"
  tab = open_tab("/")
  tab.click("Paste a dive")
  tab.type("Dive record", "time,pressure (kPa),{rows}")
  expect tab.texts(findings)
    == ["“pressure (kPa)” is in another unit. Use seconds, metres or decibars, and °C."]
  for heading in ["pres", "depth (dbar)", "pressure (dbar)"] {
    tab.type("Dive record", "time,{heading},{rows}")
    expect tab.texts(findings) == [
      "3 readings and 0 notes, over 20 s and down to 5,894 m.",
      "Depths were worked out from pressure, in decibars with 0 at the surface.",
    ]
  }

  tab.click("Open dive")
  expect fetch(tab, "The whole record", "record.csv")[1..].map(line => line.replace("\"", "")) == [
    "0,5874.540,-5.0000,35.0000,", "10,5884.198,-5.0000,35.0000,", "20,5893.856,-5.0000,35.0000,",
  ]
  expect fetch(tab, "Profile, by the metre", "profile.csv")[5881]
    .starts_with("5880,-5.0000,35.0000,-5.3019,")

  tab.click("Potential temperature")
  select_band(tab, 5880, 5880)
  expect tab.texts(css(".figures dd"))[1] == "−5.302 °C"
}

test "the dialog reads each line of headings, or says which one it can't use" {
  rows = "0,0,18,34.5\n5,15,17,34.5"
  tab = open_tab("/")
  tab.click("Paste a dive")
  tab.type("Dive record", "# time,depth,temp,sal\ns,m,degC,psu\n{rows}")
  expect tab.texts(findings) == ["2 readings and 0 notes, over 5 s and down to 15 m."]
  tab.type("Dive record", "time,depth,temp,sal\ns,ft,degC,psu\n{rows}")
  expect tab.texts(findings)
    == ["“depth (ft)” is in another unit. Use seconds, metres or decibars, and °C."]
  tab.type("Dive record", "time,depth,temp,sal\n{rows}\ntime,depth,sal,temp\n10,15,34.5,17")
  expect tab.texts(findings) == [
    "Line 4 is a header that doesn’t match the readings above it. Give the whole record the same columns and units.",
  ]
  expect tab.is_disabled("Open dive")
}

test "a dropped file opens under its name, unless it isn't text" {
  tab = open_tab("/")
  tab.add_file("photo.jpg", "image/jpeg", [255, 216, 255])
  tab.add_file("dive-1500.csv", "text/csv", example.text().bytes)
  tab.click("Paste a dive")
  tab.drop_files(css(".drop-zone"), ["photo.jpg"])
  expect tab.texts(findings) == ["photo.jpg couldn’t be read as UTF-8 text."]
  tab.drop_files(css(".drop-zone"), ["dive-1500.csv"])
  expect tab.texts(findings) == ["79 readings and 6 notes, over 6 min 30 s and down to 120 m."]
  tab.click("Open dive")
  expect tab.has_text(css("select"), "dive-1500.csv")
  expect tab.texts(css(".summary dd")).first() == "120 m"
}

test "a dive with AM and PM is shown on the 24-hour clock" {
  tab = open_tab("/")
  for (times, visit) in [
    (
      ["2027-01-08 12:59:50 PM", "2027-01-08 1:00:00 PM", "2027-01-08 1:00:10 PM"],
      "12:59:55 13:00:05",
    ),
    (["11:59:50 pm", "12:00:00 am", "12:00:10 am"], "23:59:55 24:00:05"),
  ] {
    paste_dive(tab, "{times[0]},0,18,34\n{times[1]},10,17,34\n{times[2]},20,16,34")
    expect tab.texts(css(".summary dd"))[..4] == ["20 m", "20 s", "none", "none"]
    select_band(tab, 5, 15)
    expect tab.texts(css(".visits tbody tr:has(button)"))
      == ["1 · Descent passing down {visit} 10 s"]
  }
}

test "an hour that can't go with AM or PM is reported" {
  tab = open_tab("/")
  tab.click("Paste a dive")
  tab.paste(
    "Dive record",
    """
      2027-01-08 11:59:50 AM,0,18,34
      2027-01-08 12:00:10 PM,20,17,34
      2027-01-08 13:00:00 AM,30,16,34
      """,
  )
  expect tab.texts(findings) == [
    "2 readings and 0 notes, over 20 s and down to 20 m.",
    "Line 3 is left out, as its time can’t be read.",
  ]
}

test "opening a file doesn't erase what was typed" {
  tab = open_tab("/")
  tab.add_file("dive-1500.csv", "text/csv", example.text().bytes)
  tab.click("Paste a dive")
  tab.paste("Dive record", "0,1,9,34,Half done")
  tab.drop_files(css(".drop-zone"), ["dive-1500.csv"])
  tab.click("Open dive")
  tab.click("Paste a dive")
  expect tab.value("Dive record") == "0,1,9,34,Half done"
}

test "a draft lasts until it's opened, whatever else is done in the dialog" {
  set_time_limit(120s)
  tab = open_tab("/")
  tab.add_file("photo.jpg", "image/jpeg", [255, 216, 255])
  tab.add_file("dive-1500.csv", "text/csv", example.text().bytes)
  draft = "0,0,9,34\n10,20,9,34"
  tab.click("Paste a dive")
  tab.paste("Dive record", draft)
  ways_out: [(Str?, Str)] = [
    (none, "Cancel"),
    ("photo.jpg", "Cancel"),
    ("dive-1500.csv", "Cancel"),
    ("dive-1500.csv", "Open dive"),
  ]

  for (name, button) in ways_out {
    if name is some(dropped) { tab.drop_files(css(".drop-zone"), [dropped]) }
    tab.click(button)
    tab.click("Paste a dive")
    if tab.is_visible("Remove file") { tab.click("Remove file") }
    expect tab.value("Dive record") == draft
  }

  tab.click("Open dive")
  expect tab.texts(css(".summary dd")).first() == "20 m"
  tab.click("Paste a dive")
  expect tab.value("Dive record") == ""
}
