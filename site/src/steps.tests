// Steps that several page tests take.
import test_tabs { BrowserTab, css, open_tab }
import ./files/writer
import ./rules/dive { Dive }

// The rows of the Layers tab's table, each of which is a layer or a boundary.
const layer_row = ".layers tbody tr:has(button)"
pub const listed_rows = css(layer_row)

// The example's rows are 5 s and 5 m apart, and its times are easy to work out:
//
//   09:00:00    0 m    09:02:20   80 m    09:04:30  120 m
//   09:00:50   50 m    09:02:40   60 m    09:06:30    0 m
//   09:01:50   50 m    09:03:40  120 m
//
// The water is 18 °C down to 35 m, 15 °C from 40 to 85 m, and 11 °C from 90 m.
pub fn open_example() -> BrowserTab {
  tab = open_tab("/")
  tab.click("Paste a dive")
  tab.click("Fill in an example")
  tab.click("Open dive")
  tab
}

pub fn paste_dive(tab: BrowserTab, text: Str) {
  tab.click("Paste a dive")
  tab.paste("Dive record", text)
  tab.click("Open dive")
}

// A long dive is quicker to drop than to paste.
pub fn open_file(tab: BrowserTab, text: Str) {
  tab.add_file("dive.csv", "text/csv", text.bytes)
  tab.click("Paste a dive")
  tab.drop_files(css(".drop-zone"), ["dive.csv"])
  tab.click("Open dive")
}

// Opens a new tab, and a file of the record in it.
pub fn open_record(record: Dive) -> BrowserTab {
  tab = open_tab("/")
  open_file(tab, writer.record(record))
  tab
}

pub fn select_band(tab: BrowserTab, from: Int, to: Int) {
  tab.type("From (m)", "{from}")
  tab.type("To (m)", "{to}")
  tab.click("Select band")
}

// Opens the Layers tab, and gives the depths of each layer and boundary.
pub fn layer_depths(tab: BrowserTab) -> List<Text> {
  tab.click("Layers")
  tab.texts(css("{layer_row} > :nth-child(2)"))
}

// Gives the file's lines, from its header on.
pub fn fetch(tab: BrowserTab, item: Str, name: Str) -> List<Text> {
  tab.click("Download")
  tab.click(item)
  file = tab.downloads().last() else panic("something was downloaded")
  expect file.name == name
  file.text().replace("\u{feff}", "").lines().map(line => Text(line))
}
