import test_tabs { BrowserTab, css, open_tab }
import ./steps { open_example, paste_dive, select_band }

with test_tabs

// The seconds after 09:00 at which each shape begins and ends, going by the example's 390 seconds.
fn extents(tab: BrowserTab, shapes: Str) -> List<(F64, F64)> {
  plot = tab.bounding_box(css("#timeline .sea"))
  tab.bounding_boxes(css(shapes)).map(box => {
    from = (box.x - plot.x) / plot.width * 390.0
    (from.round(), (from + box.width / plot.width * 390.0).round())
  })
}

test "the phases, the visits and the notes are drawn at their times" {
  tab = open_example()
  select_band(tab, 48, 72)
  expect extents(
    tab,
    "#timeline .descent .trace, #timeline .bottom .trace, #timeline .ascent .trace",
  ) == [(0.0, 220.0), (220.0, 270.0), (270.0, 390.0)]
  expect extents(tab, ".visit") == [(48.0, 132.0), (148.0, 172.0), (318.0, 342.0)]
  expect extents(tab, ".trace.visited") == extents(tab, ".visit")
  expect extents(tab, ".leader") == [(50.0, 50.0), (160.0, 160.0)]

  // The first visit crosses the band, so it's as tall as the band is.
  (band, crossing) =
    (tab.bounding_box(css("#timeline .band")), tab.bounding_boxes(css(".trace.visited"))[0])
  expect crossing.y.is_near(band.y, 0.5) and crossing.height.is_near(band.height, 0.5)
}

test "each lane draws its own sensor" {
  tab = open_tab("/")
  paste_dive(tab, "0,0,20,34\n10,20,15,34\n20,40,10,34")
  expect tab.texts(css(".lane-name")) == ["temp.", "salinity"]
  lanes = tab.bounding_boxes(css(".lane"))
  falling = tab.bounding_boxes(css(".trace.sensor"))[0]
  expect falling.overlaps(lanes[0]) and falling.height > lanes[0].height * 0.8
}
