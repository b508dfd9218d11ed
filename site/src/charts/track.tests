import ../rules/helpers { dive_along }

// One pixel is a second across, and a metre down.
const seconds = Axis { span: Span { from: 0.0, to: 500_000.0 }, start: 0.0, length: 500.0 }
const metres = Axis { span: Span { from: 0.0, to: 100.0 }, start: 0.0, length: 100.0 }

test "the track is cut at the times asked for, and broken at a gap" {
  record = dive_along([(0, 0), (10, 20), (20, 30), (200, 40), (210, 20)])
  expect path(record, :depth, 5000, 205_000, seconds, metres)
    == "M5.0 10.0h0L10.0 20.0L20.0 30.0M200.0 40.0h0L205.0 30.0"
  expect path(record, :depth, 50_000, 60_000, seconds, metres) == ""
}

test "a sensor's line is drawn from that sensor" {
  record = dive_along([(0, 0), (10, 50)])
  expect path(record, :water(:temperature), 0, 10_000, seconds, metres) == "M0.0 20.0h0L10.0 19.5"
  expect path(record, :water(:salinity), 0, 4000, seconds, metres) == "M0.0 34.0h0L4.0 34.0"
}

test "a reading between two gaps is drawn as a dot" {
  record = dive_along([(0, 0), (120, 84), (240, 0)])
  expect path(record, :depth, 0, 240_000, seconds, metres) == "M0.0 0.0h0M120.0 84.0h0M240.0 0.0h0"
  expect path(record, :depth, 1000, 120_000, seconds, metres) == "M120.0 84.0h0"
}

test "every reading is drawn, and joined to the last unless there's a gap" (depths: [u8]) {
  if depths.size < 2 { return }
  record = dive_along(List.filled_by(depths.size, i => (i * 10, Int(depths[i]))))
  whole = Axis {
    span: Span { from: 0.0, to: F64(record.end()) },
    start: 0.0,
    length: F64(record.end()) / 1000.0,
  }

  expected = List.filled_by(depths.size, i => {
    point = "{i * 10}.0 {depths[i]}.0"
    if i == 0 or record.is_gap(i - 1) { "M{point}h0" } else { "L{point}" }
  })

  expect path(record, :depth, 0, record.end(), whole, metres) == expected.join("")
}
