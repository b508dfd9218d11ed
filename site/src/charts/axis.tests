fn axis_over(from: F64, to: F64) -> Axis {
  Axis { span: Span { from, to }, start: 50.0, length: 500.0 }
}

test "values and pixels convert both ways" {
  expect axis_over(100.0, 200.0).pixel(125.0) == 175.0
  expect axis_over(100.0, 200.0).value(175.0) == 125.0
  expect axis_over(100.0, 200.0).edge(900.0) == 550.0
}

test "ticks are at round numbers, with as many places as they need" {
  expect axis_over(0.0, 6300.0).ticks(100.0).map(it => it.label) == ["0", "2,000", "4,000", "6,000"]
  expect axis_over(34.21, 34.39).ticks(100.0).map(it => it.label) == ["34.25", "34.30", "34.35"]
  expect axis_over(0.95, 1.35).ticks(100.0).map(it => it.label) == ["1.0", "1.1", "1.2", "1.3"]
}

test "clock ticks show seconds only when they're that close" {
  expect axis_over(0.0, 7_200_000.0).clock_ticks(200.0).map(it => it.label)
    == ["00:00", "01:00", "02:00"]
  expect axis_over(1000.0, 61_000.0).clock_ticks(200.0).map(it => it.label)
    == ["00:00:30", "00:01:00"]
}

test "a span is kept inside its limits" {
  limits = Span { from: 0.0, to: 100.0 }
  expect Span { from: 90.0, to: 120.0 }.inside(limits) == Span { from: 70.0, to: 100.0 }
  expect Span { from: -5.0, to: 5.0 }.inside(limits) == Span { from: 0.0, to: 10.0 }
  expect Span { from: 50.0, to: 500.0 }.inside(limits) == limits
}

test "what's under a gesture stays under it" {
  axis = axis_over(100.0, 200.0)
  expect axis.following(175.0, 0.0, 2.0, 10.0) == Span { from: 112.5, to: 162.5 }
  expect axis.following(175.0, 50.0, 1.0, 10.0) == Span { from: 90.0, to: 190.0 }
  expect axis.following(175.0, 0.0, 1000.0, 10.0) == Span { from: 122.5, to: 132.5 }
}

// The salinity scale is 72 pixels long on the narrowest phone.
type Length = Int where 70 <= it <= 400
type Thousandths = Int where 0 <= it <= 50_000

// A digit is 6.1 pixels wide.
fn expect_legible(ticks: [Tick]) {
  expect ticks.size >= 2
  for i in 1..ticks.size {
    (left, right) = (ticks[i - 1], ticks[i])
    expect right.pixel - left.pixel > F64(left.label.size + right.label.size) * 6.1 / 2.0
  }
}

test "any scale can be read" (from: Thousandths, size: Thousandths, length: Length) {
  span = Span { from: F64(from) / 1000.0, to: F64(from + 30 + size / each(1, 50, 1000)) / 1000.0 }
  axis = Axis { span, start: 50.0, length: F64(length) }
  ticks = axis.ticks(46.0, overhang: 6.0)
  expect_legible(ticks)
  for tick in ticks {
    expect axis.value(tick.pixel).is_near(tick.label.to_float() else panic("it's a number"), 1e-6)
    half_width = F64(tick.label.size) * 6.1 / 2.0
    expect 44.0 <= tick.pixel - half_width and tick.pixel + half_width <= axis.end() + 6.0
  }
}

test "any clock can be read" (from: u16, seconds: u16, length: Length) {
  span = Span { from: F64(from) * 1000.0, to: (F64(from) + F64(seconds) + 20.0) * 1000.0 }
  expect_legible(Axis { span, start: 50.0, length: F64(length + 100) }.clock_ticks(72.0))
}

test "a short scale has finer steps, or just its outermost numbers if those would crowd" {
  short = Axis { span: Span { from: 5.7, to: 13.5 }, start: 0.0, length: 160.0 }
  expect short.ticks(46.0).map(it => it.label) == ["6", "8", "10", "12"]
  shortest = Axis { span: Span { from: 9.996, to: 10.03 }, start: 0.0, length: 70.0 }
  expect shortest.ticks(46.0, overhang: 6.0).map(it => it.label) == ["10.003", "10.023"]
}
