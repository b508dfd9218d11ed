fn water(degrees: Int) -> Water? { Water { temperature: degrees * 10_000, salinity: 340_000 } }

const column: List<Water?> = [none, water(9), water(8), none, none, water(5), water(4)]

// Ten pixels are a degree across, and a metre down.
const by_tens = Axis { span: Span { from: 0.0, to: 50.0 }, start: 0.0, length: 500.0 }

test "a trace is drawn from its own sensor, and doesn't cross blank metres" {
  expect path(column, :temperature, by_tens, by_tens)
    == "M90.0 10.0h0L80.0 20.0M50.0 50.0h0L40.0 60.0"
  expect path(column[..3], :salinity, by_tens, by_tens) == "M340.0 10.0h0L340.0 20.0"
}

test "the blanks are above, between and below what was measured" {
  expect blanks(column, by_tens.span).map(it => (it.from, it.to))
    == [(0.0, 1.0), (2.0, 5.0), (6.0, 50.0)]
}

test "blank water has no range of values" { expect fit(:temperature, column[3..5]) is none }
