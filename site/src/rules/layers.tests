// A run of metres whose temperature starts at `from`, and changes by `slope` with each.
fn run(count: Int, from: Int, slope: Int = 0, salinity: Int = 340_000) -> List<Water?> {
  List.filled_by(count, i => some(Water { temperature: from + i * slope, salinity }))
}

fn extents(column: [Water?], criteria: Criteria = Criteria {}) -> List<(Int, Int)> {
  find(column, criteria).all.map(layer => (Int(layer.depths.top), Int(layer.depths.bottom)))
}

fn boundaries_of(column: [Water?]) -> List<Boundary> {
  find(column, Criteria {}).boundaries(column, Criteria {})
}

test "a staircase has a layer for each tread, and a boundary for each riser" {
  column = run(30, 100_000) + run(3, 98_000, slope: -2000) + run(20, 92_000, salinity: 339_000)
  expect extents(column) == [(0, 29), (33, 52)]
  depths = Band { top: 29, bottom: 33 }
  expect boundaries_of(column)
    == [Boundary { above: 0, depths, temperature_change: -8000, salinity_change: -1000 }]
}

test "a step in salinity alone divides two layers" {
  expect extents(run(20, 50_000) + run(20, 50_000, salinity: 341_000)) == [(0, 19), (20, 39)]
}

test "a steady slope has no layers, however gentle it is" {
  expect extents(run(1000, 100_000, slope: each(-1, -3, -15, -80))) == []
}

test "a layer has to be thick enough" {
  column = run(11, 100_000) + run(10, 90_000)
  expect extents(column) == [(0, 10)]
  expect extents(column, Criteria { thinnest: 9 }) == [(0, 10), (11, 20)]
}

test "neither a layer nor a boundary spans a blank" {
  column = run(20, 100_000) + [none] + run(20, 100_000) + [none] + run(20, 90_000)
  expect extents(column) == [(0, 19), (21, 40), (42, 61)]
  expect boundaries_of(column) == []
}

test "layers that are far apart have no boundary" {
  between = each(19, 20)
  column = run(20, 100_000) + run(between, 99_000, slope: -1000) + run(20, 70_000)
  expect boundaries_of(column).size == if between == 19 { 1 } else { 0 }
}

test "an empty profile has no layers" { expect extents([]) == [] and extents([none, none]) == [] }

type Tread = Int where 11 <= it <= 60

test "every tread of a noisy staircase is found" (treads: [Tread], noise: [u8]) {
  var column = List<Water?>(), expected = List<(Int, Int)>()
  for i, thickness in treads[..min(treads.size, 20)] {
    expected.push((column.size, column.size + thickness - 1))
    for _ in 0..thickness {
      wobble = Int(noise.get(column.size % 17) else 0) % 40
      column.append(run(1, 200_000 - i * 1000 + wobble))
    }
  }

  expect extents(column) == expected
}
