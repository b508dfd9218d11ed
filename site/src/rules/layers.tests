import ./dive { Reading }
import ./helpers { dive_of }
import ./survey { Survey }

// A run of metres whose temperature starts at `from`, and changes by `slope` with each.
fn run(count: Int, from: Int, slope: Int = 0, salinity: Int = 340_000) -> List<Water?> {
  List.filled_by(count, i => some(Water { temperature: from + i * slope, salinity }))
}

fn extents(column: [Water?], criteria: Criteria = Criteria {}) -> List<(Int, Int)> {
  find(column, criteria).all.map(layer => (Int(layer.depths.top), Int(layer.depths.bottom)))
}

fn boundaries_of(column: [Water?]) -> List<Boundary> {
  find(column, Criteria {}).boundaries(column, Criteria {})
}

test "a staircase has a layer for each tread, and a boundary for each riser" {
  column = run(30, 100_000) + run(3, 98_000, slope: -2000) + run(20, 92_000, salinity: 339_000)
  expect extents(column) == [(0, 29), (33, 52)]
  depths = Band { top: 29, bottom: 33 }
  expect boundaries_of(column)
    == [Boundary { above: 0, depths, temperature_change: -8000, salinity_change: -1000 }]
}

test "a step in salinity alone divides two layers" {
  expect extents(run(20, 50_000) + run(20, 50_000, salinity: 341_000)) == [(0, 19), (20, 39)]
}

test "a steady slope has no layers, however gentle it is" {
  expect extents(run(1000, 100_000, slope: each(-1, -3, -15, -80))) == []
}

test "a layer has to be thick enough" {
  column = run(11, 100_000) + run(10, 90_000)
  expect extents(column) == [(0, 10)]
  expect extents(column, Criteria { thinnest: 9 }) == [(0, 10), (11, 20)]
}

test "neither a layer nor a boundary spans a blank" {
  column = run(20, 100_000) + [none] + run(20, 100_000) + [none] + run(20, 90_000)
  expect extents(column) == [(0, 19), (21, 40), (42, 61)]
  expect boundaries_of(column) == []
}

test "a boundary needs a change of over a spread, in either sensor" {
  (warmer, saltier, count) = each((200, 100, 0), (201, 0, 1), (-201, 0, 1), (0, -101, 1))
  column =
    run(20, 100_000) + run(1, 50_000) + run(20, 100_000 + warmer, salinity: 340_000 + saltier)
  expect extents(column) == [(0, 19), (21, 40)] and boundaries_of(column).size == count
}

test "layers that are far apart have no boundary" {
  between = each(19, 20)
  column = run(20, 100_000) + run(between, 99_000, slope: -1000) + run(20, 70_000)
  expect boundaries_of(column).size == if between == 19 { 1 } else { 0 }
}

test "a layer is confirmed if the two ways' means are within a spread, and not otherwise" {
  (warmer, saltier, is_kept) = each(
    (200, 100, true),
    (-200, -100, true),
    (201, 0, false),
    (-201, 0, false),
    (0, 101, false),
    (0, -101, false),
  )

  (upper, lower) = (run(20, 100_000), run(20, 50_000))
  down = upper + run(20, 80_000) + lower
  up = upper + run(20, 80_000 + warmer, salinity: 340_000 + saltier) + lower
  kept = confirmed(layer_search.propose(down, Criteria {}), down, up, Criteria {})
  expect kept.map(depths => Int(depths.top)) == if is_kept { [0, 20, 40] } else { [0, 40] }
}

test "a layer that only one way measured is confirmed" {
  (column, blank) = (run(20, 100_000), List<Water?>.filled(20, none))
  (down, up) = each((column, blank), (blank, column))
  expect confirmed(layer_search.propose(column, Criteria {}), down, up, Criteria {}).size == 1
}

// The descent's own mean has an edge in it, which the ascent missed.
test "the two ways are compared on just the metres that both measured" {
  down = run(2, 100_200) + run(18, 100_000)
  up = List<Water?>.filled(2, none) + run(18, 99_800)
  expect confirmed([Band { top: 0, bottom: 19 }], down, up, Criteria {}).size == 1
}

test "a layer that one way partly missed is disputed on level water, or on over 20 m of any" {
  (shared, slope, is_kept) = each((2, 0, true), (3, 0, false), (20, 30, true), (21, 30, false))
  down = run(shared, 100_300, slope: slope) + List<Water?>.filled(40 - shared, none)
  kept = confirmed([Band { top: 0, bottom: 39 }], down, run(40, 100_000), Criteria {})
  expect kept.size == if is_kept { 1 } else { 0 }
}

test "a layer is new only if it shares no metre with a listed one" {
  listed = find([none] + run(20, 100_000), Criteria {})
  (top, count) = each((20, 1), (21, 2))
  others = List<Water?>.filled(top, none) + run(20, 100_000) + run(20, 90_000)
  expect listed.count_new(find(others, Criteria {})) == count and listed.count_new(listed) == 0
}

test "an empty profile has no layers" { expect extents([]) == [] and extents([none, none]) == [] }

type Tread = Int where 11 <= it <= 60

test "every tread of a noisy staircase is found" (treads: [Tread], noise: [u8]) {
  var column = List<Water?>(), expected = List<(Int, Int)>()
  for i, thickness in treads[..min(treads.size, 20)] {
    expected.push((column.size, column.size + thickness - 1))
    for _ in 0..thickness {
      wobble = Int(noise.get(column.size % 17) else 0) % 40
      column.append(run(1, 200_000 - i * 1000 + wobble))
    }
  }

  expect extents(column) == expected
}

// The profile of a descent at a metre a second, from rows of depth, temperature and salinity.
fn descent(rows: [(Int, Int, Int)]) -> List<Water?> {
  readings = rows.map(((metre, temperature, salinity)) => {
    Reading { time: metre * 1000, depth: metre * 1000, water: Water { temperature, salinity } }
  })

  Survey(dive_of(readings)).column(:whole_dive, 0, :as_measured)
}

fn thermal_descent(rows: [(Int, Int)]) -> List<Water?> {
  descent(rows.map(((metre, temperature)) => (metre, temperature, 345_000)))
}

test "level water under a rounded edge is a layer, at every temperature spread" {
  column =
    thermal_descent([(0, 160_000), (10, 150_200), (16, 150_000), (36, 150_000), (46, 140_000)])
  [layer] = find(column, Criteria {}).all else panic("there's one layer")
  expect 10 <= layer.depths.top <= 16 and layer.depths.bottom == 36
  expect 150_000 <= layer.mean.temperature <= 150_030
  expect extents(column, Criteria { temperature: each(20, 50, 100, 500, 1000, 2000) }).size == 1
}

test "level water over a rounded edge in salinity is a layer" {
  rows = [(0, 340_000), (10, 345_000), (30, 345_000), (36, 345_100), (46, 350_000)]
  column = descent(rows.map(((metre, salinity)) => (metre, 150_000, salinity)))
  [(top, bottom)] = extents(column) else panic("there's one layer")
  expect top == 10 and 30 <= bottom <= 36
}

test "a tread with two rounded edges keeps its place in a staircase" {
  column = thermal_descent([
    (0, 160_000), (20, 160_000), (24, 150_100), (32, 150_000), (52, 150_000), (60, 149_900),
    (64, 140_000), (84, 140_000),
  ])
  [upper, middle, lower] = find(column, Criteria {}).all else panic("there are three layers")
  expect upper.depths == Band { top: 0, bottom: 20 } and upper.mean.temperature == 160_000
  expect 24 <= middle.depths.top <= 32 and 52 <= middle.depths.bottom <= 60
  expect (middle.mean.temperature - 150_000).abs() <= 20
  expect lower.depths == Band { top: 64, bottom: 84 } and lower.mean.temperature == 140_000

  changes = boundaries_of(column).map(boundary => boundary.temperature_change)
  expect changes.size == 2 and changes.all(change => (change + 10_000).abs() <= 20)
}

test "a long, gentle slope between two steps has no layer" {
  slope = List.filled_by(11, i => (10 + 20 * i, 150_000 - 60 * i))
  expect extents(thermal_descent([(0, 160_000)] + slope + [(220, 140_000)])) == []
}

// The edge uses up a run's spread, so that the slightest noise would end the run.
test "noise at the bottom of level water isn't left out in favour of the edge at its top" {
  step = run(5, 90_000)
  expect extents(run(8, 100_200) + run(100, 100_000) + run(3, 99_995) + step) == [(8, 110)]

  edge = run(6, 100_200, slope: -20) + run(3, 100_045)
  expect extents(edge + run(20, 100_000) + run(1, 99_980) + step) == [(6, 29)]
}
