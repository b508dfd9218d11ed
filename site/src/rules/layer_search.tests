// These draw whole kinds of water, and say what has to be found in it whatever the settings.
import random { Rng }
import ./layers

type Choice = Int where 0 <= it <= 6
type Extra = Int where 0 <= it <= 40
type Percent = Int where -150 <= it <= 150

// Any of the settings that the page offers.
data Settings { temperature: Choice, salinity: Choice, thinnest: Choice }

fn Settings.criteria(self) -> Criteria {
  spreads = [20, 50, 100, 200, 500, 1000, 2000]
  Criteria {
    temperature: spreads[@temperature],
    salinity: spreads[@salinity],
    thinnest: [10, 3, 5, 20, 50][@thinnest % 5],
  }
}

// Water that differs from 20 °C and a salinity of 25 by so many percent of each spread.
fn water(criteria: Criteria, warmer: Int, saltier: Int) -> Water? {
  Water {
    temperature: 200_000 + criteria.temperature * warmer / 100,
    salinity: 250_000 + criteria.salinity * saltier / 100,
  }
}

// Moves each reading at random, within a range that's `percent` of its spread.
fn with_noise(column: [Water?], criteria: Criteria, percent: Int, seed: Int) -> List<Water?> {
  var rng = random.new(seed)
  column.map(metre => {
    clean = try metre
    Water {
      temperature: clean.temperature + rng.below(criteria.temperature * percent / 100 + 1),
      salinity: clean.salinity + rng.below(criteria.salinity * percent / 100 + 1),
    }
  })
}

fn expect_found(column: [Water?], criteria: Criteria, treads: [Band]) {
  found = layers.find(column, criteria).all.map(layer => layer.depths)
  expect treads.filter(tread => not found.any(it => it.has(tread.top) and it.has(tread.bottom)))
    == []

  // The top and the bottom third of a layer are within a quarter of a spread.
  for depths in found {
    metres = profile.within(column, depths).filter_map(it => it)
    third = metres.size / 3
    (upper, lower) = (metres[..third], metres[metres.size - third..])
    cooling = upper.sum(it => Int(it.temperature)) - lower.sum(it => Int(it.temperature))
    freshening = upper.sum(it => Int(it.salinity)) - lower.sum(it => Int(it.salinity))
    expect cooling.abs() / third <= criteria.temperature / 4
    expect freshening.abs() / third <= criteria.salinity / 4
  }
}

// An edge is up to 19 m of any water at all, and `curve` makes it a smooth one.
data Edge { metres: List<(Percent, Percent)>, curve: (Percent, Extra, Bool)? }
type Riser = colder | fresher | blank
data Tread { extra: Extra, above: Edge, below: Edge, riser: Riser }

// How the water differs from a tread's, going away from it.
fn Edge.offsets(self) -> List<(Int, Int)> {
  (height, length, is_salinity) = @curve
    else return @metres[..min(@metres.size, 19)].map(((one, other)) => (Int(one), Int(other)))

  List.filled_by(length % 20, i => {
    offset = height * (i + 1) / (length % 20)
    if is_salinity { (0, offset) } else { (offset, 0) }
  })
}

test "level water is in one layer, whatever its edges" (settings: Settings, stairs: [Tread]) {
  criteria = settings.criteria()
  var column = List<Water?>(), treads = List<Band>(), warmer = 0, saltier = 0
  for tread in stairs[..min(stairs.size, 8)] {
    for (one, other) in tread.above.offsets().reversed() {
      column.push(water(criteria, warmer + one, saltier + other))
    }

    thickness = criteria.thinnest + tread.extra
    treads.push(Band { top: column.size, bottom: column.size + thickness })
    column.grow_by(thickness + 1, water(criteria, warmer, saltier))
    for (one, other) in tread.below.offsets() {
      column.push(water(criteria, warmer + one, saltier + other))
    }

    match tread.riser {
      :colder => warmer -= 500
      :fresher => saltier -= 500
      :blank => column.push(none)
    }
  }

  expect_found(column, criteria, treads)
}

// An edge that curves away from a tread by half a spread to two, over 1 to 10 m.
fn rounded_edge(edit rng: Rng) -> List<Int> {
  (height, length, power) = (rng.between(50, 200), rng.between(1, 10), rng.between(1, 2))
  List.filled_by(length, i => height * (i + 1).pow(power) / length.pow(power))
}

test "each step of a noisy staircase with rounded edges is one layer" {
  (noise, seed) = (each(2, 5, 10, 20), each(0..25))
  criteria = Criteria {}
  var rng = random.new(seed), levels = List<Int>(), treads = List<Band>()
  for step in 0..6 {
    levels.extend(rounded_edge(edit rng).reversed().map(offset => offset - step * 1000))
    thickness = rng.between(15, 40)
    treads.push(Band { top: levels.size, bottom: levels.size + thickness })
    levels.grow_by(thickness + 1, -step * 1000)
    levels.extend(rounded_edge(edit rng).map(offset => -offset - step * 1000))
  }

  clean =
    levels.map(it => if seed % 2 == 0 { water(criteria, it, 0) } else { water(criteria, 0, it) })
  column = with_noise(clean, criteria, noise, seed)
  expect_found(column, criteria, treads)
  expect layers.find(column, criteria).all.size == treads.size
}

// The slope changes by at least half a spread, and may end at a step or where the water does.
test "a steady slope has no layer" (
  settings: Settings,
  gradient: u8,
  extra: Extra,
  is_salinity: Bool,
  has_steps: (Bool, Bool),
) {
  criteria = settings.criteria()
  (spread, per_metre) =
    (if is_salinity { criteria.salinity } else { criteria.temperature }, Int(gradient) + 1)
  var offsets = List.filled_by(spread / 2 / per_metre + 2 + extra, i => i * per_metre)
  if has_steps.1 { offsets.push(offsets.size * per_metre + 2 * spread) }
  if has_steps.0 { offsets.insert(0, -2 * spread) }
  column = offsets.map(offset => some(Water {
    temperature: 200_000 - if is_salinity { 0 } else { offset },
    salinity: 250_000 + if is_salinity { offset } else { 0 },
  }))

  expect propose(column, criteria) == []
}

test "noise doesn't make a layer in a steady slope" {
  criteria = Criteria { thinnest: each(3, 5, 10) }
  tenths = each(3, 15, 30, 40, 50, 60, 80, 120)
  clean = List.filled_by(1000, metre => water(criteria, -metre * tenths / 10, 0))
  expect propose(with_noise(clean, criteria, each(2, 5, 10, 20, 35), tenths), criteria) == []
}
