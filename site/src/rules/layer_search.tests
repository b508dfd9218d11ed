// These draw whole kinds of water, and say what has to be found in it whatever the settings.
import random { Rng }
import ./layers

type Choice = Int where 0 <= it <= 6
type Extra = Int where 0 <= it <= 40
type Percent = Int where -150 <= it <= 150

// Any of the settings that the page offers.
data Settings { temperature: Choice, salinity: Choice, thinnest: Choice }

fn Settings.criteria(self) -> Criteria {
  spreads = [20, 50, 100, 200, 500, 1000, 2000]
  Criteria {
    temperature: spreads[@temperature],
    salinity: spreads[@salinity],
    thinnest: [10, 3, 5, 20, 50][@thinnest % 5],
  }
}

// Water that differs from 20 °C and a salinity of 25 by so many percent of each spread.
fn water(criteria: Criteria, warmer: Int, saltier: Int) -> Water? {
  Water {
    temperature: 200_000 + criteria.temperature * warmer / 100,
    salinity: 250_000 + criteria.salinity * saltier / 100,
  }
}

// Moves each reading at random, within a range that's `percent` of its spread.
fn with_noise(column: [Water?], criteria: Criteria, percent: Int, seed: Int) -> List<Water?> {
  var rng = random.new(seed)
  column.map(metre => {
    clean = try metre
    Water {
      temperature: clean.temperature + rng.below(criteria.temperature * percent / 100 + 1),
      salinity: clean.salinity + rng.below(criteria.salinity * percent / 100 + 1),
    }
  })
}

fn expect_found(column: [Water?], criteria: Criteria, treads: [Band]) {
  found = layers.find(column, criteria).all.map(layer => layer.depths)
  expect treads.filter(tread => not found.any(it => it.has(tread.top) and it.has(tread.bottom)))
    == []

  // The top and the bottom third of a layer are within a quarter of a spread.
  for depths in found {
    metres = profile.within(column, depths).filter_map(it => it)
    third = metres.size / 3
    (upper, lower) = (metres[..third], metres[metres.size - third..])
    cooling = upper.sum(it => Int(it.temperature)) - lower.sum(it => Int(it.temperature))
    freshening = upper.sum(it => Int(it.salinity)) - lower.sum(it => Int(it.salinity))
    expect cooling.abs() / third <= criteria.temperature / 4
    expect freshening.abs() / third <= criteria.salinity / 4
  }
}

// An edge is up to 19 m of any water at all, and `curve` makes it a smooth one.
data Edge { metres: List<(Percent, Percent)>, curve: (Percent, Extra, Bool)? }
type Riser = colder | fresher | blank
data Tread { extra: Extra, above: Edge, below: Edge, riser: Riser }

// How the water differs from a tread's, going away from it.
fn Edge.offsets(self) -> List<(Int, Int)> {
  (height, length, is_salinity) = @curve
    else return @metres[..min(@metres.size, 19)].map(((one, other)) => (Int(one), Int(other)))

  List.filled_by(length % 20, i => {
    offset = height * (i + 1) / (length % 20)
    if is_salinity { (0, offset) } else { (offset, 0) }
  })
}

test "level water is in one layer, whatever its edges" (settings: Settings, stairs: [Tread]) {
  criteria = settings.criteria()
  var column = List<Water?>(), treads = List<Band>(), warmer = 0, saltier = 0
  for tread in stairs[..min(stairs.size, 8)] {
    for (one, other) in tread.above.offsets().reversed() {
      column.push(water(criteria, warmer + one, saltier + other))
    }

    thickness = criteria.thinnest + tread.extra
    treads.push(Band { top: column.size, bottom: column.size + thickness })
    column.grow_by(thickness + 1, water(criteria, warmer, saltier))
    for (one, other) in tread.below.offsets() {
      column.push(water(criteria, warmer + one, saltier + other))
    }

    match tread.riser {
      :colder => warmer -= 500
      :fresher => saltier -= 500
      :blank => column.push(none)
    }
  }

  expect_found(column, criteria, treads)
}

// An edge that curves away from a tread by half a spread to two, over 1 to 10 m.
fn rounded_edge(edit rng: Rng) -> List<Int> {
  (height, length, power) = (rng.between(50, 200), rng.between(1, 10), rng.between(1, 2))
  List.filled_by(length, i => height * (i + 1).pow(power) / length.pow(power))
}

test "each step of a noisy staircase with rounded edges is one layer" {
  (noise, seed) = (each(2, 5, 10, 20), each(0..25))
  criteria = Criteria {}
  var rng = random.new(seed), levels = List<Int>(), treads = List<Band>()
  for step in 0..6 {
    levels.extend(rounded_edge(edit rng).reversed().map(offset => offset - step * 1000))
    thickness = rng.between(15, 40)
    treads.push(Band { top: levels.size, bottom: levels.size + thickness })
    levels.grow_by(thickness + 1, -step * 1000)
    levels.extend(rounded_edge(edit rng).map(offset => -offset - step * 1000))
  }

  clean =
    levels.map(it => if seed % 2 == 0 { water(criteria, it, 0) } else { water(criteria, 0, it) })
  column = with_noise(clean, criteria, noise, seed)
  expect_found(column, criteria, treads)
  expect layers.find(column, criteria).all.size == treads.size
}

// The slope changes by at least half a spread, and may end at a step or where the water does.
test "a steady slope has no layer" (
  settings: Settings,
  gradient: u8,
  extra: Extra,
  is_salinity: Bool,
  has_steps: (Bool, Bool),
) {
  criteria = settings.criteria()
  (spread, per_metre) =
    (if is_salinity { criteria.salinity } else { criteria.temperature }, Int(gradient) + 1)
  var offsets = List.filled_by(spread / 2 / per_metre + 2 + extra, i => i * per_metre)
  if has_steps.1 { offsets.push(offsets.size * per_metre + 2 * spread) }
  if has_steps.0 { offsets.insert(0, -2 * spread) }
  column = offsets.map(offset => some(Water {
    temperature: 200_000 - if is_salinity { 0 } else { offset },
    salinity: 250_000 + if is_salinity { offset } else { 0 },
  }))

  expect propose(column, criteria) == []
}

test "noise doesn't make a layer in a steady slope" {
  criteria = Criteria { thinnest: each(3, 5, 10) }
  tenths = each(3, 15, 30, 40, 50, 60, 80, 120)
  clean = List.filled_by(1000, metre => water(criteria, -metre * tenths / 10, 0))
  expect propose(with_noise(clean, criteria, each(2, 5, 10, 20, 35), tenths), criteria) == []
}

type Length = Int where 150 <= it <= 1200
type Change = Int where 75 <= it <= 300
type Rise = Int where 1 <= it <= 30

// A steady slope of `change` percent of a spread. A step of five spreads at each end takes some
// metres, and goes on the same way or turns back.
data Slope { length: Length, change: Change, is_salinity: Bool, steps: [(Rise, Bool); 2] }

// From the slope's foot, in thousandths of a spread. There are `level` metres between the two.
fn Slope.offsets(self, level: Int) -> List<Int> {
  [above, below] = @steps.map(((rise, turns)) => {
    List.filled_by(rise, i => (i + 1) * (if turns { -5000 } else { 5000 }) / rise)
  }) else panic("there are two steps")

  above.reversed().map(it => it + 10 * @change)
    + List.filled_by(@length, i => 10 * @change * (@length - i) / @length)
    + List.filled(level, 0)
    + below.map(it => -it)
}

// Noise has a range of a tenth of a spread, and rounding is to a twentieth.
type Blur = clean | noisy(u16) | rounded

fn Slope.column(self, level: Int, criteria: Criteria, blur: Blur) -> List<Water?> {
  column = @offsets(level).map(exact => {
    offset = if blur == :rounded { exact.floor_div(50) * 50 } else { exact }
    some(Water {
      temperature: 200_000 + if @is_salinity { 0 } else { criteria.temperature * offset / 1000 },
      salinity: 250_000 + if @is_salinity { criteria.salinity * offset / 1000 } else { 0 },
    })
  })

  if blur is :noisy(seed) { with_noise(column, criteria, 10, seed) } else { column }
}

test "no part of a gentle slope is a layer, whatever steps it ends at" (
  settings: Settings,
  slope: Slope,
  blur: Blur,
  is_upside_down: Bool,
) {
  criteria = settings.criteria()
  column = slope.column(0, criteria, blur)
  expect propose(if is_upside_down { column.reversed() } else { column }, criteria) == []
}

// Noise or rounding can hide the part of the slope that's within a tenth of a spread of the level.
test "level water that runs into a gentle slope doesn't take it in" (
  slope: Slope,
  level: Length,
  blur: Blur,
) {
  hidden = slope.length * (if blur == :clean { 1 } else { 10 }) / slope.change
  foot = slope.steps[0].0 + slope.length
  for layer in propose(slope.column(level, Criteria {}, blur), Criteria {}) {
    // Slope and level water are one layer if they're set off together, and have no trend together.
    expect layer.top >= foot - hidden - 1 or layer.top <= slope.steps[0].0 + 20
  }
}

test "level water is still a layer between a step and a gentle slope, or a slight step" {
  (top, above) = each(
    (1000, List.filled_by(1000, i => water(Criteria {}, (1000 - i) / 10, 0))),
    (400, List.filled(400, water(Criteria {}, 70, 0))),
  )

  step = [-35, -70, -500].map(it => water(Criteria {}, it, 0))
  [layer] = propose(above + List.filled(150, water(Criteria {}, 0, 0)) + step, Criteria {})
      .filter(it => it.bottom > top)
    else panic("there's one layer below")
  expect top - 10 <= layer.top <= top and layer.bottom >= top + 149
}
