import ./layers { Layers }

fn level(count: Int, temperature: Int, salinity: Int) -> List<Water?> {
  List.filled(count, some(Water { temperature, salinity }))
}

fn blank(count: Int) -> List<Water?> { List.filled(count, none) }

fn blended(down: [Water?], up: [Water?]) -> List<Water?> {
  List.filled_by(down.size, metre => profile.blend(down[metre], none, up[metre]))
}

fn proposed(down: [Water?], up: [Water?], criteria: Criteria = Criteria {}) -> List<Band> {
  whole = blended(down, up)
  propose(Profiles { whole, down, up }, criteria)
}

test "one odd reading at the end of a gap doesn't split a layer" {
  down = level(40, 100_000, 0) + level(1, each(99_880, 100_120), 0) + blank(40)
  expect proposed(down, level(81, 100_160, 0)) == [Band { top: 0, bottom: 80 }]
}

// Closing the seam takes the lower layer off the end of the scale.
test "seams are closed in water at either end of a sensor's scale" {
  (temperature, salinity, inward) = each((dive.coldest, 0, 1), (dive.hottest, dive.saltiest, -1))
  lower = level(20, temperature, salinity)
  down = level(40, temperature + 1000 * inward, salinity + 1000 * inward) + lower
  up = blank(20) + level(20, temperature + 1160 * inward, salinity + 1080 * inward) + lower
  expect proposed(down, up) == [Band { top: 0, bottom: 39 }, Band { top: 40, bottom: 59 }]
}

type Metres = Int where 1 <= it <= 25
type Warmth = Int where -6 <= it <= 6

test "whatever each way measured, what's confirmed is sound and in order" (
  stretches: [(Metres, Warmth?, Warmth?)],
) {
  var down = List<Water?>(), up = List<Water?>()
  for (count, going, coming) in stretches.first_items(40) {
    down.grow_by(count, going.map(it => Water { temperature: 60 * it, salinity: 0 }))
    up.grow_by(count, coming.map(it => Water { temperature: 60 * it, salinity: 0 }))
  }

  criteria = Criteria { thinnest: 3 }
  kept = layers.confirmed(proposed(down, up, criteria), down, up, criteria)
  expect Layers.at(kept, blended(down, up), criteria).all.size == kept.size
}
