// Well-mixed layers, and the sharp boundaries between them.
import ./band { Band }
import ./dive { Water }
import ./layer_search
import ./mixing { Criteria, Spread }
import ./profile

// Two layers that are further apart than this, in metres, have a slope between them.
pub const thickest_boundary = 20

pub data Layer { depths: Band, mean: Water }

// The step from one layer to the next. `above` is the upper layer's position, and each change is
// the lower layer's mean less the upper's.
pub data Boundary { above: Size, depths: Band, temperature_change: Int, salinity_change: Int }

// The layers are in order of depth, and no two share a metre.
pub type Layers { pub readonly all: List<Layer> }
  claim every lower in 0..@all.size {
    every upper in 0..lower { @all[upper].depths.bottom < @all[lower].depths.top }
  }

pub fn find(column: [Water?], criteria: Criteria) -> Layers {
  claim every layer in result.all { is_sound(column, criteria, layer) }

  var all = List<Layer>()
  for depths in layer_search.propose(column, criteria) {
    if all.any(above => above.depths.bottom >= depths.top) { panic("layers are proposed in order") }
    all.push(measure(column, criteria, depths) else panic("a layer that's proposed is sound"))
  }

  Layers { all }
}

// A layer is thick enough, has no blank metre, is well mixed, and has the mean of its own metres.
pub spec fn is_sound(column: [Water?], criteria: Criteria, layer: Layer) -> Bool {
  (top, bottom) = (layer.depths.top, layer.depths.bottom)
  bottom < column.size
    and bottom - top >= criteria.thinnest
    and mixing.is_uniform(column[top..=bottom], criteria)
    and profile.average(column[top..=bottom]) == layer.mean
}

fn measure(column: [Water?], criteria: Criteria, depths: Band) -> Layer? {
  claim if result is some(layer) { layer.depths == depths and is_sound(column, criteria, layer) }

  if depths.bottom >= column.size or depths.thickness() < criteria.thinnest { return none }
  metres = column[depths.top..=depths.bottom]
  if not mixing.is_mixed(metres, criteria) { return none }
  Layer { depths, mean: try profile.average(metres) }
}

// If a step is at one depth going down and another coming up, the mean of the two has a plateau
// between them, of water that nobody saw. This keeps the layers on which both ways agree.
pub fn Layers.confirmed(self, down: [Water?], up: [Water?], criteria: Criteria) -> Layers {
  claim result.all == @all.filter(layer => not is_disputed(down, up, layer.depths, criteria))
  claim every layer in result.all { @all.has(layer) }

  // A layer isn't lost for having been measured only one way.
  claim every layer in @all {
    if is_blank(down, layer.depths) or is_blank(up, layer.depths) { result.all.has(layer) }
  }

  Layers { all: @all.filter(layer => do_agree(down, up, layer.depths, criteria)) }
}

// Both ways measured some of these depths, and their means are over a spread apart.
pub spec fn is_disputed(down: [Water?], up: [Water?], depths: Band, criteria: Criteria) -> Bool {
  profile.average(profile.within(down, depths)) is some(one)
    and profile.average(profile.within(up, depths)) is some(other)
    and are_unlike(one, other, criteria)
}

spec fn is_blank(column: [Water?], depths: Band) -> Bool {
  every metre, water in column { water is none or not depths.has(metre) }
}

spec fn are_unlike(one: Water, other: Water, criteria: Criteria) -> Bool {
  (one.temperature - other.temperature).abs() > criteria.temperature
    or (one.salinity - other.salinity).abs() > criteria.salinity
}

fn do_agree(down: [Water?], up: [Water?], depths: Band, criteria: Criteria) -> Bool {
  claim result == not is_disputed(down, up, depths, criteria)

  one = profile.average(profile.within(down, depths)) else return true
  other = profile.average(profile.within(up, depths)) else return true
  Spread.of(one).including(other).meets(criteria)
}

// A boundary is thin, was measured all the way, and has a bigger change than a layer may hold.
pub fn Layers.boundaries(self, column: [Water?], criteria: Criteria) -> List<Boundary> {
  claim are_boundaries_of(@all, column, criteria, result)

  // No boundary takes in a metre from inside a layer.
  claim every boundary in result {
    every layer in @all {
      layer.depths.bottom <= boundary.depths.top or boundary.depths.bottom <= layer.depths.top
    }
  }

  var found = List<Boundary>()
  for below in 1..@all.size {
    (upper, lower) = (@all[below - 1], @all[below])
    depths = Band { top: upper.depths.bottom, bottom: lower.depths.top }
    if depths.thickness() > thickest_boundary or depths.bottom >= column.size { continue }
    if profile.within(column, depths).any(water => water is none) { continue }
    if Spread.of(upper.mean).including(lower.mean).meets(criteria) { continue }
    found.push(Boundary {
      above: below - 1,
      depths,
      temperature_change: lower.mean.temperature - upper.mean.temperature,
      salinity_change: lower.mean.salinity - upper.mean.salinity,
    })
  }

  found
}

// Every sharp step between neighbouring layers is listed once, from the top down, and nothing else.
pub spec fn are_boundaries_of(
  all: [Layer],
  column: [Water?],
  criteria: Criteria,
  found: [Boundary],
) -> Bool {
  (every boundary in found {
    boundary.above + 1 < all.size
      and is_sharp(all[boundary.above], all[boundary.above + 1], column, criteria)
      and joins(boundary, all[boundary.above], all[boundary.above + 1])
  })
    and (every below in 1..all.size {
      if is_sharp(all[below - 1], all[below], column, criteria) {
        any boundary in found { boundary.above == below - 1 }
      }
    })
    and (every later in 0..found.size {
      every earlier in 0..later { found[earlier].above < found[later].above }
    })
}

spec fn is_sharp(upper: Layer, lower: Layer, column: [Water?], criteria: Criteria) -> Bool {
  (top, bottom) = (upper.depths.bottom, lower.depths.top)
  bottom - top <= 20
    and bottom < column.size
    and (every metre in top..=bottom { column[metre] is not none })
    and are_unlike(upper.mean, lower.mean, criteria)
}

spec fn joins(boundary: Boundary, upper: Layer, lower: Layer) -> Bool {
  boundary.depths.top == upper.depths.bottom
    and boundary.depths.bottom == lower.depths.top
    and upper.mean.temperature + boundary.temperature_change == lower.mean.temperature
    and upper.mean.salinity + boundary.salinity_change == lower.mean.salinity
}
