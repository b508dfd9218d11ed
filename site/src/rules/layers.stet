// Well-mixed layers, and the sharp boundaries between them.
import ./band { Band }
import ./dive { Water }
import ./layer_search
import ./mixing { Criteria }
import ./profile
import ./level_water

// Two layers that are further apart than this, in metres, have a slope between them.
pub const thickest_boundary = 20

pub data Layer { depths: Band, mean: Water, is_by_hand: Bool = false }

// The step from one layer to the next. `above` is the upper layer's position, and each change is
// the lower layer's mean less the upper's.
pub data Boundary { above: Size, depths: Band, temperature_change: Int, salinity_change: Int }

// The layers are in order of depth, and no two share a metre.
pub type Layers { pub readonly all: List<Layer> }
  claim every lower in 0..@all.size {
    every upper in 0..lower { @all[upper].depths.bottom < @all[lower].depths.top }
  }

pub fn find(column: [Water?], criteria: Criteria) -> Layers {
  claim every layer in result.all { is_sound(column, criteria, layer) }

  Layers.at(layer_search.propose(column, criteria), column, criteria)
}

pub fn Layers.at(proposed: [Band], column: [Water?], criteria: Criteria) -> Layers {
  claim result.all.map(layer => layer.depths) == proposed
  claim every layer in result.all { is_sound(column, criteria, layer) }

  var all = List<Layer>()
  for depths in proposed {
    if all.any(above => above.depths.bottom >= depths.top) { panic("layers are proposed in order") }
    all.push(measure(column, criteria, depths) else panic("a layer that's proposed is sound"))
  }

  Layers { all }
}

// Puts a layer in its place among the others.
pub fn Layers.insert(edit self, layer: Layer) {
  require not @all.any(other => other.depths.overlaps(layer.depths))
  claim @all.has(layer) and (every other in old @all { @all.has(other) })
  claim every other in @all { other == layer or (old @all).has(other) }

  place = @all.find_where(other => other.depths.top > layer.depths.bottom) else @all.size
  @all.insert(place, layer)
}

// How many of some other layers share no metre with any of these.
pub fn Layers.count_new(self, others: Layers) -> Int {
  claim result == others.all.count(other => {
    every layer in @all {
      layer.depths.bottom < other.depths.top or other.depths.bottom < layer.depths.top
    }
  })

  others.all.count(other => not @all.any(layer => layer.depths.overlaps(other.depths)))
}

// A layer that the search found is thick enough, has no blank metre, is well mixed, and has the
// mean of its own metres.
pub spec fn is_sound(column: [Water?], criteria: Criteria, layer: Layer) -> Bool {
  (top, bottom) = (layer.depths.top, layer.depths.bottom)
  not layer.is_by_hand
    and bottom < column.size
    and bottom - top >= criteria.thinnest
    and mixing.is_uniform(column[top..=bottom], criteria)
    and profile.average(column[top..=bottom]) == layer.mean
}

fn measure(column: [Water?], criteria: Criteria, depths: Band) -> Layer? {
  claim if result is some(layer) { layer.depths == depths and is_sound(column, criteria, layer) }

  if depths.bottom >= column.size or depths.thickness() < criteria.thinnest { return none }
  metres = column[depths.top..=depths.bottom]
  if not mixing.is_mixed(metres, criteria) { return none }
  Layer { depths, mean: try profile.average(metres) }
}

// If a step is at one depth going down and another coming up, the mean of the two has a plateau
// between them, of water that nobody saw. This keeps the layers on which both ways agree.
pub fn confirmed(all: [Band], down: [Water?], up: [Water?], criteria: Criteria) -> List<Band> {
  claim result == all.filter(depths => not is_disputed(down, up, depths, criteria))

  // A layer isn't lost for having been measured only one way.
  claim every depths in all {
    if is_blank(down, depths) or is_blank(up, depths) { result.has(depths) }
  }

  all.filter(depths => compare(down, up, depths, criteria) != :disputed)
}

// Over the metres that both ways measured, their means are more than a spread apart. If either
// missed some, an edge that moved can outweigh what's left, so they have to differ on more than
// that.
pub spec fn is_disputed(down: [Water?], up: [Water?], depths: Band, criteria: Criteria) -> Bool {
  (going, coming) = (profile.in_common(down, up, depths), profile.in_common(up, down, depths))
  profile.average(going) is some(one)
    and profile.average(coming) is some(other)
    and are_unlike(one, other, criteria)
    and (not going.has(none) or differ_beyond_edges(going, coming, criteria))
}

// Where nothing was missed, only the two ways' means count.
pub proof fn is_disputed_by_means(down: [Water?], up: [Water?], depths: Band, criteria: Criteria) {
  require depths.bottom < down.size and depths.bottom < up.size
  require every metre in depths.top..=depths.bottom {
    down[metre] is not none and up[metre] is not none
  }

  claim is_disputed(down, up, depths, criteria)
    == (profile.average(profile.within(down, depths)) is some(one)
      and profile.average(profile.within(up, depths)) is some(other)
      and are_unlike(one, other, criteria))

  prove identical(profile.in_common(down, up, depths)[..], profile.within(down, depths))
}

spec fn is_blank(column: [Water?], depths: Band) -> Bool {
  every metre, water in column { water is none or not depths.has(metre) }
}

spec fn are_unlike(one: Water, other: Water, criteria: Criteria) -> Bool {
  (one.temperature - other.temperature).abs() > criteria.temperature
    or (one.salinity - other.salinity).abs() > criteria.salinity
}

pub type Verdict = agreed | disputed | unknown

pub fn compare(down: [Water?], up: [Water?], depths: Band, criteria: Criteria) -> Verdict {
  claim (result == :disputed) == is_disputed(down, up, depths, criteria)

  (going, coming) = (profile.in_common(down, up, depths), profile.in_common(up, down, depths))
  one = profile.average(going) else return :unknown
  other = profile.average(coming) else return :unknown
  if mixing.are_alike(one, other, criteria) { return :agreed }
  if going.has(none) and not differ_beyond_edges(going, coming, criteria) { return :unknown }
  :disputed
}

// Whether the two ways are over a spread apart on most of the water that both found level, or in
// more metres than a boundary has. A metre is level if it's like the two beside it.
fn differ_beyond_edges(going: [Water?], coming: [Water?], criteria: Criteria) -> Bool {
  noise = criteria.share(level_water.most_noise_percent)
  var apart = 0, level = 0, level_and_apart = 0
  for at, water in going {
    (some(one), some(other)) = (water, coming[at]) else continue
    is_apart = not mixing.are_alike(one, other, criteria)
    is_level = [going, coming].all(way => {
      way.slice(at - 1, at + 2) is some(three) and mixing.is_mixed(three, noise)
    })

    if is_apart { apart += 1 }
    if is_level { level += 1 }
    if is_apart and is_level { level_and_apart += 1 }
  }

  2 * level_and_apart > level or apart > thickest_boundary
}

// A boundary is thin, was measured all the way, and has a bigger change than a layer may hold.
pub fn Layers.boundaries(self, column: [Water?], criteria: Criteria) -> List<Boundary> {
  claim are_boundaries_of(@all, column, criteria, result)

  // No boundary takes in a metre from inside a layer.
  claim every boundary in result {
    every layer in @all {
      layer.depths.bottom <= boundary.depths.top or boundary.depths.bottom <= layer.depths.top
    }
  }

  var found = List<Boundary>()
  for below in 1..@all.size {
    (upper, lower) = (@all[below - 1], @all[below])
    depths = Band { top: upper.depths.bottom, bottom: lower.depths.top }
    if depths.thickness() > thickest_boundary or depths.bottom >= column.size { continue }
    if profile.within(column, depths).any(water => water is none) { continue }
    if mixing.are_alike(upper.mean, lower.mean, criteria) { continue }
    found.push(Boundary {
      above: below - 1,
      depths,
      temperature_change: lower.mean.temperature - upper.mean.temperature,
      salinity_change: lower.mean.salinity - upper.mean.salinity,
    })
  }

  found
}

// Every sharp step between neighbouring layers is listed once, from the top down, and nothing else.
pub spec fn are_boundaries_of(
  all: [Layer],
  column: [Water?],
  criteria: Criteria,
  found: [Boundary],
) -> Bool {
  (every boundary in found {
    boundary.above + 1 < all.size
      and is_sharp(all[boundary.above], all[boundary.above + 1], column, criteria)
      and joins(boundary, all[boundary.above], all[boundary.above + 1])
  })
    and (every below in 1..all.size {
      if is_sharp(all[below - 1], all[below], column, criteria) {
        any boundary in found { boundary.above == below - 1 }
      }
    })
    and (every later in 0..found.size {
      every earlier in 0..later { found[earlier].above < found[later].above }
    })
}

spec fn is_sharp(upper: Layer, lower: Layer, column: [Water?], criteria: Criteria) -> Bool {
  (top, bottom) = (upper.depths.bottom, lower.depths.top)
  bottom - top <= 20
    and bottom < column.size
    and (every metre in top..=bottom { column[metre] is not none })
    and are_unlike(upper.mean, lower.mean, criteria)
}

spec fn joins(boundary: Boundary, upper: Layer, lower: Layer) -> Bool {
  boundary.depths.top == upper.depths.bottom
    and boundary.depths.bottom == lower.depths.top
    and upper.mean.temperature + boundary.temperature_change == lower.mean.temperature
    and upper.mean.salinity + boundary.salinity_change == lower.mean.salinity
}
