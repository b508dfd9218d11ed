// Layers that the person adds, where the search found none.
import ./band { Band }
import ./dive { Water }
import ./layers { Layer, Layers }
import ./profile

// Why a band can't be listed as a layer. An overlap has the position of a layer that's in the way.
pub type Obstacle = single_depth | blank | overlap(Size)

pub fn obstacle(listed: Layers, column: [Water?], depths: Band) -> Obstacle? {
  claim (result is none) == has_room(listed.all, column, depths)
  claim match result {
    some(:single_depth) => depths.top == depths.bottom
    some(:blank) => not is_measured(column, depths)
    some(:overlap(at)) => at < listed.all.size and not are_apart(listed.all[at].depths, depths)
    none => true
  }

  if depths.thickness() == 0 { return :single_depth }
  if depths.bottom >= column.size or profile.within(column, depths).has(none) { return :blank }
  :overlap(try listed.all.find_where(layer => layer.depths.overlaps(depths)))
}

// The layers that were found, and each added band that there's room for. Where two of those bands
// overlap, the earlier one gets the room.
pub fn merge(found: Layers, added: [Band], column: [Water?]) -> Layers {
  claim is_merge_of(found.all, added, column, result.all)
  claim if added.is_empty() { result == found }

  var listed = found
  for depths in added {
    if obstacle(listed, column, depths) is not none { continue }
    mean = profile.average(profile.within(column, depths)) else panic("a layer has no blank metre")
    listed.insert(Layer { depths, mean, is_by_hand: true })
  }

  listed
}

// The added bands that aren't listed, each with what's in its way.
pub fn set_aside(listed: Layers, added: [Band], column: [Water?]) -> List<(Band, Obstacle)> {
  // None is left out without a word.
  claim every depths in added {
    is_listed(listed.all, depths) != (any entry in result { entry.0 == depths })
  }

  added
    .filter(depths => not listed.all.any(layer => layer.is_by_hand and layer.depths == depths))
    .map(depths => {
      (depths, obstacle(listed, column, depths) else panic("a band that has room is listed"))
    })
}

// No layer that was found is lost or changed. Each of the others was added, and has the means of
// its band. An added band is only missing if there's no room for it.
pub spec fn is_merge_of(found: [Layer], added: [Band], column: [Water?], listed: [Layer]) -> Bool {
  (every layer in found { listed.has(layer) })
    and (every layer in listed { found.has(layer) or is_added(added, column, layer) })
    and (every depths in added {
      is_listed(listed, depths) or not has_room(listed, column, depths)
    })
}

spec fn is_added(added: [Band], column: [Water?], layer: Layer) -> Bool {
  layer.is_by_hand
    and added.has(layer.depths)
    and layer.depths.top < layer.depths.bottom
    and is_measured(column, layer.depths)
    and profile.average(profile.within(column, layer.depths)) == layer.mean
}

spec fn is_listed(listed: [Layer], depths: Band) -> Bool {
  any layer in listed { layer.is_by_hand and layer.depths == depths }
}

spec fn has_room(listed: [Layer], column: [Water?], depths: Band) -> Bool {
  depths.top < depths.bottom
    and is_measured(column, depths)
    and (every layer in listed { are_apart(layer.depths, depths) })
}

pub spec fn is_measured(column: [Water?], depths: Band) -> Bool {
  depths.bottom < column.size
    and (every metre in depths.top..=depths.bottom { column[metre] is not none })
}

spec fn are_apart(one: Band, other: Band) -> Bool {
  one.bottom < other.top or other.bottom < one.top
}
