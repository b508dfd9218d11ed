// Layers that the person adds, where the search found none.
import ./band { Band }
import ./dive { Water }
import ./layers { Layer, Layers }
import ./profile

// Why a band can't be listed as a layer. An overlap has the position of a layer that's in the way.
pub type Obstacle = single_depth | blank | overlap(Size)

pub fn obstacle(listed: Layers, column: [Water?], depths: Band) -> Obstacle? {
  if depths.thickness() == 0 { return :single_depth }
  if depths.bottom >= column.size or profile.within(column, depths).has(none) { return :blank }
  :overlap(try listed.all.find_where(layer => layer.depths.overlaps(depths)))
}

// The layers that were found, and each added band that there's room for. Where two of those bands
// overlap, the earlier one gets the room.
pub fn merge(found: Layers, added: [Band], column: [Water?]) -> Layers {
  var listed = found
  for depths in added {
    if obstacle(listed, column, depths) is not none { continue }
    mean = profile.average(profile.within(column, depths)) else panic("a layer has no blank metre")
    listed.insert(Layer { depths, mean, is_by_hand: true })
  }

  listed
}

// The added bands that aren't listed, each with what's in its way.
pub fn set_aside(listed: Layers, added: [Band], column: [Water?]) -> List<(Band, Obstacle)> {
  added
    .filter(depths => not listed.all.any(layer => layer.is_by_hand and layer.depths == depths))
    .map(depths => {
      (depths, obstacle(listed, column, depths) else panic("a band that has room is listed"))
    })
}
