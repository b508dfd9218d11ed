// How far the water above or below a run carries on like it.
import ./dive { Water }
import ./mixing { Criteria }

// A run is set off if the water changes, or ends, within this many metres of it.
pub const set_off_metres = 20

// How many metres in a row are alike, going up (-1) or down (1) from a run's end. It counts no
// further than `most`.
pub fn alike_metres(
  column: [Water?],
  end: Int,
  direction: Int,
  like: Water,
  limit: Criteria,
  most: Int = set_off_metres,
) -> Int {
  var count = 0
  while count < most and is_alike(column, end + (count + 1) * direction, like, limit) { count += 1 }
  count
}

// A metre that's blank, or outside the column, is like nothing.
pub fn is_alike(column: [Water?], metre: Int, like: Water, limit: Criteria) -> Bool {
  column.get(metre) is some(some(water)) and mixing.are_alike(like, water, limit)
}
