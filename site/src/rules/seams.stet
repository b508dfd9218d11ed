// The whole dive's profile has a seam wherever the phases that measured it change, as at each end
// of a stretch that one way missed. The phases seldom read just the same, so a seam has a step that
// isn't in the water. Layers are looked for with those steps taken out. Nothing here is proved, and
// none of it is shown or averaged.
import ./dive { Salinity, Temperature, Water }
import ./level_water
import ./mixing { Criteria }
import ./series { median }

// A seam's step is judged from at most this many metres on each side.
const metres_beside_seam = 20

// It takes this many level metres for their median to be surer than the seam's own metre.
const fewest_level_metres = 5

// The whole dive's profile, and those of its two ways.
pub data Profiles { whole: [Water?], down: [Water?], up: [Water?] }

// The same for one sensor, with its spread.
data Trace { whole: List<Int?>, down: List<Int?>, up: List<Int?>, spread: Int }

// Shifts the water below each seam, so that it carries on from the water above.
pub fn close(profiles: Profiles, criteria: Criteria) -> List<Water?> {
  temperatures = profiles.trace_of(it => it.temperature, criteria.temperature).closed()
  salinities = profiles.trace_of(it => it.salinity, criteria.salinity).closed()
  warming = shift_into(temperatures, dive.coldest, dive.hottest)
  salting = shift_into(salinities, 0, dive.saltiest)
  var seamless = List<Water?>.filled(temperatures.size, none)
  for metre in 0..seamless.size {
    (some(heat), some(salt)) = (temperatures[metre], salinities[metre]) else continue

    // Water that already spans a sensor's whole scale has no room to be shifted.
    (some(temperature), some(salinity)) =
      (Temperature.of(heat + warming), Salinity.of(salt + salting)) else return profiles.whole
    seamless[metre] = Water { temperature, salinity }
  }

  seamless
}

// Closing a seam can take fresh water below no salt at all. The search only looks at differences,
// so the whole trace can be moved back onto the scale.
fn shift_into(values: [Int?], lowest: Int, highest: Int) -> Int {
  var under = 0, over = 0
  for value in values.filter_map(it => it) {
    (under, over) = (max(under, lowest - value), max(over, value - highest))
  }

  under - over
}

fn Profiles.trace_of(self, sensor: fn(Water) -> Int, spread: Int) -> Trace {
  Trace {
    whole: @whole.map(it => some(sensor(try it))),
    down: @down.map(it => some(sensor(try it))),
    up: @up.map(it => some(sensor(try it))),
    spread,
  }
}

fn Trace.closed(self) -> List<Int?> {
  var shift = 0, differences = List<Int>()
  List.filled_by(@whole.size, metre => {
    if metre > 0 {
      shift += @false_step(metre - 1, metre, differences.last_items(metres_beside_seam))
    }

    if @down[metre] is some(one) and @up[metre] is some(other) { differences.push(one - other) }
    @whole[metre].map(value => value - shift)
  })
}

fn Trace.noise(self) -> Int { @spread * level_water.most_noise_percent / 100 }

fn Trace.ways_at(self, metre: Int) -> (Bool, Bool) {
  (@down[metre] is not none, @up[metre] is not none)
}

// How much of the change from one metre to the next is the doing of a seam. The `differences` are
// between the two ways, where both last measured.
fn Trace.false_step(self, above: Int, below: Int, differences: [Int]) -> Int {
  (some(upper), some(lower)) = (@whole[above], @whole[below]) else return 0
  if @ways_at(above) == @ways_at(below) { return 0 }

  // A way that measured both sides shows what the water really does there.
  for way in [@down[..], @up[..]] {
    if way[above] is not none and way[below] is not none {
      return @offset_from(way, below, 1) - @offset_from(way, above, -1)
    }
  }

  // Neither did, as where bottom work fills in. The step is real if the ways are less far apart.
  if differences.is_empty() { return 0 }
  (step, apart) = (lower - upper, median(differences).abs())
  if step.abs() > apart + @noise() { 0 } else { step.clamp(-apart, apart) }
}

// How much higher the whole dive reads than one way, going up or down from a seam.
fn Trace.offset_from(self, way: [Int?], from: Int, direction: Int) -> Int {
  var metres = List<(Int, Int)>(), metre = from
  while metres.size < metres_beside_seam
      and 0 <= metre < @whole.size
      and @ways_at(metre) == @ways_at(from) {
    (some(whole), some(own)) = (@whole[metre], way[metre]) else break
    metres.push((whole, whole - own))
    metre += direction
  }

  // On a slope, a lag or water that moved adds to the offset. So only level water evens out its
  // noise.
  level = median(metres.first_items(3).map(((value, _)) => value))
  alike =
    metres.filter(((value, _)) => (value - level).abs() <= @noise()).map(((_, offset)) => offset)
  offsets = metres.map(((_, offset)) => offset)
  near = if alike.size < fewest_level_metres { offsets[0] } else { median(alike) }
  if 2 * near.abs() <= @spread { return near }

  // The two ways are over a spread apart. If that doesn't last, the seam is in a step that moved
  // between them, and the step is real.
  median(offsets).clamp(min(near, 0), max(near, 0))
}
