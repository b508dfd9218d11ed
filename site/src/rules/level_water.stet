// Tells level water from a piece of a slope, by the water on either side of it.
import ./band { Band }
import ./dive { Water }
import ./mixing { Criteria }
import ./profile
import ./series
import ./surroundings { alike_metres, set_off_metres }

// Level water's noise has a range of at most this share of the spreads.
pub const most_noise_percent = 25

// The search tries each of these amounts of noise, since quieter water shows gentler edges.
pub const noise_percents = [most_noise_percent, 12, 6, 3, 0]

// In fewer metres than this, noise can cancel a slope by chance.
const convincing_thickness = 10

// Whether a longest run that keeps within `noise_percent` of the spreads is level and set off.
pub fn stands_out(column: [Water?], run: Band, noise_percent: Int, criteria: Criteria) -> Bool {
  mean = profile.average(profile.within(column, run)) else panic("a run has no blank metre")
  around = widen(column, run, mean, criteria)
  if max(run.top - around.top, around.bottom - run.bottom) == set_off_metres { return false }
  if noise_percent == 0 { return true }

  // Allowing as much noise again on each side would double or treble a piece of a slope.
  relaxed = widen(column, run, mean, criteria.share(noise_percent * 3 / 2))
  if 2 * (relaxed.thickness() + 1) > 3 * (run.thickness() + 1) { return false }

  // Noise can still flatten a piece of a slope, but it leaves the water round it straight. Round a
  // thin run there may be more noise than shows in it.
  is_thin = run.thickness() < convincing_thickness
  slack = criteria.share(if is_thin { max(most_noise_percent, 2 * noise_percent) } else { 0 })
  noise = criteria.share(most_noise_percent)
  metres = profile.within(column, around).filter_map(it => it)
  (temperatures, salinities) =
    (metres.map(it => Int(it.temperature)), metres.map(it => Int(it.salinity)))
  not is_steady_slope(temperatures, noise.temperature, slack.temperature)
    and not is_steady_slope(salinities, noise.salinity, slack.salinity)
}

// Adds the metres nearby, as far as the first on each side that's blank or unlike the mean.
fn widen(column: [Water?], run: Band, mean: Water, limit: Criteria) -> Band {
  Band {
    top: run.top - alike_metres(column, run.top, -1, mean, limit),
    bottom: run.bottom + alike_metres(column, run.bottom, 1, mean, limit),
  }
}

// Whether the values change by over `least_change` from their first third to their last, along a
// line that's straight apart from their own noise, or apart from `slack` if that's more.
fn is_steady_slope(values: [Int], least_change: Int, slack: Int) -> Bool {
  [first, _, last] = series.thirds(values)
  change = last.sum() - first.sum()
  if change.abs() <= least_change * first.size { return false }

  gradient = F64(change) / F64(first.size * (values.size - first.size))
  offsets = List.filled_by(values.size, i => F64(values[i]) - gradient * F64(i)).sorted()
  offsets[offsets.size - 1] - offsets[0] <= F64(max(2 * biggest_zigzag(values), slack))
}

// Noise bends a trace one way at one metre and back at the next, which a slope or an edge doesn't.
fn biggest_zigzag(values: [Int]) -> Int {
  var biggest = 0, previous = 0
  for i in 2..values.size {
    bend = values[i - 2] - 2 * values[i - 1] + values[i]
    if bend * previous < 0 { biggest = max(biggest, min(bend.abs(), previous.abs())) }
    previous = bend
  }

  biggest
}
