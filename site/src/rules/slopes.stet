// A step's first metres can use up most of a spread. That cuts a run short at its other end, and a
// piece of a gentle slope is then too short to have a trend. So where nothing sets a run off, it's
// judged together with the water beyond.
import ./band { Band }
import ./dive { Water }
import ./layer_search { steepest_trend_percent }
import ./level_water { is_alike, reach }
import ./mixing { Criteria }
import ./profile
import ./series { median, range, thirds }

// Water that changes by over this share of a spread within reach is an edge, and not a gentle
// slope.
const steepest_percent = 50

// Noise is evened out over this many metres, to find where a slope meets level water.
const smoothing = 10

// Noise seldom spans more than this many times the usual change from one metre to the next.
const jitters_in_noise = 6

// A slope that changes by no more than this share of a spread can be hidden by rounding.
const faintest_change_percent = 10

// Water is level beside a slope if its own gradient is at most this share of the slope's.
const flattest_slope_percent = 25

// What's left of a run without any slope that carries on beyond it. It's none if it's all slope.
pub fn level_part(column: [Water?], run: Band, criteria: Criteria) -> Band? {
  mean = profile.average(profile.within(column, run)) else panic("a run has no blank metre")
  above = metres_beyond(column, run.top, -1, mean, criteria)
  below = metres_beyond(column, run.bottom, 1, mean, criteria)
  if above == 0 and below == 0 { return run }

  start = run.top - above
  metres = column[start..=run.bottom + below].filter_map(it => it)
  whole = Band { top: above, bottom: above + run.thickness() }
  in_heat = try level_in(metres.map(it => Int(it.temperature)), whole, criteria.temperature)
  part = try level_in(metres.map(it => Int(it.salinity)), in_heat, criteria.salinity)
  Band { top: start + part.top, bottom: start + part.bottom }
}

// How far the water carries on like a run's, going up or down from one of its ends. It's 0 if the
// run is set off there.
fn metres_beyond(column: [Water?], end: Int, direction: Int, mean: Water, limit: Criteria) -> Int {
  var count = 0
  while is_alike(column, end + (count + 1) * direction, mean, limit) { count += 1 }
  if count >= reach { return count }

  // Thick level water may have taken in a whole spread of a slope.
  last = column[end] else panic("a run has no blank metre")
  for step in 1..=reach {
    if not is_alike(column, end + step * direction, last, limit.share(steepest_percent)) {
      return 0
    }
  }

  reach
}

// The same for one sensor's values, among which the run has its place.
fn level_in(values: [Int], run: Band, spread: Int) -> Band? {
  trend = range(thirds(values).map(third => third.sum() / third.size))
  steepest_trend = spread * steepest_trend_percent / 100
  if trend <= steepest_trend { return cut_back(values, run, steepest_trend) }

  part = cut_back(values, run, 0)
  own = values[part.top..=part.bottom]
  if own.size < 3 { return none }

  // If what's left were more of the slope it would have this trend, which noise mustn't hide.
  expected = trend * own.size / values.size
  jitter = median(List.filled_by(values.size - 1, i => (values[i + 1] - values[i]).abs()))
  noise = max(range(thirds(own)[1]), jitters_in_noise * jitter)
  if expected * 3 / 2 <= max(noise, spread * faintest_change_percent / 100) { return none }
  own_trend = range(thirds(own).map(third => median(third)))
  if own_trend * 100 <= expected * flattest_slope_percent { part } else { none }
}

// Moves each end inward to where the water first reaches the run's median, if the water beyond that
// end is over `least_offset` from it. That halves a run that's mostly slope, so it's done until
// nothing moves.
fn cut_back(values: [Int], run: Band, least_offset: Int) -> Band {
  var part = run
  loop {
    level = median(values[part.top..=part.bottom])
    (above, below) = (values[..part.top], values[part.bottom + 1..])
    top = part.top + metres_off_level(values[part.top..=part.bottom], above, level, least_offset)
    upward = values[top..=part.bottom].reversed()
    cut = Band { top, bottom: part.bottom - metres_off_level(upward, below, level, least_offset) }
    if cut == part { return part }
    part = cut
  }
}

fn metres_off_level(inward: [Int], beyond: [Int], level: Int, least_offset: Int) -> Int {
  if beyond.is_empty() { return 0 }
  offset = beyond.sum() / beyond.size - level
  if offset.abs() <= least_offset { return 0 }
  for at in 0..inward.size - 1 {
    if inward[at..].first_items(smoothing).sum(value => value - level) * offset <= 0 { return at }
  }

  inward.size - 1
}
