// Keeps slopes from being listed as layers.
import ./band { Band }
import ./dive { Water }
import ./mixing { Criteria, Spread }
import ./profile
import ./series { median, range, thirds }
import ./surroundings { alike_metres, set_off_metres }

// The means of a layer's three thirds may differ by this share of what the criteria allow. Those of
// a steady slope differ by two thirds of it.
const steepest_trend_percent = 25

// Water that changes by over this share of a spread within `set_off_metres` is an edge, and not a
// gentle slope.
const steepest_percent = 50

// Noise is evened out over this many metres, to find where a slope meets level water.
const smoothing = 10

// Noise seldom spans more than this many times the usual change from one metre to the next.
const jitters_in_noise = 6

// A slope that changes by no more than this share of a spread can be hidden by rounding.
const faintest_change_percent = 10

// Water is level beside a slope if its own gradient is at most this share of the slope's.
const flattest_slope_percent = 25

// A short enough piece of any slope meets the criteria, so a layer must also have no trend.
pub fn has_no_trend(metres: [Water?], criteria: Criteria) -> Bool {
  means = thirds(metres).filter_map(third => profile.average(third))
  Spread.over(means).meets(criteria.share(steepest_trend_percent))
}

// What's left of a run without any slope that carries on beyond it. It's none if it's all slope.
//
// A step's first metres can use up most of a spread. That cuts a run short at its other end, and a
// piece of a gentle slope is then too short to have a trend. So where nothing sets a run off, it's
// judged together with the water beyond.
pub fn level_part(column: [Water?], run: Band, criteria: Criteria) -> Band? {
  mean = profile.average(profile.within(column, run)) else panic("a run has no blank metre")
  above = metres_beyond(column, run.top, -1, mean, criteria)
  below = metres_beyond(column, run.bottom, 1, mean, criteria)
  if above == 0 and below == 0 { return run }

  start = run.top - above
  metres = column[start..=run.bottom + below].filter_map(it => it)
  whole = Band { top: above, bottom: above + run.thickness() }
  in_heat = try level_in(metres.map(it => Int(it.temperature)), whole, criteria.temperature)
  part = try level_in(metres.map(it => Int(it.salinity)), in_heat, criteria.salinity)
  Band { top: start + part.top, bottom: start + part.bottom }
}

// How far the water carries on like a run's, going up or down from one of its ends. It's 0 if the
// run is set off there.
fn metres_beyond(column: [Water?], end: Int, direction: Int, mean: Water, limit: Criteria) -> Int {
  count = alike_metres(column, end, direction, mean, limit, most: column.size)
  if count >= set_off_metres { return count }

  // Thick level water may have taken in a whole spread of a slope.
  last = column[end] else panic("a run has no blank metre")
  gentle = alike_metres(column, end, direction, last, limit.share(steepest_percent))
  if gentle == set_off_metres { gentle } else { 0 }
}

// The part of a run in which one sensor is level, or none if it's all slope. The values take in the
// water beyond the run, and both bands count from the first value.
fn level_in(values: [Int], run: Band, spread: Int) -> Band? {
  trend = range(thirds(values).map(third => third.sum() / third.size))
  steepest_trend = spread * steepest_trend_percent / 100
  if trend <= steepest_trend { return cut_back(values, run, steepest_trend) }

  part = cut_back(values, run, 0)
  own = values[part.top..=part.bottom]
  if own.size < 3 { return none }

  // If what's left were more of the slope it would have this trend, which noise mustn't hide.
  expected = trend * own.size / values.size
  jitter = median(List.filled_by(values.size - 1, i => (values[i + 1] - values[i]).abs()))
  noise = max(range(thirds(own)[1]), jitters_in_noise * jitter)
  if expected * 3 / 2 <= max(noise, spread * faintest_change_percent / 100) { return none }
  own_trend = range(thirds(own).map(third => median(third)))
  if own_trend * 100 <= expected * flattest_slope_percent { part } else { none }
}

// Moves each end inward to where the water first reaches the run's median, if the water beyond that
// end is over `least_offset` from it. That halves a run that's mostly slope, so it's done until
// nothing moves.
fn cut_back(values: [Int], run: Band, least_offset: Int) -> Band {
  var part = run
  loop {
    level = median(values[part.top..=part.bottom])
    (above, below) = (values[..part.top], values[part.bottom + 1..])
    top = part.top + metres_off_level(values[part.top..=part.bottom], above, level, least_offset)
    upward = values[top..=part.bottom].reversed()
    cut = Band { top, bottom: part.bottom - metres_off_level(upward, below, level, least_offset) }
    if cut == part { return part }
    part = cut
  }
}

fn metres_off_level(inward: [Int], beyond: [Int], level: Int, least_offset: Int) -> Int {
  if beyond.is_empty() { return 0 }
  offset = beyond.sum() / beyond.size - level
  if offset.abs() <= least_offset { return 0 }
  for at in 0..inward.size - 1 {
    if inward[at..].first_items(smoothing).sum(value => value - level) * offset <= 0 { return at }
  }

  inward.size - 1
}
