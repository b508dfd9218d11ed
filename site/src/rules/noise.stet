// Noise alone makes descent and ascent agree better at some lags than at others, and can even match
// from one to the other. So a lag only counts if both ways show a change that noise can't explain.
import ./dive { Dive, Lag, Reading, Water, mm_per_metre }
import ./series
import ./survey { Survey }

// The water has to change by this many times the noise, within this many metres. On a gentler
// slope, noise moves the best lag by seconds.
const least_change = 3
const longest_change = 30

// Slow noise looks like water, but seldom matches. So the water's whole range has to be this many
// times the scatter between the two ways.
const least_range = 10

// It also has to be more than a good thermometer may drift by, in ten-thousandths of a degree.
const widest_drift = 20

// Noise is judged from this many readings on each side.
const readings_each_side = 60

// A rise and fall is noise if each takes at most this many milliseconds, or a single reading.
const slowest_wiggle = 4000

// The water explains a wiggle if the submersible turned round by more than this.
const slightest_turn = 3 * mm_per_metre

// A temperature that turns round at all is taken to have this much noise, in ten-thousandths.
const least_noise = 15

// The two ways' temperatures at one metre.
data Pair { down: Int, up: Int }

// The two ways have to share some metres at this lag.
pub fn is_outweighed(study: Survey, lag: Lag) -> Bool {
  down = study.profile_of(:descent, lag, :as_measured)
  up = study.profile_of(:ascent, lag, :as_measured)
  pairs = List.filled_by(down.size, metre => {
    some(Pair { down: (try down[metre]).temperature, up: (try up[metre]).temperature })
  })

  has_clear_range(pairs.filter_map(it => it)) and has_clear_change(pairs, study, lag)
}

// One way may read warmer throughout, which isn't scatter.
fn has_clear_range(pairs: [Pair]) -> Bool {
  offset = series.median(pairs.map(it => it.down - it.up))
  total_scatter = pairs.sum(it => (it.down - it.up - offset).abs())
  range = series.range(pairs.map(it => (it.down + it.up) / 2))
  range > widest_drift and range * pairs.size > least_range * total_scatter
}

fn has_clear_change(pairs: [Pair?], study: Survey, lag: Lag) -> Bool {
  readings = one_a_second(study.record)
  var noises = List<Int?>.filled(pairs.size, none)
  for bottom, found in pairs {
    lower = found else continue
    noise = noise_at(study, readings, bottom, lag) else continue
    noises[bottom] = noise
    for top in max(bottom - longest_change, 0)..bottom {
      (some(upper), some(noise_above)) = (pairs[top], noises[top]) else continue
      if upper.change_to(lower) > least_change * max(noise_above, noise) { return true }
    }
  }

  false
}

// The size of the change that both ways saw.
fn Pair.change_to(self, other: Pair) -> Int {
  (down, up) = (other.down - @down, other.up - @up)
  if (down > 0) == (up > 0) { min(down.abs(), up.abs()) } else { 0 }
}

// A quicker logger's readings would reach too short a time.
fn one_a_second(record: Dive) -> List<Reading> {
  record.readings.chunks_by(reading => reading.time / 1000).map(second => second[0])
}

fn noise_at(study: Survey, readings: [Reading], metre: Int, lag: Lag) -> Int? {
  down = try noise_near(readings, (try study.arrival(:descent, metre)) + lag)
  up = try noise_near(readings, (try study.arrival(:ascent, metre)) + lag)
  max(down, up)
}

// The biggest wiggle in the temperature. A step or a slope isn't one, however sharp it is.
fn noise_near(readings: [Reading], time: Int) -> Int? {
  middle = readings.partition_point(reading => reading.time < time)

  // Nothing shows whether a first or last reading is a wiggle, so only a short record relies on it.
  if readings.size > readings_each_side and not 1 < middle < readings.size - 1 { return none }

  near =
    readings[max(middle - readings_each_side, 0)..min(middle + readings_each_side, readings.size)]
  (temperatures, depths) =
    (near.map(it => Int(it.water.temperature)), near.map(it => Int(it.depth)))
  if temperatures.is_sorted() or temperatures.reversed().is_sorted() { return 0 }

  var biggest = least_noise
  for at in 1..near.size {
    width = slowest_wiggle.ceil_div(near[at].time - near[at - 1].time)
    if wiggle(depths, at, width) > slightest_turn { continue }
    biggest = max(biggest, wiggle(temperatures, at, width))
  }

  biggest
}

// How far one value is above or below some other on each side of it, within `width` places.
fn wiggle(values: [Int], at: Int, width: Int) -> Int {
  (rise_before, dip_before) = rise_and_dip(values[at], values[..at].last_items(width))
  (rise_after, dip_after) = rise_and_dip(values[at], values[at + 1..].first_items(width))
  max(min(rise_before, rise_after), min(dip_before, dip_after))
}

fn rise_and_dip(value: Int, others: [Int]) -> (Int, Int) {
  var rise = 0, dip = 0
  for other in others {
    (rise, dip) = (max(rise, value - other), max(dip, other - value))
  }

  (rise, dip)
}
