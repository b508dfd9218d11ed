// A dive's record. Every quantity is a whole number of small units, so that the claims about it
// are exact.

pub const deepest_metre = 12_000
pub const mm_per_metre = 1000
pub const latest_time = 30 * 24 * 3600 * 1000
pub const longest_lag = 60_000

// Temperature and salinity are counted in ten-thousandths.
pub const parts_per_unit = 10_000
pub const coldest = -5 * parts_per_unit
pub const hottest = 60 * parts_per_unit
pub const saltiest = 50 * parts_per_unit

// The coldest reading has a potential temperature of −6.45 °C at the greatest depth.
const coldest_potential = -7 * parts_per_unit

// Two readings that are further apart than this say nothing about the water between them.
pub const longest_stride = 50 * mm_per_metre

// A silence this many times the usual interval means that the logger was off.
const intervals_in_a_gap = 5

// This many slow steps in a row are a slower rate of logging, and not so many silences.
const steps_in_a_rate = 4

// Milliseconds since the record's clock read zero.
pub type Time = Int where 0 <= it <= latest_time
pub type Millimetres = Int where 0 <= it <= deepest_metre * mm_per_metre
pub type Temperature = Int where coldest <= it <= hottest
pub type AnyTemperature = Int where coldest_potential <= it <= hottest
pub type Salinity = Int where 0 <= it <= saltiest

// How many milliseconds late a thermometer is.
pub type Lag = Int where 0 <= it <= longest_lag

// A profile's water may have its potential temperature. A reading's is always as measured.
pub data Water { temperature: AnyTemperature, salinity: Salinity }
pub data Reading { time: Time, depth: Millimetres, water: Water } where water.temperature >= coldest
pub data Note { time: Time, text: Text }

// Between two readings the submersible is taken to move steadily. Step `i` is its move from reading
// `i` to reading `i + 1`.
pub type Dive {
  pub readonly readings: List<Reading>,
  pub readonly notes: List<Note>,
  // For each step, the longest that it can take without being a gap.
  pub readonly longest_intervals: List<Int>,
}
  claim @readings.size >= 2 and @longest_intervals.size == @readings.size - 1
  claim every i in 1..@readings.size { @readings[i - 1].time < @readings[i].time }

// Returns none unless there are two readings or more, each later than the one before.
pub fn Dive.of(take readings: List<Reading>, notes: [Note] = []) -> Dive? {
  spec given = old readings
  spec is_in_order = every i in 1..given.size { given[i - 1].time < given[i].time }
  claim (result is not none) == (given.size >= 2 and is_in_order)
  claim if result is some(record) {
    record.readings == given and is_permutation(record.notes, notes)
  }

  if readings.size < 2 { return none }
  for i in 1..readings.size {
    if readings[i - 1].time >= readings[i].time { return none }
  }

  longest_intervals = expected_intervals(readings).map(interval => intervals_in_a_gap * interval)
  some(Dive { readings, notes: notes.sorted_by(note => note.time), longest_intervals })
}

// For each step, the dive's usual interval, or a longer one that the logger was keeping to there.
fn expected_intervals(readings: [Reading]) -> List<Int> {
  require readings.size >= 2
  claim result.size == readings.size - 1

  intervals = List.filled_by(readings.size - 1, i => readings[i + 1].time - readings[i].time)
  var expected = List.filled(intervals.size, usual_interval(readings))
  for first in 0..=intervals.size - steps_in_a_rate {
    shortest = intervals[first..first + steps_in_a_rate].min() else panic("a rate has steps")
    for step in first..first + steps_in_a_rate { expected[step] = max(expected[step], shortest) }
  }

  expected
}

// The median time between readings. A step only counts if it gains another metre of new water, so
// that a long hover logged at another rate can't change which steps are gaps, even if it drifts.
fn usual_interval(readings: [Reading]) -> Int {
  var intervals = List<Int>(), top = readings[0].depth, bottom = readings[0].depth
  for i in 1..readings.size {
    depth = readings[i].depth
    if top - mm_per_metre < depth < bottom + mm_per_metre { continue }
    intervals.push(readings[i].time - readings[i - 1].time)
    top = min(top, depth)
    bottom = max(bottom, depth)
  }

  if intervals.is_empty() { return readings[1].time - readings[0].time }
  intervals.sort()
  intervals[(intervals.size - 1) / 2]
}

pub fn Dive.step_count(self) -> Int { @readings.size - 1 }
pub fn Dive.start(self) -> Time { @readings[0].time }
pub fn Dive.end(self) -> Time { @readings[@readings.size - 1].time }

pub fn Dive.greatest_depth(self) -> Millimetres {
  claim every reading in @readings { reading.depth <= result }
  claim any reading in @readings { reading.depth == result }

  var greatest = @readings[0].depth
  for reading in @readings { greatest = max(greatest, reading.depth) }
  greatest
}

// Whether the record is missing along this step.
pub fn Dive.is_gap(self, step: Int) -> Bool {
  (from, to) = (@readings[step], @readings[step + 1])
  to.time - from.time > @longest_intervals[step] or (to.depth - from.depth).abs() > longest_stride
}

pub fn Dive.gap_count(self) -> Int {
  List.filled_by(@step_count(), step => step).count(step => @is_gap(step))
}

// The step that's under way at `time`, or the nearest one if that's outside the record.
pub fn Dive.step_at(self, time: Int) -> Int {
  claim 0 <= result < @step_count()
  claim result == 0 or @readings[result].time <= time
  claim result == @step_count() - 1 or time < @readings[result + 1].time

  (@readings.partition_point(reading => reading.time <= time) - 1).clamp(0, @readings.size - 2)
}

// What the sensors said at `time`. It's none in a gap, and outside the record.
pub fn Dive.reading_at(self, time: Int) -> Reading? {
  claim if time < @start() or time > @end() { result is none }
  claim every step in 0..@step_count() {
    if @readings[step].time <= time <= @readings[step + 1].time {
      result == @reading_during(step, time)
    }
  }

  @reading_during(@step_at(time), time)
}

// The same without the search, for a caller that knows the step.
pub fn Dive.reading_during(self, step: Int, time: Int) -> Reading? {
  require 0 <= step < @step_count()
  spec start = @readings[step]
  spec end = @readings[step + 1]
  spec is_covered = start.time < time < end.time and not @is_gap(step)
  claim never panics
  claim (result is not none) == (time == start.time or time == end.time or is_covered)
  claim if result is some(reading) {
    reading.time == time and is_interpolated(start, end, reading)
  }

  (from, to) = (@readings[step], @readings[step + 1])
  if time == from.time { return from }
  if time == to.time { return to }
  if time < from.time or time > to.time or @is_gap(step) { return none }

  (part, whole) = (time - from.time, to.time - from.time)
  water = Water {
    temperature: between(from.water.temperature, to.water.temperature, part, whole),
    salinity: between(from.water.salinity, to.water.salinity, part, whole),
  }

  Reading { time, depth: between(from.depth, to.depth, part, whole), water }
}

// Each sensor's value is on the straight line between two readings, to within one of its units.
spec fn is_interpolated(from: Reading, to: Reading, found: Reading) -> Bool {
  (part, whole) = (found.time - from.time, to.time - from.time)
  is_on_line(from.depth, to.depth, part, whole, found.depth)
    and is_on_line(
      from.water.temperature, to.water.temperature, part, whole, found.water.temperature,
    )
    and is_on_line(from.water.salinity, to.water.salinity, part, whole, found.water.salinity)
}

spec fn is_on_line(from: Int, to: Int, part: Int, whole: Int, value: Int) -> Bool {
  -whole < (value - from) * whole - (to - from) * part < whole
}

// Where the submersible was at `time`, or at the nearest end of the record. In a gap it's a guess.
pub fn Dive.depth_at(self, time: Int) -> Millimetres {
  step = @step_at(time)
  (from, to) = (@readings[step], @readings[step + 1])
  between(from.depth, to.depth, time.clamp(from.time, to.time) - from.time, to.time - from.time)
}

// When a step is at `depth`, which has to be on its way. If it stands still, that's its start.
pub fn Dive.time_at_depth(self, step: Int, depth: Int) -> Time {
  require 0 <= step < @step_count()
  claim @readings[step].time <= result <= @readings[step + 1].time
  claim is_moment_of_passing(@readings[step], @readings[step + 1], depth, result)

  (from, to) = (@readings[step], @readings[step + 1])
  if from.depth == to.depth { return from.time }
  between(from.time, to.time, (depth - from.depth).abs(), (to.depth - from.depth).abs())
}

// Moving steadily, the submersible gets to `depth` within the millisecond that begins at `time`.
spec fn is_moment_of_passing(from: Reading, to: Reading, depth: Int, time: Int) -> Bool {
  (stride, duration) = ((to.depth - from.depth).abs(), to.time - from.time)
  (distance, elapsed) = ((depth - from.depth).abs(), time - from.time)
  stride == 0 or elapsed * stride <= distance * duration < (elapsed + 1) * stride
}

// The value that's `part` out of `whole` of the way from `from` to `to`.
fn between(from: Int, to: Int, part: Int, whole: Int) -> Int {
  require 0 <= part <= whole and whole > 0
  claim min(from, to) <= result <= max(from, to)
  claim is_on_line(from, to, part, whole, result)

  from + (to - from) * part / whole
}
