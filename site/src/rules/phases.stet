// Splits a dive into descent, bottom work and ascent.
import ./dive { Dive, Reading, mm_per_metre }

// New depth that's gained at less than this share of the usual speed isn't travel.
const slowest_transit_percent = 25

// However long a pause is, it counts against the transit as at most this share of the dive's depth.
const costliest_pause_percent = 5

// A record with no long way to set the pace is judged by this one, in micrometres a second.
const modest_pace = 400_000

// At an end of the record, a move of up to this much is part of a stop, and may be just bobbing.
const widest_stop = 3 * mm_per_metre

// Such a stop counts against a short way as at most this many milliseconds.
const longest_end_stop = 30_000

pub table Phase | label: Str {
  descent       | "Descent"
  bottom        | "Bottom work"
  ascent        | "Ascent"
}

// The positions of the readings at which bottom work begins and ends, and of the last reading.
pub data Phases { landing: Size, liftoff: Size, last: Size } where landing <= liftoff <= last

// The steps from `from` up to `to`, which is left out. That's the readings `from` through `to`.
pub data Steps { from: Size, to: Size } where from <= to

pub fn Phases.steps(self, phase: Phase) -> Steps {
  match phase {
    :descent => Steps { from: 0, to: @landing }
    :bottom => Steps { from: @landing, to: @liftoff }
    :ascent => Steps { from: @liftoff, to: @last }
  }
}

pub fn Phases.of_step(self, step: Int) -> Phase {
  claim if 0 <= step < @last {
    every phase: Phase {
      (phase == result) == (@steps(phase).from <= step < @steps(phase).to)
    }
  }

  if step < @landing { :descent } else if step < @liftoff { :bottom } else { :ascent }
}

// The ascent is found as the descent is, by playing the record backward.
pub fn split(record: Dive) -> Phases {
  claim result.last == record.step_count()

  last = record.step_count()
  (greatest, backward) = (record.greatest_depth(), record.readings.reversed())
  landing = end_of_way(record.readings, backward, greatest)
  liftoff = last - end_of_way(backward, record.readings, greatest)
  Phases { landing, liftoff, last }
}

// A way that covers at least half of the depth is a transit, however slow it is. A shorter one may
// be only a creep along the floor, so it's held to the other way's pace and not to its own.
fn end_of_way(way: [Reading], other: [Reading], greatest_depth: Int) -> Size {
  costliest_pause = greatest_depth * costliest_pause_percent / 100
  if 2 * way[0].depth <= greatest_depth { return end_of_transit(way, costliest_pause) }

  pace = if 2 * other[0].depth <= greatest_depth {
    usual_speed(advances(other))
  } else {
    modest_pace
  }

  end_of_short_way(way, pace, costliest_pause)
}

// A reading that's deeper than any before it, with how far and how long it is from the last such.
data Advance { at: Size, distance: Int, duration: Int }

// In micrometres a second.
fn Advance.speed(self) -> Int { @distance * 1_000_000 / @duration }

fn advances(readings: [Reading]) -> List<Advance> {
  var found = List<Advance>(), deepest: Size = 0
  for at, reading in readings {
    distance = reading.depth - readings[deepest].depth
    if distance <= 0 { continue }
    found.push(Advance { at, distance, duration: (reading.time - readings[deepest].time).abs() })
    deepest = at
  }

  found
}

// The speed at which the middle metre was gained, if the metres are put in order of speed.
fn usual_speed(all: [Advance]) -> Int {
  var remaining = all.sum(advance => advance.distance) / 2
  for advance in all.sorted_by(advance => advance.speed()) {
    remaining -= advance.distance
    if remaining < 0 { return advance.speed() }
  }

  0
}

fn end_of_transit(readings: [Reading], costliest_pause: Int) -> Size {
  all = advances(readings)
  deepest = all.last() else return 0
  whole = Advance {
    at: deepest.at,
    distance: all.sum(advance => advance.distance),
    duration: all.sum(advance => advance.duration),
  }

  end = end_of_travel(all, usual_speed(all), costliest_pause)
  if 2 * (readings[end].depth - readings[0].depth) >= whole.distance { return end }

  // Most of the depth can't be bottom work. This transit went in stages, so its pace takes them in.
  end_of_travel(all, whole.speed(), costliest_pause)
}

fn end_of_short_way(readings: [Reading], pace: Int, costliest_pause: Int) -> Size {
  leaving = readings.find_where(it => it.depth - readings[0].depth > widest_stop) else return 0
  start = leaving - 1
  waited = (readings[start].time - readings[0].time).abs()
  stop = Advance { at: 0, distance: 0, duration: min(waited, longest_end_stop) }
  all = advances(readings[start..])
  end = end_of_travel([stop] + all, pace, costliest_pause)

  // A slow step across a gap is forgiven as a pause is, but it isn't travel.
  speed = usual_speed(all.filter(advance => advance.at <= end))
  if end > 0 and speed * 100 >= pace * slowest_transit_percent { start + end } else { 0 }
}

// Each advance earns its distance, less what a slow transit would have covered in that time. The
// transit ends where the total peaks. So a pause or a small climb is forgiven if the submersible
// then travels on, and a creep down a slope is not.
fn end_of_travel(all: [Advance], pace: Int, costliest_pause: Int) -> Size {
  slowest = pace * slowest_transit_percent / 100
  var score = 0, best_score = 0, best: Size = 0

  // A pause whose depth wanders is many small advances. They share one allowance, until travel has
  // earned it back or they've drifted as far as it's worth, and at least a metre.
  var allowance = costliest_pause, drift = 0
  for advance in all {
    cost = min(i128(slowest) * advance.duration / 1_000_000, allowance)
    earned = advance.distance - Int(cost)
    score += earned
    if score > best_score { (best_score, best) = (score, advance.at) }

    allowance += earned
    drift += advance.distance
    if allowance >= costliest_pause or drift >= max(costliest_pause, mm_per_metre) {
      (allowance, drift) = (costliest_pause, 0)
    }
  }

  best
}
