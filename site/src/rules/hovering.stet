// Proves that what the sensors say during a hover can't get into a profile, and so into a layer's
// mean. Nothing here is built.
import ./cast
import ./dive { Dive, Lag, mm_per_metre }
import ./phases { Phase }
import ./seawater { TemperatureKind }
import ./survey { Source, Survey }

// Step `arrival` gets to a whole metre, and the submersible then stays less than a metre from it
// until reading `end`, all in one phase.
pub data Hover { phase: Phase, metre: Int, arrival: Size, end: Size }

spec fn is_hover(study: Survey, hover: Hover) -> Bool {
  steps = study.phases.steps(hover.phase)
  steps.from <= hover.arrival < hover.end <= steps.to
    and cast.passes(study.record, hover.arrival, hover.metre)
    and (every at in hover.arrival + 1..=hover.end {
      (study.record.readings[at].depth - hover.metre * mm_per_metre).abs() < mm_per_metre
    })
}

// The two records have the same times and depths, and so the same gaps.
spec fn have_same_track(one: Dive, other: Dive) -> Bool {
  one.readings.size == other.readings.size
    and one.longest_intervals == other.longest_intervals
    and (every at, reading in one.readings {
      reading.time == other.readings[at].time and reading.depth == other.readings[at].depth
    })
}

// Their water only differs in a hover, once a late thermometer has reported the way there.
spec fn differ_only_in(one: Dive, other: Dive, hover: Hover, lag: Lag) -> Bool {
  every at in 0..min(one.readings.size, other.readings.size) {
    if one.readings[at].water != other.readings[at].water {
      hover.arrival + 1 < at < hover.end
        and one.readings[at - 1].time >= one.readings[hover.arrival + 1].time + lag
    }
  }
}

pub proof fn a_hovers_water_is_ignored(
  one: Survey,
  other: Survey,
  hover: Hover,
  source: Source,
  lag: Lag,
  kind: TemperatureKind,
  metre: Int,
) {
  require have_same_track(one.record, other.record) and one.phases == other.phases
  require is_hover(one, hover) and differ_only_in(one.record, other.record, hover, lag)
  claim one.source_water(source, lag, kind, metre) == other.source_water(source, lag, kind, metre)
  claim one.source_density(source, lag, metre) == other.source_density(source, lag, metre)

  is_ignored_by(:descent, one, other, hover, lag, metre)
  is_ignored_by(:bottom, one, other, hover, lag, metre)
  is_ignored_by(:ascent, one, other, hover, lag, metre)
}

proof fn is_ignored_by(
  phase: Phase,
  one: Survey,
  other: Survey,
  hover: Hover,
  lag: Lag,
  metre: Int,
) {
  require have_same_track(one.record, other.record) and one.phases == other.phases
  require is_hover(one, hover) and differ_only_in(one.record, other.record, hover, lag)
  claim one.phase_water(phase, lag, metre) == other.phase_water(phase, lag, metre)

  steps = one.phases.steps(phase)
  prove every step in steps.from..steps.to {
    cast.passes(one.record, step, metre) == cast.passes(other.record, step, metre)
  }

  prove cast.first_step(one.record, steps, metre) == cast.first_step(other.record, steps, metre)
  if cast.first_step(one.record, steps, metre) is some(step) {
    prove step <= hover.arrival or step >= hover.end
    if step <= hover.arrival {
      is_no_later(one.record, step + 1, hover.arrival + 1)
    } else {
      is_no_later(one.record, hover.end, step)
    }

    time = one.record.time_at_depth(step, metre * mm_per_metre)
    prove time == other.record.time_at_depth(step, metre * mm_per_metre)
    reads_the_same(one.record, other.record, hover, lag, time)
    reads_the_same(one.record, other.record, hover, lag, time + lag)
  }
}

proof fn reads_the_same(one: Dive, other: Dive, hover: Hover, lag: Lag, time: Int) {
  require have_same_track(one, other) and differ_only_in(one, other, hover, lag)
  require hover.arrival < hover.end < one.readings.size and 0 <= time <= dive.latest_time + lag
  require time <= one.readings[hover.arrival + 1].time + lag or time >= one.readings[hover.end].time
  claim one.reading_at(time) == other.reading_at(time)

  if one.start() <= time <= one.end() {
    step = one.step_at(time)
    (from, to) = (one.readings[step], one.readings[step + 1])
    if step < hover.end { is_no_later(one, step + 1, hover.end) }
    prove time == to.time or from == other.readings[step]
  }
}

proof fn is_no_later(record: Dive, earlier: Int, later: Int) {
  require 0 <= earlier <= later < record.readings.size
  claim record.readings[earlier].time <= record.readings[later].time

  if earlier < later { is_no_later(record, earlier, later - 1) }
}
