// A dive, with all that can be worked out from it before anyone chooses a setting.
import ./cast { Pass }
import ./dive { Dive, Lag, Time, Water, mm_per_metre }
import ./phases { Phase, Phases }
import ./profile
import ./seawater { TemperatureKind }

// Which part of the dive a profile is measured from.
pub table Source | label: Str {
  whole_dive     | "The whole dive"
  descent        | "The descent"
  ascent         | "The ascent"
}

pub spec fn was_visited(record: Dive, metre: Int) -> Bool {
  any step in 0..record.step_count() { cast.passes(record, step, metre) }
}

spec fn has_only_visited<T>(record: Dive, metres: [T?]) -> Bool {
  every metre, entry in metres { entry is none or was_visited(record, metre) }
}

// A phase's water at a metre is the salinity at the moment when it first got there, and the
// temperature `lag` later. No other time that it spent there is looked at.
pub spec fn Survey.phase_water(self, phase: Phase, lag: Lag, metre: Int) -> Water? {
  step = try cast.first_step(@record, @phases.steps(phase), metre)
  arrival = @record.time_at_depth(step, metre * mm_per_metre)
  Water {
    temperature: (try @record.reading_at(arrival + lag)).water.temperature,
    salinity: (try @record.reading_at(arrival)).water.salinity,
  }
}

// Each phase's water is converted by itself, at that metre's depth, before the phases are combined.
pub spec fn Survey.source_water(
  self,
  source: Source,
  lag: Lag,
  kind: TemperatureKind,
  metre: Int,
) -> Water? {
  down = kind.convert(@phase_water(:descent, lag, metre), metre)
  bottom = kind.convert(@phase_water(:bottom, lag, metre), metre)
  up = kind.convert(@phase_water(:ascent, lag, metre), metre)
  match source {
    :descent => down
    :ascent => up
    :whole_dive => profile.blend(down, bottom, up)
  }
}

// None of the phases that a profile is measured from has water at this metre.
pub spec fn Survey.is_blank(self, source: Source, lag: Lag, metre: Int) -> Bool {
  match source {
    :descent => @phase_water(:descent, lag, metre) is none
    :ascent => @phase_water(:ascent, lag, metre) is none
    :whole_dive => @phase_water(:descent, lag, metre) is none
      and @phase_water(:bottom, lag, metre) is none
      and @phase_water(:ascent, lag, metre) is none
  }
}

// A metre's density is that of its own water, with its potential temperature.
pub spec fn Survey.source_density(self, source: Source, lag: Lag, metre: Int) -> Int? {
  some(seawater.density(try @source_water(source, lag, :potential, metre)))
}

// A profile has an entry for each whole metre from the surface to the dive's greatest depth.
pub spec fn metre_count(record: Dive) -> Int { record.greatest_depth() / 1000 + 1 }

pub type Survey {
  pub readonly record: Dive,
  pub readonly phases: Phases,
  down: List<Pass?>,
  bottom: List<Pass?>,
  up: List<Pass?>,
}
  claim @phases.last == @record.step_count()
  claim @down.size == @bottom.size == @up.size == metre_count(@record)
  claim cast.is_cast_of(@record, @phases.steps(:descent), @down)
  claim cast.is_cast_of(@record, @phases.steps(:bottom), @bottom)
  claim cast.is_cast_of(@record, @phases.steps(:ascent), @up)
  claim has_only_visited(@record, @down)
  claim has_only_visited(@record, @bottom)
  claim has_only_visited(@record, @up)

pub fn Survey.new(take record: Dive) -> Survey {
  claim identical(result.record, record)

  split = phases.split(record)
  size = record.greatest_depth() / mm_per_metre + 1
  down = cast.first_passes(record, split.steps(:descent), size)
  bottom = cast.first_passes(record, split.steps(:bottom), size)
  up = cast.first_passes(record, split.steps(:ascent), size)
  Survey { record, phases: split, down, bottom, up }
}

// When a phase begins and ends.
pub fn Survey.times_of(self, phase: Phase) -> (Time, Time) {
  steps = @phases.steps(phase)
  (@record.readings[steps.from].time, @record.readings[steps.to].time)
}

// When a phase first got to a metre.
pub fn Survey.arrival(self, phase: Phase, metre: Int) -> Time? {
  match phase {
    :descent => @down[metre]?.time
    :bottom => @bottom[metre]?.time
    :ascent => @up[metre]?.time
  }
}

// What one phase measured, corrected for a thermometer that's `lag` milliseconds late.
pub fn Survey.profile_of(self, phase: Phase, lag: Lag, kind: TemperatureKind) -> List<Water?> {
  claim result.size == metre_count(@record) and has_only_visited(@record, result)
  claim every metre, water in result {
    water == kind.convert(@phase_water(phase, lag, metre), metre)
  }

  claim every metre, water in result {
    (water is none) == (@phase_water(phase, lag, metre) is none)
  }

  proof cast.has_first_steps(@record, @phases.steps(:descent), @down)
  proof cast.has_first_steps(@record, @phases.steps(:bottom), @bottom)
  proof cast.has_first_steps(@record, @phases.steps(:ascent), @up)
  measured = match phase {
    :descent => profile.along(@record, @down, lag)
    :bottom => profile.along(@record, @bottom, lag)
    :ascent => profile.along(@record, @up, lag)
  }

  if kind == :as_measured { measured } else { seawater.potential_profile(measured) }
}

// The profile in which layers are found and averages are taken.
pub fn Survey.column(self, source: Source, lag: Lag, kind: TemperatureKind) -> List<Water?> {
  claim result.size == metre_count(@record) and has_only_visited(@record, result)
  claim every metre, water in result { water == @source_water(source, lag, kind, metre) }

  // The choice of temperature never changes which metres are blank.
  claim every metre, water in result { (water is none) == @is_blank(source, lag, metre) }

  // With no lag to wait for, the whole dive leaves no depth blank that it visited.
  claim if source == :whole_dive and lag == 0 {
    every metre in 0..=dive.deepest_metre {
      if was_visited(@record, metre) { metre < result.size and result[metre] is not none }
    }
  }

  match source {
    :descent => @profile_of(:descent, lag, kind)
    :ascent => @profile_of(:ascent, lag, kind)
    :whole_dive => {
      (down, up) = (@profile_of(:descent, lag, kind), @profile_of(:ascent, lag, kind))
      bottom = @profile_of(:bottom, lag, kind)
      prove every metre in 0..down.size {
        if lag == 0 and was_visited(@record, metre) {
          down[metre] is not none or bottom[metre] is not none or up[metre] is not none
        }
      }

      List.filled_by(down.size, metre => profile.blend(down[metre], bottom[metre], up[metre]))
    }
  }
}
