// A dive, with all that can be worked out from it before anyone chooses a setting.
import ./cast { Pass }
import ./dive { Dive, Time, Water, mm_per_metre }
import ./phases { Phase, Phases }
import ./profile

// Which part of the dive a profile is measured from.
pub table Source | label: Str {
  whole_dive     | "The whole dive"
  descent        | "The descent"
  ascent         | "The ascent"
}

pub spec fn was_visited(record: Dive, metre: Int) -> Bool {
  any step in 0..record.step_count() { cast.passes(record, step, metre) }
}

spec fn has_only_visited<T>(record: Dive, metres: [T?]) -> Bool {
  every metre, entry in metres { entry is none or was_visited(record, metre) }
}

pub type Survey {
  pub readonly record: Dive,
  pub readonly phases: Phases,
  down: List<Pass?>,
  bottom: List<Pass?>,
  up: List<Pass?>,
}
  claim @phases.last == @record.step_count()
  claim @down.size == @bottom.size == @up.size
  claim cast.is_cast_of(@record, @phases.steps(:descent), @down)
  claim cast.is_cast_of(@record, @phases.steps(:bottom), @bottom)
  claim cast.is_cast_of(@record, @phases.steps(:ascent), @up)
  claim has_only_visited(@record, @down)
  claim has_only_visited(@record, @bottom)
  claim has_only_visited(@record, @up)

pub fn Survey.new(take record: Dive) -> Survey {
  claim identical(result.record, record)

  split = phases.split(record)
  metre_count = record.greatest_depth() / mm_per_metre + 1
  down = cast.first_passes(record, split.steps(:descent), metre_count)
  bottom = cast.first_passes(record, split.steps(:bottom), metre_count)
  up = cast.first_passes(record, split.steps(:ascent), metre_count)
  Survey { record, phases: split, down, bottom, up }
}

// When a phase begins and ends.
pub fn Survey.times_of(self, phase: Phase) -> (Time, Time) {
  steps = @phases.steps(phase)
  (@record.readings[steps.from].time, @record.readings[steps.to].time)
}

// What one phase measured, corrected for a thermometer that's `lag` milliseconds late.
pub fn Survey.profile_of(self, phase: Phase, lag: Int) -> List<Water?> {
  claim result.size == @down.size and has_only_visited(@record, result)

  match phase {
    :descent => profile.along(@record, @down, lag)
    :bottom => profile.along(@record, @bottom, lag)
    :ascent => profile.along(@record, @up, lag)
  }
}

// The profile in which layers are found and averages are taken.
pub fn Survey.column(self, source: Source, lag: Int) -> List<Water?> {
  claim has_only_visited(@record, result)

  match source {
    :descent => @profile_of(:descent, lag)
    :ascent => @profile_of(:ascent, lag)
    :whole_dive => {
      (down, up) = (@profile_of(:descent, lag), @profile_of(:ascent, lag))
      bottom = @profile_of(:bottom, lag)
      List.filled_by(down.size, metre => profile.blend(down[metre], bottom[metre], up[metre]))
    }
  }
}
