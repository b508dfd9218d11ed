// A cast is one phase of a dive, read by depth. It keeps only the first pass through each whole
// metre, so whatever is recorded while hovering there, or on coming back, isn't in it.
import ./dive { Dive, Time, mm_per_metre }
import ./phases { Steps }

// The moment at which the submersible was at a whole metre, and the step that it was making.
pub data Pass { step: Size, time: Time }

// Whether a step was recorded, and takes the submersible to or through this depth.
pub spec fn passes(record: Dive, step: Int, metre: Int) -> Bool {
  if step < 0 or step >= record.step_count() { return false }
  (from, to) = (record.readings[step].depth, record.readings[step + 1].depth)
  not record.is_gap(step) and min(from, to) <= metre * mm_per_metre <= max(from, to)
}

// The earliest of some steps that passes a metre.
pub spec fn first_step(record: Dive, steps: Steps, metre: Int) -> Int? {
  claim match result {
    none => every step in steps.from..steps.to { not passes(record, step, metre) }
    some(first) => steps.from <= first < steps.to
      and passes(record, first, metre)
      and (every step in steps.from..first { not passes(record, step, metre) })
  }

  all = range_list(steps.from, steps.to)
  prove every step in steps.from..steps.to { all[step - steps.from] == step }
  all.first_where(step => passes(record, step, metre))
}

// Gives an entry for each metre from the surface down, which is none if the steps never pass it.
pub fn first_passes(record: Dive, steps: Steps, metre_count: Size) -> List<Pass?> {
  require steps.to <= record.step_count()
  claim result.size == metre_count
  claim is_cast_of(record, steps, result)

  // Nothing is taken from a step that stays where the one before it had already arrived.
  claim every found in result {
    if found is some(pass) and pass.step > steps.from and not record.is_gap(pass.step - 1) {
      record.readings[pass.step].depth != record.readings[pass.step + 1].depth
    }
  }

  var cast = List<Pass?>.filled(metre_count, none)
  for step in steps.from..steps.to {
    if record.is_gap(step) { continue }
    (from, to) = (record.readings[step].depth, record.readings[step + 1].depth)
    top = min(from, to).ceil_div(mm_per_metre)
    bottom = min(max(from, to) / mm_per_metre, metre_count - 1)
    for metre in top..=bottom {
      if cast[metre] is none {
        cast[metre] = Pass { step, time: record.time_at_depth(step, metre * mm_per_metre) }
      }
    }
  }

  cast
}

pub spec fn is_cast_of(record: Dive, steps: Steps, cast: [Pass?]) -> Bool {
  every metre, found in cast { is_first_pass(record, steps.from, steps.to, metre, found) }
}

pub proof fn has_first_steps(record: Dive, steps: Steps, cast: [Pass?]) {
  require is_cast_of(record, steps, cast)
  claim every metre, found in cast {
    match found {
      none => first_step(record, steps, metre) is none
      some(pass) => first_step(record, steps, metre) == pass.step
    }
  }
}

spec fn is_first_pass(record: Dive, from: Int, to: Int, metre: Int, found: Pass?) -> Bool {
  match found {
    none => every step in from..to { not passes(record, step, metre) }
    some(pass) => from <= pass.step < to
      and passes(record, pass.step, metre)
      and pass.time == record.time_at_depth(pass.step, metre * mm_per_metre)
      and (every step in from..pass.step { not passes(record, step, metre) })
  }
}
