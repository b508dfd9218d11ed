// The water by depth, with one entry for each whole metre. A blank metre is none.
import ./band { Band }
import ./cast { Pass }
import ./dive { Dive, Lag, Water }

// The water that a cast passed through. A thermometer that's `lag` milliseconds late reports a
// depth's temperature that long after passing it, so that's when it's read.
pub fn along(record: Dive, cast: [Pass?], lag: Lag) -> List<Water?> {
  claim result.size == cast.size
  claim every metre, pass in cast {
    if pass is none { result[metre] is none }
  }

  // Each metre's water comes from its own pass, and from no other time that was spent there.
  claim every metre, found in cast {
    if found is some(pass) and result[metre] is some(water) {
      record.reading_at(pass.time + lag)?.water.temperature == water.temperature
        and record.reading_during(pass.step, pass.time)?.water.salinity == water.salinity
    }
  }

  // A metre that was passed is only blank if the record is missing when the thermometer reports it.
  claim every metre, found in cast {
    if found is some(pass) and result[metre] is none {
      record.reading_at(pass.time + lag) is none
        or record.reading_during(pass.step, pass.time) is none
    }
  }

  cast.map(pass => water_passed(record, try pass, lag))
}

fn water_passed(record: Dive, pass: Pass, lag: Lag) -> Water? {
  now = try record.reading_during(pass.step, pass.time)
  later = try record.reading_at(pass.time + lag)
  Water { temperature: later.water.temperature, salinity: now.water.salinity }
}

// Descent and ascent count equally. Bottom work only fills in what neither of them measured.
pub fn blend(down: Water?, bottom: Water?, up: Water?) -> Water? {
  claim (result is none) == (down is none and bottom is none and up is none)
  claim if down is some(one) and up is some(other) and result is some(both) {
    is_mean(both.temperature, one.temperature + other.temperature, 2)
      and is_mean(both.salinity, one.salinity + other.salinity, 2)
  }

  claim if down is not none and up is none { result == down }
  claim if down is none and up is not none { result == up }
  claim if down is none and up is none { result == bottom }

  (some(one), some(other)) = (down, up) else return [down, up, bottom].filter_map(it => it).first()
  Water {
    temperature: (one.temperature + other.temperature).floor_div(2),
    salinity: (one.salinity + other.salinity).floor_div(2),
  }
}

// The part of a profile that's in a band.
pub fn within<T>(column: [T], depths: Band) -> [T] {
  claim result.size == max(min(depths.bottom + 1, column.size) - depths.top, 0)
  claim every below_top, water in result { water == column[depths.top + below_top] }

  column[min(depths.top, column.size)..min(depths.bottom + 1, column.size)]
}

// One profile's water at each metre of a band, but blank wherever another profile is.
pub fn in_common(one: [Water?], other: [Water?], depths: Band) -> List<Water?> {
  claim result.size == depths.bottom - depths.top + 1
  claim every below_top, water in result {
    metre = depths.top + below_top
    is_shared = metre < one.size and metre < other.size and other[metre] is not none
    if is_shared { water == one[metre] } else { water is none }
  }

  List.filled_by(depths.thickness() + 1, below_top => {
    metre = depths.top + below_top
    if other.get(metre) is some(some(_)) { try one.get(metre) } else { none }
  })
}

// The mean of the metres that were measured, each of which counts once.
pub fn average(metres: [Water?]) -> Water? {
  claim (result is none) == metres.all(water => water is none)
  claim if result is some(mean) {
    count = metres.count(water => water is not none)
    is_mean(mean.temperature, metres.sum(water => water?.temperature else 0), count)
      and is_mean(mean.salinity, metres.sum(water => water?.salinity else 0), count)
  }

  var count = 0, temperature = 0, salinity = 0
  for metre in metres {
    water = metre else continue
    count += 1
    temperature += water.temperature
    salinity += water.salinity
  }

  if count == 0 { return none }
  Water { temperature: temperature.floor_div(count), salinity: salinity.floor_div(count) }
}

// The same for a profile of densities.
pub fn mean_density(metres: [Int?]) -> Int? {
  claim (result is none) == metres.all(density => density is none)
  claim if result is some(mean) {
    is_mean(
      mean,
      metres.sum(density => density else 0),
      metres.count(density => density is not none),
    )
  }

  count = metres.count(density => density is not none)
  if count == 0 { return none }
  metres.sum(density => density else 0).floor_div(count)
}

pub spec fn is_mean(mean: Int, total: Int, count: Int) -> Bool {
  mean * count <= total < (mean + 1) * count
}
