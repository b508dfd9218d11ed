import ./dive { Dive, Reading, Water }
import ./findings { Findings }
import ./lag
import ./mixing { Criteria }
import ./seawater { TemperatureKind }
import ./survey { Survey }

// Water that's a hundredth of a degree colder, and a thousandth saltier, with each metre.
pub fn water_at(millimetres: Int) -> Water {
  Water { temperature: 200_000 - millimetres / 10, salinity: 340_000 + millimetres / 100 }
}

// A dive through that water, from pairs of seconds and metres.
pub fn dive_along(track: [(Int, Int)]) -> Dive {
  dive_of(track.map(((seconds, metres)) => {
    Reading { time: seconds * 1000, depth: metres * 1000, water: water_at(metres * 1000) }
  }))
}

// The same, with a reading every ten seconds.
pub fn dive_through(metres: [Int]) -> Dive {
  dive_along(List.filled_by(metres.size, i => (i * 10, metres[i])))
}

pub fn dive_of(readings: [Reading]) -> Dive {
  Dive.of(readings) else panic("a test's readings are in order")
}

// As the page finds them at the usual settings, with the lag that it estimates.
pub fn findings_of(record: Dive, kind: TemperatureKind) -> Findings {
  study = Survey(record)
  Findings(study, :whole_dive, lag.estimate(study).lag() else 0, kind, Criteria {})
}
