// What it takes for water to count as well mixed.
import ./dive { Water }

// The widest spread of temperature and of salinity in a layer, and its least thickness in metres.
pub data Criteria { temperature: Int = 200, salinity: Int = 100, thinnest: Int = 10 }

// The same criteria, with a share of each spread.
pub fn Criteria.share(self, percent: Int) -> Criteria {
  Criteria {
    ..self,
    temperature: @temperature * percent / 100,
    salinity: @salinity * percent / 100,
  }
}

// The extremes of some water.
pub data Spread { coldest: Int, warmest: Int, freshest: Int, saltiest: Int }

pub fn Spread.of(water: Water) -> Spread {
  (temperature, salinity) = (water.temperature, water.salinity)
  Spread { coldest: temperature, warmest: temperature, freshest: salinity, saltiest: salinity }
}

pub fn Spread.over(waters: [Water]) -> Spread {
  require not waters.is_empty()

  var spread = Spread.of(waters[0])
  for water in waters { spread = spread.including(water) }
  spread
}

pub fn Spread.including(self, water: Water) -> Spread {
  Spread {
    coldest: min(@coldest, water.temperature),
    warmest: max(@warmest, water.temperature),
    freshest: min(@freshest, water.salinity),
    saltiest: max(@saltiest, water.salinity),
  }
}

pub fn Spread.meets(self, criteria: Criteria) -> Bool {
  @warmest - @coldest <= criteria.temperature and @saltiest - @freshest <= criteria.salinity
}

// Whether two waters are within a spread of each other.
pub fn are_alike(one: Water, other: Water, criteria: Criteria) -> Bool {
  (one.temperature - other.temperature).abs() <= criteria.temperature
    and (one.salinity - other.salinity).abs() <= criteria.salinity
}

// Every metre was measured, and no two differ by more than the criteria allow.
pub spec fn is_uniform(metres: [Water?], criteria: Criteria) -> Bool {
  every one in metres {
    every other in metres {
      one is some(a)
        and other is some(b)
        and a.temperature - b.temperature <= criteria.temperature
        and a.salinity - b.salinity <= criteria.salinity
    }
  }
}

pub fn is_mixed(metres: [Water?], criteria: Criteria) -> Bool {
  claim if result { is_uniform(metres, criteria) }

  some(some(first)) = metres.first() else return false
  var spread = Spread.of(first)
  for at, metre in metres {
    invariant every earlier in metres[..at] {
      earlier is some(seen)
        and spread.coldest <= seen.temperature <= spread.warmest
        and spread.freshest <= seen.salinity <= spread.saltiest
    }

    water = metre else return false
    spread = spread.including(water)
  }

  spread.meets(criteria)
}
