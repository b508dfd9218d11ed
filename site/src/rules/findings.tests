// These add a hover to a dive whose thermometer lags, and look at what the page would list.
import ./flight { Flight, Spell, down_a_gentle_slope, hiss }
import ./lag

// There's a layer from 30 to 70 m, whose every tenth metre is warmer and saltier than the rest.
fn ocean(metre: Int) -> Water {
  if 30 <= metre <= 70 {
    bump = if metre % 10 == 0 { 1 } else { 0 }
    return Water { temperature: 150_000 + 164 * bump, salinity: 345_000 + 82 * bump }
  }

  Water { temperature: 200_000 - metre * 1000, salinity: 340_000 + metre * 100 }
}

const odd_water = Water { temperature: 500_000, salinity: 100_000 }

// The hover starts `at` seconds into the dive, which goes down to 100 m and back at a metre a
// second.
data Hover { at: Int, seconds: Int, water: Water? = none }

// The logger runs on at the surface until the slowest thermometer has caught up.
fn dive_with(hover: Hover, delay: Int) -> Survey {
  spell = hover.water.map(water => {
    Spell { first: hover.at + 1, last: hover.at + hover.seconds, ocean: List.filled(101, water) }
  })

  trip = Flight {
    ocean: List.filled_by(101, ocean),
    turns: [(0, 0), (100, 100), (200, 0), (260, 0)],
    delay: 1s * delay,
    spell,
  }

  Survey(trip.with_stop(hover.at, hover.seconds).record(_ => 0))
}

fn findings_with(hover: Hover, delay: Int, source: Source, kind: TemperatureKind) -> Findings {
  Findings(dive_with(hover, delay), source, delay * 1000, kind, Criteria {})
}

// Five of the layer's 41 metres have the bump, which adds 20 and 10 to its means.
test "a hover in a layer adds nothing to its mean, with the lag that the page estimates" {
  (at, seconds, delay) = (each(30, 50, 69, 150), each(0, 4, 900), each(0, 6, 25))
  study = dive_with(Hover { at, seconds }, delay)
  estimate = lag.estimate(study).lag() else panic("a lag is found")
  expect estimate == delay * 1000

  mean = Water { temperature: 150_020, salinity: 345_010 }
  for source in Source.all {
    expect Findings(study, source, estimate, :as_measured, Criteria {}).from_search.all
      == [Layer { depths: Band { top: 30, bottom: 70 }, mean }]
  }
}

type Delay = Int where 0 <= it <= 60

// A long stop in the last 7% of the depth is the start of bottom work, or its end.
type Depth = Int where 1 <= it <= 93

test "whatever water drifts past during a hover, nothing that's listed changes" (
  metre: Depth,
  is_going_up: Bool,
  seconds: u8,
  delay: Delay,
  source: Source,
  kind: TemperatureKind,
) {
  at = if is_going_up { 200 - metre } else { metre }
  hovering = findings_with(Hover { at, seconds, water: odd_water }, delay, source, kind)
  steady = findings_with(Hover { at, seconds: 0 }, delay, source, kind)
  expect hovering.column == steady.column and hovering.densities == steady.densities
  expect hovering.from_search == steady.from_search and hovering.boundaries == steady.boundaries
}

// A lag that's too long reads on into the hover, just as it would read on into the water below.
test "with the wrong lag, a hover counts no more for lasting longer than that lag" (
  metre: Depth,
  extra: u8,
  delay: Delay,
  chosen: Delay,
  source: Source,
  kind: TemperatureKind,
) {
  hover = Hover { at: metre, seconds: max(delay, chosen) }
  (brief, long) =
    (dive_with(hover, delay), dive_with(Hover { ..hover, seconds: hover.seconds + extra }, delay))
  expect Findings(long, source, chosen * 1000, kind, Criteria {})
    == Findings(brief, source, chosen * 1000, kind, Criteria {})
}

// The dive goes at a metre a second. A lag that's too short leaves the thermometer still reporting
// the hover in the metres after it, and one that's too long reads into it from the metres before.
test "a hover's temperature only gets into as many metres as the lag is wrong by" (
  delay: Delay,
  chosen: Delay,
) {
  study = dive_with(Hover { at: 40, seconds: 600, water: odd_water }, delay)
  for metre, water in study.column(:descent, chosen * 1000, :as_measured) {
    is_misread = 40 - (chosen - delay) < metre <= 40 or 40 < metre <= 40 + (delay - chosen)
    expect (water?.temperature == odd_water.temperature) == is_misread
  }
}

// With potential temperature, the water under the step is a slope too.
test "the foot of a gentle slope isn't a layer, and the level water under it is" {
  (gradient, is_noisy) = (each(20, 10, 50), each(false, true))
  study = Survey(down_a_gentle_slope(gradient).record(at => if is_noisy { hiss(at) } else { 0 }))
  estimate = lag.estimate(study).lag() else panic("a lag is found")
  for source in Source.all {
    found = Findings(study, source, estimate, :as_measured, Criteria {})
    expect found.from_search.all.map(
      it => ((it.depths.top - 1710).abs() <= 3, Int(it.depths.bottom))
    ) == [(true, 2000)]
    expect found.boundaries == [] and found.disputed_count == 0
    expect Findings(study, source, estimate, :potential, Criteria {}).from_search.all == []
  }
}
