// What's found with potential temperature. The answers are from a separate calculation.
import ./dive { Dive, Reading, Water }
import ./findings { Findings }
import ./helpers { dive_of, findings_of }
import ./lag
import ./mixing { Criteria }
import ./profile
import ./round_trip { RoundTrip, Way, gap }
import ./seas { warmed_sea }
import ./seawater { TemperatureKind }
import ./survey { Survey }

fn is_close(found: Int, expected: Int) -> Bool { (found - expected).abs() <= 3 }

// Each layer has its top, its bottom, its mean temperature and its density.
fn expect_layers(found: Findings, expected: [(Int, Int, Int, Int)]) {
  expect (found.from_search.all.size, found.disputed_count) == (expected.size, 0)
  for i, (top, bottom, temperature, density) in expected {
    layer = found.from_search.all[i]
    expect (layer.depths.top - top).abs() <= 2 and (layer.depths.bottom - bottom).abs() <= 2
    mean =
      profile.mean_density(profile.within(found.densities, layer.depths)) else panic("it has water")
    expect is_close(layer.mean.temperature, temperature) and is_close(mean, density)
  }
}

test "layers that pressure warms are found with potential temperature, whatever the lag" {
  set_time_limit(120s)
  delay = each(0, 6)
  record = RoundTrip { ocean: warmed_sea(), delay: 1s * delay }.record()
  expect lag.estimate(Survey(record)).lag() == delay * 1000
  expect_layers(findings_of(record, :as_measured), [])

  found = findings_of(record, :potential)
  expect_layers(found, [
    (0, 200, 180_002, 250_433), (5795, 5995, 11_499, 277_781), (6000, 6500, 10_004, 278_043),
  ])
  [boundary] = found.boundaries else panic("there's one boundary")
  expect boundary.above == 1
  expect is_close(boundary.temperature_change, -1495) and is_close(boundary.salinity_change, 200)
}

// Apart from its first and last minutes, the stop reads 1 °C warmer.
fn with_warm_stop(minutes: Int) -> Dive {
  trip = RoundTrip { ocean: warmed_sea(), down: Way { stop: 6200, minutes }, warmer: 160 }
  dive_of(trip.record().readings.map(reading => {
    is_warm = 60 < reading.time / 1000 - 6200 < (minutes - 1) * 60
    temperature = reading.water.temperature + if is_warm { 10_000 } else { 0 }
    Reading { ..reading, water: Water { ..reading.water, temperature } }
  }))
}

test "a warm stop in the deepest layer adds nothing to its mean, however long it is" {
  set_time_limit(120s)
  found = findings_of(with_warm_stop(20), :potential)
  expect_layers(found, [
    (0, 200, 180_082, 250_413), (5795, 5995, 11_576, 277_776), (6000, 6500, 10_127, 278_035),
  ])
  expect findings_of(with_warm_stop(60), :potential).from_search == found.from_search
}

test "water that neither way measured stays blank, and cuts a layer in two" {
  set_time_limit(120s)
  record = RoundTrip { ocean: warmed_sea(), down: gap(6200, 6300), up: gap(6200, 6300) }.record()
  found = findings_of(record, :potential)
  for metre, water in found.column {
    is_blank = 6200 < metre < 6300
    expect (water is none) == is_blank and (found.densities[metre] is none) == is_blank
  }

  expect_layers(found, [
    (0, 200, 180_002, 250_433), (5795, 5995, 11_499, 277_781), (6000, 6200, 10_004, 278_043),
    (6300, 6500, 10_004, 278_043),
  ])
  expect found.boundaries.map(boundary => Int(boundary.above)) == [1]
}

// Each row has seconds, metres, degrees and a salinity.
fn survey_of(rows: [(Int, Int, Int, Int)]) -> Survey {
  Survey(dive_of(rows.map(((seconds, metres, degrees, salt)) => {
    water = Water { temperature: degrees * 10_000, salinity: salt * 10_000 }
    Reading { time: seconds * 1000, depth: metres * 1000, water }
  })))
}

// The thermometer reports 6,000 m when the submersible is 40 m deeper, and in saltier water.
test "a late temperature is converted with the salinity and the pressure of its own metre" {
  study = survey_of([(0, 6000, 2, 20), (40, 6040, 10, 40)])
  expect study.column(:descent, 40_000, :potential)[6000]
    == Water { temperature: 92_071, salinity: 200_000 }
}

// Converting the mean of the two ways would give 13.9190 °C.
test "each way is converted before the two are combined" {
  study = survey_of([
    (0, 6000, 0, 30), (20, 6020, 0, 30), (40, 6040, 15, 35), (60, 6020, 30, 40), (80, 6000, 30, 40),
  ])
  expect study.column(:whole_dive, 0, :potential)[6010]
    == Water { temperature: 139_637, salinity: 350_000 }

  // Density is that of the combined water. The two ways' own densities average 25.0576.
  for kind in TemperatureKind.all {
    expect Findings(study, :whole_dive, 0, kind, Criteria {}).densities[6010] == 261_955
  }
}

test "a layer may be colder than any reading" {
  study = survey_of([(0, 5870, -5, 35), (20, 5890, -5, 35), (40, 5870, -5, 35)])
  [layer] = Findings(study, :whole_dive, 0, :potential, Criteria {}).from_search.all
    else panic("there's one layer")
  expect layer.depths.thickness() == 20 and is_close(layer.mean.temperature, -53_019)
}
