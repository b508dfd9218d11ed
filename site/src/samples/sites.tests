// The simulator knows the true lag and layers, so these check the whole analysis against them.
import random
import ../rules/dive { Dive, Reading, Water }
import ../rules/findings { Findings }
import ../rules/lag
import ../rules/layers
import ../rules/mixing { Criteria }
import ../rules/survey { Survey }

fn metres_at(study: Survey, reading: Int) -> Int { study.record.readings[reading].depth / 1000 }

test "the lag and the layers that were put into each dive are found again" {
  set_time_limit(60s)
  plan = each(Site.japan_trench, Site.okinawa_trough, Site.sagami_bay).plan()
  study = Survey(simulator.run(plan))
  found_lag = lag.estimate(study).lag() else panic("a lag is found")
  expect F64(found_lag) == plan.lag * 1000.0

  column = study.column(:whole_dive, found_lag, :potential)
  found = layers.find(column, Criteria {}).all
  tops = List
    .filled_by(plan.ocean.size - 1, i => i)
    .filter(i => { plan.ocean[i].temperature == plan.ocean[i + 1].temperature })

  expect found.size == tops.size
  for i, layer in found {
    (top, bottom) = (plan.ocean[tops[i]], plan.ocean[tops[i] + 1])
    expect F64(layer.depths.top).is_near(top.depth, 3.0)
    expect F64(layer.depths.bottom).is_near(min(bottom.depth, F64(column.size)), 3.0)
    expect (F64(layer.mean.temperature) / 10_000.0).is_near(top.temperature, 0.001)
    expect (F64(layer.mean.salinity) / 10_000.0).is_near(top.salinity, 0.001)
  }
}

test "each sea's layers are listed at the depths that they had before it was warmed" {
  set_time_limit(60s)
  (site, depths) = each(
    (
      Site.japan_trench,
      "1-48 56-73 135-232 392-423 429-470 476-503 510-561 565-589 595-633 6044-6262",
    ),
    (Site.okinawa_trough, "1-62 1197-1244 1251-1290 1296-1352 1361-1408 1415-1524"),
    (Site.sagami_bay, "1-85 418-461 468-505 700-764 1129-1190"),
  )

  plan = site.plan()
  true_lag = (plan.lag * 1000.0).to_int_clamped()
  found = Findings(Survey(simulator.run(plan)), :whole_dive, true_lag, :potential, Criteria {})
  expect found.from_search.all.map(it => "{it.depths.top}-{it.depths.bottom}").join(" ") == depths
}

test "as measured, the trench's bottom layer is warmer further down" {
  column = Survey(simulator.run(Site.japan_trench.plan())).column(:whole_dive, 6000, :as_measured)
  (some(upper), some(lower)) = (column[6050], column[6250]) else panic("both were measured")
  expect 250 <= lower.temperature - upper.temperature <= 350
}

test "bottom work begins and ends where the crew's notes say" {
  (site, landing, liftoff) = each(
    (Site.japan_trench, 6210, 6105),
    (Site.okinawa_trough, 1500, 1490),
    (Site.sagami_bay, 1190, 1135),
  )

  study = Survey(simulator.run(site.plan()))
  expect (metres_at(study, study.phases.landing) - landing).abs() <= 3
  expect (metres_at(study, study.phases.liftoff) - liftoff).abs() <= 3
}

// The plan's dive, with a thermometer that closes on the water at a rate set by how far off it is.
// It covers 63% of a sudden step in `seconds`. Its noise is added afresh, as relaxing smooths it.
fn with_relaxing_thermometer(plan: Plan, seconds: F64) -> Survey {
  prompt = simulator.run(Plan { ..plan, lag: 0.0 }).readings
  var readings: List<Reading> = [prompt[0]]
  var felt = F64(prompt[0].water.temperature), noise = random.new(plan.seed)
  for i in 1..prompt.size {
    (before, now) = (prompt[i - 1], prompt[i])
    elapsed = F64(now.time - before.time) / 1000.0
    (from, to) = (F64(before.water.temperature), F64(now.water.temperature))

    // This is exact for water that changes steadily between the two readings.
    trail = (to - from) / elapsed * seconds
    felt = to - trail + (felt - from + trail) * (-elapsed / seconds).exp()
    temperature = (felt + 6.0 * noise.normal()).round().to_int_clamped()
    readings.push(Reading { ..now, water: Water { ..now.water, temperature } })
  }

  Survey(Dive.of(readings) else panic("the times haven't changed"))
}

// A delay puts each edge back in its place, but leaves it rounded. So layers come out thinner, and
// some are lost: the three dives have 10, 6 and 5.
test "a thermometer that relaxes has its lag found, and shows no layer that isn't there" {
  set_time_limit(120s)
  (site, seconds, fewest_layers) = each(
    (Site.japan_trench, 1.0, 10),
    (Site.japan_trench, 6.0, 5),
    (Site.okinawa_trough, 2.0, 6),
    (Site.okinawa_trough, 11.5, 5),
    (Site.sagami_bay, 3.5, 5),
    (Site.sagami_bay, 12.0, 1),
    (Site.sagami_bay, 30.0, 0),
  )

  plan = site.plan()
  study = with_relaxing_thermometer(plan, seconds)
  found_lag = lag.estimate(study).lag() else panic("a lag is found")
  expect (F64(found_lag) / 1000.0).is_near(seconds, seconds * 0.02)
  (some(before), some(after)) =
    (lag.mismatch(study, 0), lag.mismatch(study, found_lag)) else panic("the two ways overlap")
  expect after < before / 5.0

  found = Findings(study, :whole_dive, found_lag, :potential, Criteria {}).from_search.all
  expect found.size >= fewest_layers
  for layer in found {
    middle = F64(layer.depths.top + layer.depths.bottom) / 2.0
    below = plan.ocean.partition_point(knot => knot.depth <= middle)
    (top, bottom) = (plan.ocean[below - 1], plan.ocean[below])
    expect top.temperature == bottom.temperature
    expect F64(layer.depths.top) >= top.depth - 3.0
      and F64(layer.depths.bottom) <= bottom.depth + 3.0
    expect (F64(layer.mean.temperature) / 10_000.0).is_near(top.temperature, 0.01)
  }
}
