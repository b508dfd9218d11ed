// The simulator knows the true lag and layers, so these check the whole analysis against them.
import ../rules/lag
import ../rules/layers
import ../rules/mixing { Criteria }
import ../rules/survey { Survey }

fn metres_at(study: Survey, reading: Int) -> Int { study.record.readings[reading].depth / 1000 }

test "the lag and the layers that were put into each dive are found again" {
  set_time_limit(60s)
  plan = each(Site.japan_trench, Site.okinawa_trough, Site.sagami_bay).plan()
  study = Survey(simulator.run(plan))
  found_lag = lag.estimate(study).lag() else panic("a lag is found")
  expect F64(found_lag) == plan.lag * 1000.0

  column = study.column(:whole_dive, found_lag)
  found = layers.find(column, Criteria {}).all
  tops = List
    .filled_by(plan.ocean.size - 1, i => i)
    .filter(i => { plan.ocean[i].temperature == plan.ocean[i + 1].temperature })

  expect found.size == tops.size
  for i, layer in found {
    (top, bottom) = (plan.ocean[tops[i]], plan.ocean[tops[i] + 1])
    expect F64(layer.depths.top).is_near(top.depth, 3.0)
    expect F64(layer.depths.bottom).is_near(min(bottom.depth, F64(column.size)), 3.0)
    expect (F64(layer.mean.temperature) / 10_000.0).is_near(top.temperature, 0.001)
    expect (F64(layer.mean.salinity) / 10_000.0).is_near(top.salinity, 0.001)
  }
}

test "bottom work begins and ends where the crew's notes say" {
  (site, landing, liftoff) = each(
    (Site.japan_trench, 6210, 6105),
    (Site.okinawa_trough, 1500, 1490),
    (Site.sagami_bay, 1190, 1135),
  )

  study = Survey(simulator.run(site.plan()))
  expect (metres_at(study, study.phases.landing) - landing).abs() <= 3
  expect (metres_at(study, study.phases.liftoff) - liftoff).abs() <= 3
}
