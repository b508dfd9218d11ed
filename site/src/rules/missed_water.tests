// What's listed for the whole dive, when the descent or the ascent missed some of the water.
import ./band { Band }
import ./dive { Water }
import ./findings { Findings }
import ./lag
import ./layers { Layer }
import ./mixing { Criteria }
import ./round_trip { RoundTrip, Way, gap, level_between }
import ./survey { Survey }

// As the page finds them at first, with the lag that it estimates.
fn findings_of(trip: RoundTrip) -> Findings {
  study = Survey(trip.record())
  Findings(study, :whole_dive, lag.estimate(study).lag() else 0, Criteria {})
}

fn only_layer(trip: RoundTrip) -> Layer {
  found = findings_of(trip)
  expect (found.mixed.all.size, found.disputed_count) == (1, 0)
  found.mixed.all[0]
}

fn over_floor() -> RoundTrip {
  RoundTrip { ocean: level_between(900, 1000, 40_000), warmer: 160 }
}

fn mid_water() -> RoundTrip {
  RoundTrip { ocean: level_between(400, 500, 100_000), warmer: 160 }
}

test "a stop on the way down doesn't lose the layer over the floor" {
  trip = RoundTrip { ..over_floor(), down: Way { stop: 940 } }
  expect Survey(trip.record()).times_of(:descent) == (0, 940_000)
  layer = only_layer(trip)
  expect 898 <= layer.depths.top <= 900 and layer.depths.bottom == 1000
  expect 40_125 <= layer.mean.temperature < 40_135
}

test "a stop on the way up doesn't cut it short" {
  layer = only_layer(RoundTrip { ..over_floor(), up: Way { stop: 940 } })
  expect 898 <= layer.depths.top <= 900 and layer.depths.bottom == 1000
  expect 40_030 <= layer.mean.temperature <= 40_040
}

test "a gap doesn't lose a layer in mid-water, or cut it short" {
  (down, coldest, warmest) =
    each((gap(450, 520), 100_115, 100_124), (gap(440, 470), 100_090, 100_110))
  layer = only_layer(RoundTrip { ..mid_water(), down })
  expect 398 <= layer.depths.top <= 400 and 500 <= layer.depths.bottom <= 502
  expect coldest <= layer.mean.temperature <= warmest
}

test "a gap doesn't hide that the two ways disagree" {
  found = findings_of(RoundTrip { ..mid_water(), down: gap(450, 520), warmer: 300 })
  expect (found.mixed.all.size, found.disputed_count) == (0, 1)
}

test "a gap in a gentle slope gives no layer and no warning" {
  ocean =
    List.filled_by(1001, metre => Water { temperature: 100_000 - 3 * metre, salinity: 345_000 })
  found = findings_of(RoundTrip { ocean, down: gap(450, 520), warmer: 160 })
  expect (found.mixed.all.size, found.disputed_count) == (0, 0)
}
