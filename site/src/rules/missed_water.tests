// What's listed for the whole dive, when the descent or the ascent missed some of the water.
import ./band { Band }
import ./dive { Water }
import ./findings { Findings }
import ./helpers { findings_of }
import ./layers { Layer }
import ./mixing { Criteria }
import ./round_trip { RoundTrip, Way, gap }
import ./seas { level_between }
import ./survey { Survey }

fn only_layer(trip: RoundTrip) -> Layer {
  found = findings_of(trip.record(), :as_measured)
  expect (found.from_search.all.size, found.disputed_count) == (1, 0)
  found.from_search.all[0]
}

fn over_floor() -> RoundTrip {
  RoundTrip { ocean: level_between(900, 1000, 40_000), warmer: 160 }
}

fn mid_water() -> RoundTrip {
  RoundTrip { ocean: level_between(400, 500, 100_000), warmer: 160 }
}

test "a stop on the way down doesn't lose the layer over the floor" {
  trip = RoundTrip { ..over_floor(), down: Way { stop: 940 } }
  expect Survey(trip.record()).times_of(:descent) == (0, 940_000)
  layer = only_layer(trip)
  expect 898 <= layer.depths.top <= 900 and layer.depths.bottom == 1000
  expect 40_125 <= layer.mean.temperature < 40_135
}

test "a stop on the way up doesn't cut it short" {
  layer = only_layer(RoundTrip { ..over_floor(), up: Way { stop: 940 } })
  expect 898 <= layer.depths.top <= 900 and layer.depths.bottom == 1000
  expect 40_030 <= layer.mean.temperature <= 40_040
}

test "a gap doesn't lose a layer in mid-water, or cut it short" {
  (down, coldest, warmest) =
    each((gap(450, 520), 100_115, 100_124), (gap(440, 470), 100_090, 100_110))
  layer = only_layer(RoundTrip { ..mid_water(), down })
  expect 398 <= layer.depths.top <= 400 and 500 <= layer.depths.bottom <= 502
  expect coldest <= layer.mean.temperature <= warmest
}

test "a gap doesn't hide that the two ways disagree" {
  trip = RoundTrip { ..mid_water(), down: gap(450, 520), warmer: 300 }
  found = findings_of(trip.record(), :as_measured)
  expect (found.from_search.all.size, found.disputed_count) == (0, 1)
}

test "a gap in a gentle slope gives no layer and no warning" {
  ocean =
    List.filled_by(1001, metre => Water { temperature: 100_000 - 3 * metre, salinity: 345_000 })
  trip = RoundTrip { ocean, down: gap(450, 520), warmer: 160 }
  found = findings_of(trip.record(), :as_measured)
  expect (found.from_search.all.size, found.disputed_count) == (0, 0)
}

// The rest draw whole kinds of dive. Their thermometers have no lag, and none is corrected.
fn listed(trip: RoundTrip) -> (List<Band>, Int) {
  found = Findings(Survey(trip.record()), :whole_dive, 0, :as_measured, Criteria {})
  (found.from_search.all.map(layer => layer.depths), found.disputed_count)
}

fn expect_whole(trip: RoundTrip, level: Band) {
  (all, disputed_count) = listed(trip)
  expect (all.size, disputed_count) == (1, 0)
  expect all[0].top <= level.top and all[0].bottom >= level.bottom
}

type Start = Int where 20 <= it <= 160
type Length = Int where 6 <= it <= 60
type Between = Int where 0 <= it <= 30
type Thickness = Int where 10 <= it <= 80
type Gradient = Int where 1 <= it <= 300

// These are in percent of a spread.
type Edge = Int where 6 <= it <= 150
type Agreeing = Int where -100 <= it <= 100
type Excess = Int where 1 <= it <= 900
type Apart = Int where -1000 <= it <= 1000

// A gap in one way, and perhaps a second further down, in either.
data Missed { is_ascent: Bool, start: Start, length: Length, next: (Bool, Between, Length)? }

fn Missed.gaps(self) -> List<(Bool, Band)> {
  first = Band { top: @start, bottom: @start + @length }
  (is_ascent, between, length) = @next else return [(@is_ascent, first)]
  top = first.bottom + between
  [(@is_ascent, first), (is_ascent, Band { top, bottom: top + length })]
}

// Only one sensor's water varies, by `changes` at each metre. Coming up, it reads `apart` higher.
fn trip_through(changes: [Int], is_salinity: Bool, apart: Int, missed: Missed) -> RoundTrip {
  (heat, salt) = if is_salinity { (0, 1) } else { (1, 0) }
  RoundTrip {
    ocean: changes.map(it => Water {
      temperature: 200_000 + heat * it,
      salinity: 250_000 + salt * it,
    }),
    down: Way { gaps: missed.gaps().filter(it => not it.0).map(it => it.1) },
    up: Way { gaps: missed.gaps().filter(it => it.0).map(it => it.1) },
    warmer: heat * apart * 2,
    saltier: salt * apart,
  }
}

fn tread(level: Band, edges: (Edge, Edge), is_salinity: Bool) -> List<Int> {
  List.filled_by(401, metre => {
    percent = edges.0 * max(level.top - metre, 0) - edges.1 * max(metre - level.bottom, 0)
    if is_salinity { percent } else { 2 * percent }
  })
}

test "level water that the two ways agree on is one whole layer, whatever either missed" (
  thickness: Thickness,
  edges: (Edge, Edge),
  is_salinity: Bool,
  apart: Agreeing,
  missed: Missed,
) {
  level = Band { top: 80, bottom: 80 + thickness }
  expect_whole(trip_through(tread(level, edges, is_salinity), is_salinity, apart, missed), level)
}

test "level water that they disagree on gets one warning, whatever else of it either missed" (
  thickness: Thickness,
  edges: (Edge, Edge),
  is_salinity: Bool,
  excess: Excess,
  is_lower: Bool,
  missed: Missed,
) {
  level = Band { top: 80, bottom: 80 + thickness }

  // It takes three metres in a row to show that water is level.
  middles = List.filled_by(thickness - 1, i => level.top + 1 + i)
  gaps = missed.gaps().map(it => it.1)
  if middles.all(middle => gaps.any(it => it.has(middle))) { return }

  apart = if is_lower { -100 - excess } else { 100 + excess }
  (all, disputed_count) =
    listed(trip_through(tread(level, edges, is_salinity), is_salinity, apart, missed))
  expect all == [] and disputed_count == 1
}

test "a slope has no layer and no warning, whatever either way missed" (
  tenths: Gradient,
  is_salinity: Bool,
  apart: Apart,
  missed: Missed,
) {
  slope = List.filled_by(401, metre => -metre * (tenths + 4) / 10)
  (all, disputed_count) = listed(trip_through(slope, is_salinity, apart, missed))
  expect all == [] and disputed_count == 0
}

// Where both ways stop, the metres below the deeper stop have bottom work's water.
test "the layer over the floor is whole, wherever either way stops" {
  (down, up) = (each(none, some(935), some(980)), each(none, some(935), some(960)))
  trip = RoundTrip {
    ..over_floor(),
    down: Way { stop: down },
    up: Way { stop: up },
    warmer: each(-200, 160),
    saltier: each(0, 100),
  }

  expect_whole(trip, Band { top: 900, bottom: 1000 })
}

// A colder ascent passes for a short lag, which leaves the ways apart in the layer and not round
// it.
test "a layer is whole with noise, and with the lag that the page estimates" {
  set_time_limit(120s)
  missed = each(gap(380, 450), gap(440, 470), gap(450, 520), gap(404, 520))
  (down, up) = each((missed, Way {}), (Way {}, missed))
  layer =
    only_layer(RoundTrip { ..mid_water(), down, up, warmer: each(-160, 160), noise: each(0, 40) })
  expect layer.depths.top <= 400 and layer.depths.bottom >= 500
}

test "a disagreement gets one warning with noise, and with the lag that the page estimates" {
  missed = each(gap(380, 450), gap(440, 470), gap(450, 520))
  (down, up) = each((missed, Way {}), (Way {}, missed))
  warmer = each(-1000, -500, -300, 230, 500, 1000)
  trip = RoundTrip { ..mid_water(), down, up, warmer, noise: each(0, 40) }
  found = findings_of(trip.record(), :as_measured)
  expect (found.from_search.all.size, found.disputed_count) == (0, 1)
}

// Where an edge moved during the dive, the ways are far apart, though they agree on the layer.
test "a layer isn't lost to a gap that begins where its edge moved" {
  set_time_limit(120s)
  missed = gap(each(396, 399, 400, 402, 403, 404, 406, 410), each(430, 520))
  (down, up) = each((missed, Way {}), (Way {}, missed))
  trip = RoundTrip { ..mid_water(), down, up, warmer: each(0, 160), risen: -6 }
  expect_whole(trip, Band { top: 406, bottom: 500 })
}

test "two layers aren't lost to a gap that begins where the step between them moved" {
  step = each(300, 10_000)
  ocean = List.filled_by(201, metre => {
    Water { temperature: if metre < 100 { 100_000 + step } else { 100_000 }, salinity: 345_000 }
  })

  missed = each(gap(102, 120), gap(80, 102), gap(102, 195))
  (down, up) = each((missed, Way {}), (Way {}, missed))
  (all, disputed_count) = listed(RoundTrip { ocean, down, up, risen: -5 })
  expect (all.size, disputed_count) == (2, 0)
  expect all[0].covers(Band { top: 0, bottom: 99 })
    and all[1].covers(Band { top: 105, bottom: 200 })
}

test "a step that moved a long way is still disputed, and the layer under it still listed" {
  ocean = List.filled_by(201, metre => {
    Water { temperature: if metre < 60 { 110_000 } else { 100_000 }, salinity: 345_000 }
  })

  (all, disputed_count) = listed(RoundTrip { ocean, up: gap(90, 120), risen: -40 })
  expect all == [Band { top: 0, bottom: 59 }, Band { top: 91, bottom: 200 }]
  expect disputed_count == 1
}
