import ./findings { Findings }
import ./mixing { Criteria }
import ./round_trip { RoundTrip, gap, weak_slope }
import ./survey { Source, Survey }

fn findings_with(trip: RoundTrip, added: [(Int, Int)], source: Source = :whole_dive) -> Findings {
  bands = added.map(((top, bottom)) => Band { top, bottom })
  Findings(Survey(trip.record()), source, 0, :as_measured, Criteria {}, added: bands)
}

fn listing(found: Findings) -> Text {
  found.with_added.all
    .map(it => "{it.depths.top}-{it.depths.bottom}{if it.is_by_hand { "*" } else { "" }}")
    .join(" ")
}

test "added bands are listed in order of depth, however thin or sloping they are" {
  found = findings_with(weak_slope(), [(399, 400), (55, 105), (200, 204)])
  expect listing(found) == "0-50 55-105* 110-160 200-204* 399-400*"
  expect found.with_added.all[1].mean == Water { temperature: 189_500, salinity: 345_500 }
  expect found.boundaries.map(it => (it.above, it.depths.top, it.temperature_change))
    == [(0, 50, -10_500), (1, 105, -19_500)]
}

test "a band is kept out by being one depth, by a blank metre, or by sharing one with a layer" {
  found = findings_with(RoundTrip { ..weak_slope(), down: gap(250, 270) }, [(200, 204)], :descent)
  cases: List<(Int, Int, Obstacle?)> = [
    (300, 300, :single_depth), (300, 301, none), (240, 250, none), (240, 251, :blank),
    (240, 280, :blank), (390, 400, none), (390, 401, :blank), (7000, 8000, :blank), (51, 109, none),
    (50, 109, :overlap(0)), (51, 110, :overlap(1)), (120, 130, :overlap(1)),
    (190, 210, :overlap(2)),
  ]

  for (top, bottom, expected) in cases {
    expect obstacle(found.with_added, found.column, Band { top, bottom }) == expected
  }
}

test "a band is listed though descent and ascent disagree about it" {
  found = findings_with(RoundTrip { ..weak_slope(), warmer: 5000 }, [(110, 160)])
  expect listing(found) == "110-160*" and found.disputed_count == 2
  expect found.with_added.all[0].mean.temperature == 172_500
}

test "of two bands that overlap, the earlier is listed unless it has a blank metre" {
  (trip, added) = (RoundTrip { ..weak_slope(), down: gap(250, 270) }, [(230, 280), (220, 240)])
  expect listing(findings_with(trip, added)) == "0-50 110-160 230-280*"
  expect listing(findings_with(trip, added, :descent)) == "0-50 110-160 220-240*"
}

type Top = Int where 0 <= it <= 410
type Thickness = Int where 0 <= it <= 60

// The model hands out the metres one by one.
test "any bands take the measured metres that are free, and leave the search's answer alone" (
  drawn: [(Top, Thickness)],
  source: Source,
) {
  trip = RoundTrip { ..weak_slope(), down: gap(250, 270) }
  added = drawn.map(((top, thickness)) => (Int(top), top + thickness))
  (before, after) = (findings_with(trip, [], source), findings_with(trip, added, source))
  var is_free = List.filled_by(500, metre => {
    50 < metre <= 400
      and not (110 <= metre <= 160)
      and not (source == :descent and 250 < metre < 270)
  })

  var expected: List<(Int, Text)> = [(0, "0-50"), (110, "110-160")]
  for (top, bottom) in added {
    if top == bottom or is_free[top..=bottom].has(false) { continue }
    for metre in top..=bottom { is_free[metre] = false }
    expected.push((top, "{top}-{bottom}*"))
  }

  expect listing(after) == expected.sorted().map(it => it.1).join(" ")
  expect after.with_added.all.filter(layer => not layer.is_by_hand) == before.with_added.all

  bands = added.map(((top, bottom)) => Band { top, bottom })
  expect set_aside(after.with_added, bands, after.column).map(it => it.0)
    == bands.filter(it => not expected.has((it.top, "{it.top}-{it.bottom}*")))
}
