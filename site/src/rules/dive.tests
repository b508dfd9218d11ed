import ./helpers { dive_along, dive_of, dive_through, water_at }

test "a dive needs two readings, in order of time" {
  first = Reading { time: 0, depth: 0, water: water_at(0) }
  second = Reading { ..first, time: 1 }
  expect Dive.of([first]) is none
  expect Dive.of([first, first]) is none
  expect Dive.of([second, first]) is none
  expect Dive.of([first, second]) is not none
}

test "between two readings, every sensor is interpolated" {
  record = dive_through([0, 10, 30])
  expect record.reading_at(12_500)
    == Reading { time: 12_500, depth: 15_000, water: water_at(15_000) }
  expect record.reading_at(20_000)?.depth == 30_000
  expect record.reading_at(20_001) is none
  expect record.reading_at(-1) is none
  expect record.time_at_depth(1, 25_000) == 17_500
}

test "a long silence and a long stride are both gaps" {
  record = dive_along([(0, 0), (10, 5), (60, 10), (111, 15), (121, 65), (131, 116), (141, 120)])
  gaps = List.filled_by(record.step_count(), step => record.is_gap(step))
  expect gaps == [false, false, true, false, true, false]
  expect record.reading_at(80_000) is none
  expect record.reading_at(60_000)?.depth == 10_000
}

test "a hover that's logged faster doesn't turn the other steps into gaps" {
  hover = List.filled_by(100, i => (61 + i, 30))
  record = dive_along([(0, 0), (60, 30)] + hover + [(220, 60)])
  expect not record.is_gap(0) and not record.is_gap(record.step_count() - 1)
}

test "nor does one in which the submersible sinks a little" {
  hover = List.filled_by(90, i => (61 + i, 30_010 + i * 10))
  track = [(0, 0), (60, 30_000)] + hover + [(210, 60_000)]
  record = dive_of(track.map(((seconds, depth)) => Reading {
    time: seconds * 1000,
    depth,
    water: water_at(depth),
  }))

  expect not record.is_gap(0) and not record.is_gap(record.step_count() - 1)
}
