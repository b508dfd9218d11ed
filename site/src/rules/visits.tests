import ./helpers { dive_along, dive_through }

fn seconds_in(metres: [Int], top: Int, bottom: Int) -> List<(Int, Int)> {
  find(dive_through(metres), Band { top, bottom }).map(it => (it.entered / 1000, it.left / 1000))
}

test "the way down, a small climb and the way up are three visits" {
  expect seconds_in([0, 20, 40, 20, 40, 0], 10, 30) == [(5, 15), (25, 35), (42, 47)]
}

test "a hover is one visit, however many readings it has" {
  expect seconds_in([0, 20, 21, 19, 20, 40], 10, 30) == [(5, 45)]
}

test "a thin band is visited even if no reading falls in it" {
  expect seconds_in([0, 10, 0], 2, 3) == [(2, 3), (17, 18)]
}

test "touching the edge is a visit, and stopping short isn't" {
  expect seconds_in([0, 10, 0], 10, 30) == [(10, 10)]
  expect seconds_in([0, 10, 0], 11, 30) == []
}

test "a record may begin and end in the band" {
  expect seconds_in([0, 10, 0], 0, 5) == [(0, 5), (15, 20)]
  expect seconds_in([0, 10, 0], 0, 50) == [(0, 20)]
}

test "a visit during a gap is listed, and marked" {
  record = dive_along([(0, 0), (10, 10), (20, 20), (220, 40), (230, 30), (240, 20)])
  visits = find(record, Band { top: 25, bottom: 28 })
  expect visits.map(visit => visit.has_gap(record)) == [true, false]
}

test "a visit's course says where it came from and where it went" {
  (record, depths) = (dive_through([20, 0, 20, 0, 40, 20, 40, 0, 20]), Band { top: 10, bottom: 30 })
  expect find(record, depths).map(visit => visit.course(record, depths))
    == [:first, :back_up, :down, :back_down, :up, :last]
}

type Shallow = Int where 0 <= it <= 12

// The depth is worked out afresh for each tenth of a second, without the code under test.
test "the visits cover just the moments spent in the band" (
  metres: [Shallow],
  a: Shallow,
  b: Shallow,
) {
  if metres.size < 2 { return }
  depths = Band.between(a, b)
  visits = find(dive_through(metres.map(it => Int(it))), depths)
  for tenth in 0..(metres.size - 1) * 100 {
    (from, to) = (metres[tenth / 100], metres[tenth / 100 + 1])
    centimetres = from * 100 + (to - from) * (tenth % 100)
    listed = visits.count(visit => visit.entered <= tenth * 100 <= visit.left)
    expect listed == if depths.top * 100 <= centimetres <= depths.bottom * 100 { 1 } else { 0 }
  }
}
