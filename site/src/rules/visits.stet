// The times at which the submersible was in a band of depths.
import ./band { Band }
import ./dive { Dive, Note, Time }

// An unbroken stay in the band, which begins during `first_step` and ends during `last_step`.
pub data Visit { first_step: Size, last_step: Size, entered: Time, left: Time }

// Lists every visit once, in order. A pass that falls between two readings is a visit too.
pub fn find(record: Dive, depths: Band) -> List<Visit> {
  // Whenever the submersible is in the band, a visit covers it.
  claim every step in 0..record.step_count() {
    if touches(record, depths, step) {
      any visit in result { visit.first_step <= step <= visit.last_step }
    }
  }

  // In particular, no reading that was taken in the band is missed.
  claim every at, reading in record.readings {
    if depths.top * 1000 <= reading.depth <= depths.bottom * 1000 {
      any visit in result { visit.first_step <= at <= visit.last_step + 1 }
    }
  }

  // Nor is a pass right through it. And no visit is made up from a step that stays on one side.
  claim every step in 0..record.step_count() {
    (from, to) = (record.readings[step].depth, record.readings[step + 1].depth)
    is_clear = max(from, to) < depths.top * 1000 or min(from, to) > depths.bottom * 1000
    is_clear != (any visit in result { visit.first_step <= step <= visit.last_step })
  }

  // Each visit is one whole stay, with the times at which it crossed the band's edges.
  claim every visit in result { is_whole_stay(record, depths, visit) }

  // No stay is listed twice, and none ends before it begins.
  claim every visit in result { visit.entered <= visit.left }
  claim every later in 0..result.size {
    every earlier in 0..later { result[earlier].last_step < result[later].first_step }
  }

  var visits = List<Visit>(), step: Size = 0
  while step < record.step_count() {
    // A stay is skipped over whole, so the loop never finds itself in the middle of one.
    invariant step == 0 or step >= record.step_count() or not is_inside(record, depths, step)

    if touches(record, depths, step) {
      visit = stay_from(record, depths, step)
      visits.push(visit)
      step = visit.last_step
    }

    step += 1
  }

  visits
}

spec fn is_whole_stay(record: Dive, depths: Band, visit: Visit) -> Bool {
  (first, last) = (visit.first_step, visit.last_step)
  first <= last < record.step_count()
    and touches(record, depths, first)
    and (first == 0 or not is_inside(record, depths, first))
    and (every reading in first + 1..=last { is_inside(record, depths, reading) })
    and (last + 1 == record.step_count() or not is_inside(record, depths, last + 1))
    and visit.entered == crossing(record, depths, first, first)
    and visit.left == crossing(record, depths, last, last + 1)
}

fn stay_from(record: Dive, depths: Band, first_step: Size) -> Visit {
  require first_step < record.step_count() and touches(record, depths, first_step)
  require first_step == 0 or not is_inside(record, depths, first_step)
  claim result.first_step == first_step and is_whole_stay(record, depths, result)
  claim result.entered <= result.left

  var last_step = first_step
  while last_step + 1 < record.step_count() and is_inside(record, depths, last_step + 1) {
    invariant every reading in first_step + 1..=last_step { is_inside(record, depths, reading) }

    last_step += 1
  }

  entered = crossing(record, depths, first_step, first_step)
  left = crossing(record, depths, last_step, last_step + 1)
  Visit { first_step, last_step, entered, left }
}

fn is_inside(record: Dive, depths: Band, reading: Int) -> Bool {
  depths.top_mm() <= record.readings[reading].depth <= depths.bottom_mm()
}

// Whether any part of a step is in the band.
fn touches(record: Dive, depths: Band, step: Int) -> Bool {
  (from, to) = (record.readings[step].depth, record.readings[step + 1].depth)
  min(from, to) <= depths.bottom_mm() and max(from, to) >= depths.top_mm()
}

// When a step crosses the edge of the band that faces `end`, which is one of its two readings. If
// that reading is in the band, as at the start or the end of the record, it's the reading's time.
fn crossing(record: Dive, depths: Band, step: Int, end: Int) -> Time {
  spec depth = record.readings[end].depth
  claim if depth < depths.top * 1000 {
    result == record.time_at_depth(step, depths.top * 1000)
  } else if depth > depths.bottom * 1000 {
    result == record.time_at_depth(step, depths.bottom * 1000)
  } else {
    result == record.readings[end].time
  }

  reading = record.readings[end]
  if is_inside(record, depths, end) { return reading.time }
  record.time_at_depth(step, Int(reading.depth).clamp(depths.top_mm(), depths.bottom_mm()))
}

// Both times are rounded to the second first, so that this agrees with the times that are listed.
pub fn Visit.duration(self) -> Int { ((@left + 500) / 1000 - (@entered + 500) / 1000) * 1000 }

// Whether part of the visit is missing from the record, which makes its times less sure.
pub fn Visit.has_gap(self, record: Dive) -> Bool {
  for step in @first_step..=@last_step {
    if record.is_gap(step) { return true }
  }

  false
}

pub fn Visit.has(self, note: Note) -> Bool { @entered <= note.time <= @left }

// How a visit ended, which is on the far side of the band unless the submersible turned round.
pub table Course | label: Str {
  down           | "passing down"
  up             | "passing up"
  back_up        | "down and back up"
  back_down      | "up and back down"
  first          | "as the record starts"
  last           | "as the record ends"
  throughout     | "the whole record"
}

type Side = above | inside | below

pub fn Visit.course(self, record: Dive, depths: Band) -> Course {
  course_between(side(record, depths, @first_step), side(record, depths, @last_step + 1))
}

fn side(record: Dive, depths: Band, reading: Int) -> Side {
  if is_inside(record, depths, reading) { return :inside }
  if record.readings[reading].depth < depths.top_mm() { :above } else { :below }
}

table course_between(from: Side, to: Side) -> Course {
  :above  | :below  => :down
  :below  | :above  => :up
  :above  | :above  => :back_up
  :below  | :below  => :back_down
  :inside | :inside => :throughout
  :inside | _       => :first
  _       | :inside => :last
}
