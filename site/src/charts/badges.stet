// Numbers the visits on the timeline. Those that are too close to have a badge each share one.
import ../rules/visits { Visit }
import ./axis { Axis }

const room_for_a_badge = 38.0

// It stands for the visits from `first` through `last`, counted from one.
pub data Badge { key first: Int, last: Int, pixel: F64 }

pub fn Badge.label(self) -> Text {
  if @first == @last { "{@first}" } else { "{@first}–{@last}" }
}

pub fn place(all: [Visit], times: Axis) -> List<Badge> {
  var badges = List<Badge>()
  for i, visit in all {
    if not is_in_view(visit, times) { continue }
    pixel = (times.edge(F64(visit.entered)) + times.edge(F64(visit.left))) / 2.0
    if badges.last() is some(latest) and pixel - latest.pixel < room_for_a_badge {
      badges[badges.size - 1].last = i + 1
    } else {
      badges.push(Badge { first: i + 1, last: i + 1, pixel })
    }
  }

  badges
}

pub fn is_in_view(visit: Visit, times: Axis) -> Bool {
  F64(visit.left) >= times.span.from and F64(visit.entered) <= times.span.to
}

test "close visits share a badge, and those out of view keep their numbers" {
  times = Axis { span: axis.Span { from: 100.0, to: 600.0 }, start: 0.0, length: 500.0 }
  all = [0, 200, 220, 400, 700].map(entered => Visit {
    first_step: 0,
    last_step: 0,
    entered,
    left: entered + 10,
  })

  expect place(all, times).map(badge => (badge.label(), badge.pixel))
    == [("2–3", 105.0), ("4", 305.0)]
}
