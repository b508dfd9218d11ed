// What the timeline draws over the track.
import ./charts/axis { Axis }
import ./charts/badges
import ./charts/track
import ./selection
import ./session

// However brief a visit or thin a band is, it's drawn with this many pixels.
const thinnest_mark = 2.0

pub view Visits(times: Axis, depths: Axis) {
  chosen = selection.depths else return
  (top, bottom) = (depths.edge(F64(chosen.top)), depths.edge(F64(chosen.bottom)))

  if F64(chosen.bottom) >= depths.span.from and F64(chosen.top) <= depths.span.to {
    <rect
      class="band"
      x={times.start}
      y={top}
      width={times.length}
      height={max(bottom - top, thinnest_mark)}
    />
  }
  for visit in selection.all_visits key visit.first_step {
    if not badges.is_in_view(visit, times) { continue }
    (left, right) = (times.edge(F64(visit.entered)), times.edge(F64(visit.left)))
    <rect
      class="visit"
      x={left}
      y={depths.start}
      width={max(right - left, thinnest_mark)}
      height={depths.length}
    />
    <path
      class="trace visited"
      d={track.path(session.study.record, visit.entered, visit.left, times, depths)}
    />
  }
  for badge in badges.place(selection.all_visits, times) {
    width = 10.0 + 6.5 * F64(badge.label().char_count())
    <g class="visit-badge" transform="translate({badge.pixel} {depths.end() - 13.0})">
      <rect x={-width / 2.0} y="-8" width={width} height="16" rx="8"/>
      <text>{badge.label()}</text>
    </g>
  }
}
