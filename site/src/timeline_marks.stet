// What the timeline draws over the track.
import ./charts/axis { Axis }
import ./charts/badges
import ./charts/callouts
import ./charts/track
import ./selection
import ./session
import ./words

// However brief a visit or thin a band is, it's drawn with this many pixels.
const thinnest_mark = 2.0

const first_lane = 36.0
const lane_height = 16.0

pub view Visits(times: Axis, depths: Axis, bottom: F64) {
  chosen = selection.depths else return
  (upper, lower) = (depths.edge(F64(chosen.top)), depths.edge(F64(chosen.bottom)))

  if F64(chosen.bottom) >= depths.span.from and F64(chosen.top) <= depths.span.to {
    <rect
      class="band"
      x={times.start}
      y={upper}
      width={times.length}
      height={max(lower - upper, thinnest_mark)}
    />
  }
  for visit in selection.all_visits key visit.first_step {
    if not badges.is_in_view(visit, times) { continue }
    (left, right) = (times.edge(F64(visit.entered)), times.edge(F64(visit.left)))
    <rect
      class="visit"
      x={left}
      y={depths.start}
      width={max(right - left, thinnest_mark)}
      height={bottom - depths.start}
    />
    <path
      class="trace visited"
      d={track.path(session.study.record, :depth, visit.entered, visit.left, times, depths)}
    />
  }

  // The badges stand clear of a band that's at the foot of the chart.
  badge_y = depths.end() - if lower > depths.end() - 26.0 { 38.0 } else { 13.0 }

  for badge in badges.place(selection.all_visits, times) {
    width = 10.0 + 6.5 * F64(badge.label().char_count())
    <g class="visit-badge" transform="translate({badge.pixel} {badge_y})">
      <rect x={-width / 2.0} y="-8" width={width} height="16" rx="8"/>
      <text>{badge.label()}</text>
    </g>
  }
}

// Every note has a marker on the track, and those that were written in the band are spelled out.
pub view Notes(times: Axis, depths: Axis) {
  live in_band =
    session.study.record.notes.filter(note => selection.all_visits.any(visit => visit.has(note)))

  for i, note in session.study.record.notes key i {
    if not times.span.has(F64(note.time)) { continue }
    (x, y) = position(note.time, times, depths)
    <circle
      class="note"
      class.visited={@in_band.has(note)}
      cx={x}
      cy={y}
      r="3.5"
      data-tip="{words.clock(note.time)} {note.text}"
    />
  }
  for i, callout in callouts.place(@in_band, times) key i {
    (x, y) = position(callout.time, times, depths)
    lane_y = depths.start + first_lane + lane_height * F64(callout.lane)
    is_leftward = x > (callout.left + callout.right) / 2.0
    <line class="leader" x1={x} x2={x} y1={y} y2={lane_y}/>
    <text
      class="callout haloed"
      x={if is_leftward { x - 5.0 } else { x + 5.0 }}
      y={lane_y}
      text-anchor={if is_leftward { "end" } else { "start" }}
    >
      {callout.text}
    </text>
  }
}

fn position(time: Int, times: Axis, depths: Axis) -> (F64, F64) {
  (times.pixel(F64(time)), depths.pixel(track.in_metres(session.study.record.depth_at(time))))
}
