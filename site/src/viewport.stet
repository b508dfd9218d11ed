// The depths and the times that the charts are zoomed to.
import ./charts/axis { Span }
import ./charts/track
import ./rules/band { Band }
import ./rules/dive { deepest_metre }
import ./samples/sites
import ./session

pub const fewest_metres = 10.0
pub const shortest_time = 20_000.0

const shortest_framed_time = 600_000.0

// None stands for all of the dive.
var chosen_depths: Span? = span_of(sites.first.first_look().0)
var chosen_times: Span? = none

// There's a little room below the dive, so that its deepest point isn't on the chart's edge.
pub live all_depths = Span {
  from: 0.0,
  to: min(
    track.in_metres(session.study.record.greatest_depth()) * 1.03 + fewest_metres,
    F64(deepest_metre),
  ),
}

pub live all_times = Span {
  from: F64(session.study.record.start()),
  to: F64(session.study.record.end()),
}

pub live depths = (@chosen_depths else @all_depths).inside(@all_depths)
pub live times = (@chosen_times else @all_times).inside(@all_times)

pub fn span_of(range: Band) -> Span { Span { from: F64(range.top), to: F64(range.bottom) } }

pub fn show_depths(span: Span) { @chosen_depths = span }
pub fn show_times(span: Span) { @chosen_times = span }

// Zooms the profile to a band, with some of the water on each side.
pub fn frame_depths(range: Band) {
  @chosen_depths = Span.around(F64(range.top), F64(range.bottom), 0.6, 3.0 * fewest_metres)
}

// The same, unless the profile already shows all of the band.
pub fn bring_into_view(range: Band) {
  if not @depths.has(F64(range.top)) or not @depths.has(F64(range.bottom)) { frame_depths(range) }
}

// Zooms the timeline to an event, with some minutes before and after it.
pub fn frame_times(from: Int, to: Int) {
  @chosen_times = Span.around(F64(from), F64(to), 0.5, shortest_framed_time)
}

pub fn show_everything() {
  @chosen_depths = none
  @chosen_times = none
}
