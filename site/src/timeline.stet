// The dive by time: depth against the clock, with what each sensor read below it.
import extra/gestures { Motion }
import ./charts/axis { Axis }
import ./measured { measured }
import ./charts/traces { Quantity }
import ./charts/track
import ./probe
import ./rules/phases { Phase }
import ./selection
import ./session
import ./timeline_marks { Notes, Visits }
import ./viewport
import ./words
import ./zoom_buttons { ZoomButtons }

const left_margin = 54.0
const right_margin = 14.0
const top_margin = 24.0
const bottom_margin = 24.0
const lane_height = 24.0
const lane_gap = 4.0

pub view Timeline() {
  live size = measured("#timeline")
  live floor = @size.height - bottom_margin
  live times = Axis {
    span: viewport.times,
    start: left_margin,
    length: @size.width - left_margin - right_margin,
  }

  live depths = Axis {
    span: track.fit(session.study.record, :depth, @times.span),
    start: top_margin,
    length: @floor - top_margin - 2.0 * (lane_gap + lane_height),
  }

  var pointers = gestures.Pointers.new()

  fn follow(motion: Motion) {
    viewport.show_times(@times.following(motion.x, motion.dx, motion.scale, viewport.shortest_time))
  }

  <section class="panel timeline" aria-label="By time">
    <header>
      <h2>"By time"</h2>
      <p class="caption" role="status">
        if selection.depths is some(chosen) {
          "{selection.all_visits.size.with_noun("visit", "visits")} to {words.depths(chosen)}"
        }
      </p>
      <ZoomButtons
        subject="times"
        shown={viewport.times}
        limits={viewport.all_times}
        shortest={viewport.shortest_time}
        on.show={viewport.show_times(value)}
      />
    </header>
    <div class="chart">
      <svg
        id="timeline"
        role="img"
        aria-label="Depth, temperature and salinity against time"
        tabindex="0"
        on.pointerdown={if event.button == 0 { @pointers.press(event) }}
        on.pointermove={
          if @pointers.move(event) is some(motion) { follow(motion) }
          probe.point(:moment(@times.value(event.x).to_int_clamped()))
        }
        on.pointerleave={probe.point(none)}
        on.pointerup={@pointers.lift(event)}
        on.pointercancel={@pointers.cancel(event)}
        on.wheel.prevent={follow(gestures.wheel(event, always_zooms: true))}
        on.keydown={
          motion = gestures.key(event, @size.width, @size.height) else return
          event.prevent_default()
          follow(motion)
        }
      >
        <Grid times={@times} depths={@depths} bottom={@floor}/>
        for i, sensor in [Quantity.temperature, :salinity] key i {
          <Lane
            sensor={sensor}
            times={@times}
            bottom={@depths.end() + F64(i + 1) * (lane_gap + lane_height)}
          />
        }
        for phase in Phase.all {
          <PhaseTrack phase={phase} times={@times} depths={@depths}/>
        }
        <Visits times={@times} depths={@depths} bottom={@floor}/>
        <Notes times={@times} depths={@depths}/>
        <probe.DepthLine depths={@depths} left={@times.start} right={@times.end()}/>
        <probe.TimeReadout times={@times} depths={@depths} bottom={@floor}/>
      </svg>
    </div>
  </section>
}

view Grid(times: Axis, depths: Axis, bottom: F64) {
  <defs>
    <linearGradient id="sea" x2="0" y2="1">
      <stop offset="0" class="shallows"/>
      <stop offset="1" class="deeps"/>
    </linearGradient>
  </defs>
  <rect class="sea" x={times.start} y={depths.start} width={times.length} height={depths.length}/>
  for tick in depths.ticks(28.0) {
    <line class="grid" x1={times.start} x2={times.end()} y1={tick.pixel} y2={tick.pixel}/>
    <text class="tick depth" x={times.start - 7.0} y={tick.pixel}>{tick.label}</text>
  }
  for tick in times.clock_ticks(72.0) {
    <line class="grid" x1={tick.pixel} x2={tick.pixel} y1={depths.start} y2={depths.end()}/>
    <text class="tick time" x={tick.pixel} y={bottom + 16.0}>{tick.label}</text>
  }
  <text class="tick depth" x={times.start - 7.0} y="10">"metres"</text>
}

view PhaseTrack(phase: Phase, times: Axis, depths: Axis) {
  (from, to) = session.study.times_of(phase)
  (left, right) = (times.edge(F64(from)), times.edge(F64(to)))

  <g class={phase.name}>
    <rect class="phase-bar" x={left} y={depths.start - 3.0} width={right - left} height="3"/>
    if right - left > 84.0 {
      <text class="phase-name" x={(left + right) / 2.0} y={depths.start - 9.0}>{phase.label}</text>
    }
    <path class="trace" d={track.path(session.study.record, :depth, from, to, times, depths)}/>
  </g>
}

// A sensor as it was recorded, with higher values further up.
view Lane(sensor: Quantity, times: Axis, bottom: F64) {
  record = session.study.record
  values = Axis {
    span: track.fit(record, :water(sensor), times.span),
    start: bottom,
    length: -lane_height,
  }

  <rect class="lane" x={times.start} y={values.end()} width={times.length} height={lane_height}/>
  <text class="lane-name" x={times.start - 7.0} y={bottom - lane_height / 2.0}>{sensor.short}</text>
  <path
    class="trace sensor"
    d={track.path(record, :water(sensor), record.start(), record.end(), times, values)}
  />
}
