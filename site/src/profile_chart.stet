// The dive by depth: temperature and salinity side by side, with the layers behind them.
import extra/gestures { Motion }
import ./charts/axis { Axis, Span }
import ./charts/measured { measured }
import ./charts/traces
import ./overview { Overview }
import ./profile_parts { Backdrop, LayerLabels, SensorPanel }
import ./rules/phases { Phase }
import ./rules/profile
import ./session
import ./viewport
import ./words
import ./zoom_buttons { ZoomButtons }

const left_margin = 48.0
const right_margin = 14.0
const top_margin = 42.0
const bottom_margin = 6.0
const panel_gap = 14.0
const temperature_share = 0.62

pub view ProfileChart() {
  <section class="panel profile" aria-label="By depth">
    <header>
      <h2>"By depth"</h2>
      <label>
        <input
          type="checkbox"
          role="switch"
          checked={session.is_correcting}
          on.change={session.set_correcting(checked)}
        />
        "Correct a lag of {words.seconds(session.lag_setting)}"
      </label>
      <ZoomButtons
        subject="depths"
        shown={viewport.depths}
        limits={viewport.all_depths}
        shortest={viewport.fewest_metres}
        on.show={viewport.show_depths(value)}
      />
    </header>
    <div class="plots">
      <Overview top={top_margin} bottom={bottom_margin}/>
      <Plot/>
    </div>
    <footer>
      for phase in Phase.all { <span class="keyed {phase.name}">{phase.label}</span> }
      <span class="keyed agreed">"Both ways agree"</span>
      if session.is_shifted { <span class="keyed recorded">"As recorded"</span> }
    </footer>
  </section>
}

view Plot() {
  live size = measured("#profile")
  live depths = Axis {
    span: viewport.depths,
    start: top_margin,
    length: @size.height - top_margin - bottom_margin,
  }

  // The panels fit the corrected and the recorded traces, so they hold still as the lag changes.
  live in_view = [
    session.descent,
    session.bottom_work,
    session.ascent,
    session.recorded_descent,
    session.recorded_ascent,
  ].flat_map(column => profile.within(column, traces.metres_in(@depths.span)))

  live width = @size.width - left_margin - panel_gap - right_margin
  live temperatures = Axis {
    span: traces.fit(:temperature, @in_view) else Span { from: 0.0, to: 30.0 },
    start: left_margin,
    length: @width * temperature_share,
  }

  live salinities = Axis {
    span: traces.fit(:salinity, @in_view) else Span { from: 33.0, to: 36.0 },
    start: @temperatures.end() + panel_gap,
    length: @width - @temperatures.length,
  }

  var pointers = gestures.Pointers.new()

  fn follow(motion: Motion) {
    viewport.show_depths(
      @depths.following(motion.y, motion.dy, motion.scale, viewport.fewest_metres)
    )
  }

  <div class="chart">
    <svg
      id="profile"
      role="img"
      aria-label="Temperature and salinity against depth"
      tabindex="0"
      on.pointerdown={if event.button == 0 { @pointers.press(event) }}
      on.pointermove={if @pointers.move(event) is some(motion) { follow(motion) }}
      on.pointerup={@pointers.lift(event)}
      on.pointercancel={@pointers.cancel(event)}
      on.wheel.prevent={follow(gestures.wheel(event, always_zooms: true))}
      on.keydown={
        motion = gestures.key(event, @size.width, @size.height) else return
        event.prevent_default()
        follow(motion)
      }
    >
      <Backdrop depths={@depths} left={left_margin} right={@salinities.end()}/>
      <SensorPanel sensor={:temperature} values={@temperatures} depths={@depths}/>
      <SensorPanel sensor={:salinity} values={@salinities} depths={@depths}/>
      <LayerLabels temperatures={@temperatures} depths={@depths}/>
    </svg>
  </div>
}
