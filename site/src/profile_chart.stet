// The dive by depth: temperature and salinity side by side, with the layers behind them.
import ./charts/axis { Axis, Span }
import ./charts/measured { measured }
import ./charts/traces
import ./profile_parts { Backdrop, LayerLabels, SensorPanel }
import ./rules/phases { Phase }
import ./rules/profile
import ./session
import ./words

const left_margin = 48.0
const right_margin = 14.0
const top_margin = 42.0
const bottom_margin = 6.0
const panel_gap = 14.0
const temperature_share = 0.62

pub view ProfileChart() {
  <section class="panel profile" aria-label="By depth">
    <header>
      <h2>"By depth"</h2>
      <label>
        <input
          type="checkbox"
          role="switch"
          checked={session.is_correcting}
          on.change={session.set_correcting(checked)}
        />
        "Correct a lag of {words.seconds(session.lag_setting)}"
      </label>
    </header>
    <Plot/>
    <footer>
      for phase in Phase.all { <span class="keyed {phase.name}">{phase.label}</span> }
      <span class="keyed agreed">"Both ways agree"</span>
      if session.is_shifted { <span class="keyed recorded">"As recorded"</span> }
    </footer>
  </section>
}

view Plot() {
  live size = measured("#profile")
  live depths = Axis {
    span: Span { from: 370.0, to: 660.0 },
    start: top_margin,
    length: @size.height - top_margin - bottom_margin,
  }

  // The panels fit the corrected and the recorded traces, so they hold still as the lag changes.
  live in_view = [
    session.descent,
    session.bottom_work,
    session.ascent,
    session.recorded_descent,
    session.recorded_ascent,
  ].flat_map(column => profile.within(column, traces.metres_in(@depths.span)))

  live width = @size.width - left_margin - panel_gap - right_margin
  live temperatures = Axis {
    span: traces.fit(:temperature, @in_view) else Span { from: 0.0, to: 30.0 },
    start: left_margin,
    length: @width * temperature_share,
  }

  live salinities = Axis {
    span: traces.fit(:salinity, @in_view) else Span { from: 33.0, to: 36.0 },
    start: @temperatures.end() + panel_gap,
    length: @width - @temperatures.length,
  }

  <div class="chart">
    <svg id="profile" role="img" aria-label="Temperature and salinity against depth">
      <Backdrop depths={@depths} left={left_margin} right={@salinities.end()}/>
      <SensorPanel sensor={:temperature} values={@temperatures} depths={@depths}/>
      <SensorPanel sensor={:salinity} values={@salinities} depths={@depths}/>
      <LayerLabels temperatures={@temperatures} depths={@depths}/>
    </svg>
  </div>
}
