// The dive by depth: temperature and salinity side by side, with the layers behind them.
import extra/gestures
import ./charts/axis { Axis, Span }
import ./measured { measured }
import ./charts/traces { Sensor }
import ./overview { Overview }
import ./probe
import ./profile_parts { Backdrop, LayerLabels, SelectedBand, SensorPanel }
import ./profile_pointer { Tool, profile_pointer }
import ./rules/phases { Phase }
import ./rules/profile
import ./rules/seawater { TemperatureKind }
import ./session
import ./viewport
import ./words
import ./zoom_buttons { ZoomButtons }

const left_margin = 48.0
const right_margin = 14.0
const top_margin = 42.0
const bottom_margin = 6.0
const panel_gap = 14.0
const temperature_share = 0.62

pub view ProfileChart() {
  var tool = Tool.select

  <section class="panel profile" aria-label="By depth">
    <header>
      <h2>"By depth"</h2>
      <label>
        <input
          type="checkbox"
          role="switch"
          checked={session.is_correcting and session.lag_setting is not none}
          disabled={session.lag_setting is none}
          on.change={session.set_correcting(checked)}
        />
        match session.lag_setting {
          some(lag) => "Correct a lag of {words.seconds(lag)}"
          none => "No lag is being corrected"
        }
      </label>
      <ZoomButtons
        subject="depths"
        shown={viewport.depths}
        limits={viewport.all_depths}
        shortest={viewport.fewest_metres}
        on.show={viewport.show_depths(value)}
      />
      <TemperatureChoice/>
    </header>
    <div class="plots">
      <Overview top={top_margin} bottom={bottom_margin}/>
      <Plot tool={@tool}/>
    </div>
    <footer>
      for phase in Phase.all { <span class="keyed {phase.name}">{phase.label}</span> }
      <span class="keyed agreed">"Both ways agree"</span>
      if session.is_shifted {
        <span class="keyed recorded">
          if session.temperature_kind == :potential { "Lag not corrected" } else { "As recorded" }
        </span>
      }
      <ToolChoice tool={edit @tool}/>
    </footer>
  </section>
}

view TemperatureChoice() {
  <div class="segmented" role="group" aria-label="Which temperature">
    for kind in TemperatureKind.all {
      <button
        class="small"
        aria-pressed={kind == session.temperature_kind}
        on.click={session.set_temperature_kind(kind)}
      >
        {kind.label}
      </button>
    }
  </div>
}

view ToolChoice(edit tool: Tool) {
  <div class="tools">
    <div class="segmented" role="group" aria-label="What dragging does">
      for choice in Tool.all {
        <button class="small" aria-pressed={choice == @tool} on.click={@tool = choice}>
          {choice.label}
        </button>
      }
    </div>
    {@tool.hint}
  </div>
}

view Plot(tool: Tool) {
  live size = measured("#profile")
  live depths = Axis {
    span: viewport.depths,
    start: top_margin,
    length: @size.height - top_margin - bottom_margin,
  }

  // The panels fit the corrected and the recorded traces, so they hold still as the lag changes.
  live in_view = [
    session.descent,
    session.bottom_work,
    session.ascent,
    session.recorded_descent,
    session.recorded_ascent,
  ].flat_map(column => profile.within(column, traces.metres_in(@depths.span)))

  live width = @size.width - left_margin - panel_gap - right_margin
  live temperatures = Axis {
    span: traces.fit(:temperature, @in_view) else Span { from: 0.0, to: 30.0 },
    start: left_margin,
    length: @width * temperature_share,
  }

  live salinities = Axis {
    span: traces.fit(:salinity, @in_view) else Span { from: 33.0, to: 36.0 },
    start: @temperatures.end() + panel_gap,
    length: @width - @temperatures.length,
  }

  live pointer = profile_pointer(@depths, tool)

  <div class="chart">
    <svg
      id="profile"
      class={tool.name}
      role="img"
      aria-label="{Sensor.temperature.title(session.temperature_kind)} and salinity against depth"
      tabindex="0"
      on.pointerdown={@pointer.press(event)}
      on.pointermove={@pointer.move(event)}
      on.pointerleave={probe.point(none)}
      on.pointerup={@pointer.lift(event)}
      on.pointercancel={@pointer.cancel(event)}
      on.wheel.prevent={@pointer.follow(gestures.wheel(event, always_zooms: true))}
      on.keydown={@pointer.press_key(event)}
    >
      <Backdrop depths={@depths} left={left_margin} right={@salinities.end()}/>
      <SelectedBand depths={@depths} left={left_margin} right={@salinities.end()}/>
      <SensorPanel sensor={:temperature} values={@temperatures} depths={@depths}/>
      <SensorPanel sensor={:salinity} values={@salinities} depths={@depths}/>
      <LayerLabels temperatures={@temperatures} depths={@depths}/>
      <probe.DepthLine depths={@depths} left={left_margin} right={@salinities.end()}/>
      <probe.DepthReadout depths={@depths} right={@salinities.end()}/>
    </svg>
  </div>
}
