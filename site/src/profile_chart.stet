// The dive by depth: temperature beside salinity or density, with the layers behind them.
import extra/gestures
import ./charts/axis { Axis, Span }
import ./measured { measured }
import ./charts/traces { Quantity }
import ./overview { Overview }
import ./probe
import ./profile_parts { Backdrop, LayerLabels, SelectedBand, TracePanel }
import ./profile_pointer { Tool, profile_pointer }
import ./rules/phases { Phase }
import ./rules/seawater { TemperatureKind }
import ./session
import ./viewport
import ./words
import ./zoom_buttons { ZoomButtons }

const left_margin = 48.0
const right_margin = 14.0
const top_margin = 42.0
const bottom_margin = 6.0
const panel_gap = 14.0
const temperature_share = 0.62

pub view ProfileChart() {
  var tool = Tool.select
  var second = Quantity.salinity

  <section class="panel profile" aria-label="By depth">
    <header>
      <h2>"By depth"</h2>
      <label>
        <input
          type="checkbox"
          role="switch"
          checked={session.is_correcting and session.lag_setting is not none}
          disabled={session.lag_setting is none}
          on.change={session.set_correcting(checked)}
        />
        match session.lag_setting {
          some(lag) => "Correct a lag of {words.seconds(lag)}"
          none => "No lag is being corrected"
        }
      </label>
      <ZoomButtons
        subject="depths"
        shown={viewport.depths}
        limits={viewport.all_depths}
        shortest={viewport.fewest_metres}
        on.show={viewport.show_depths(value)}
      />
      <TemperatureChoice/>
      <SecondChoice second={edit @second}/>
    </header>
    <div class="plots">
      <Overview top={top_margin} bottom={bottom_margin}/>
      <Plot tool={@tool} second={@second}/>
    </div>
    <footer>
      for phase in Phase.all { <span class="keyed {phase.name}">{phase.label}</span> }
      <span class="keyed agreed">"Both ways agree"</span>
      if session.is_shifted {
        <span class="keyed recorded">
          if session.temperature_kind == :potential { "Lag not corrected" } else { "As recorded" }
        </span>
      }
      <ToolChoice tool={edit @tool}/>
    </footer>
  </section>
}

view TemperatureChoice() {
  <div class="segmented" role="group" aria-label="Which temperature">
    for kind in TemperatureKind.all {
      <button
        class="small"
        aria-pressed={kind == session.temperature_kind}
        on.click={session.set_temperature_kind(kind)}
      >
        {kind.label}
      </button>
    }
  </div>
}

view SecondChoice(edit second: Quantity) {
  <div class="segmented" role="group" aria-label="Beside the temperature">
    <button class="small" aria-pressed={@second == :salinity} on.click={@second = :salinity}>
      "Salinity"
    </button>
    <button class="small" aria-pressed={@second == :density} on.click={@second = :density}>
      "Density"
    </button>
  </div>
}

view ToolChoice(edit tool: Tool) {
  <div class="tools">
    <div class="segmented" role="group" aria-label="What dragging does">
      for choice in Tool.all {
        <button class="small" aria-pressed={choice == @tool} on.click={@tool = choice}>
          {choice.label}
        </button>
      }
    </div>
    {@tool.hint}
  </div>
}

view Plot(tool: Tool, second: Quantity) {
  live size = measured("#profile")
  live depths = Axis {
    span: viewport.depths,
    start: top_margin,
    length: @size.height - top_margin - bottom_margin,
  }

  live second_drawn = if second == :density { session.drawn_potential } else { session.drawn }
  live width = @size.width - left_margin - panel_gap - right_margin

  // The panels fit the corrected and the recorded traces, so they hold still as the lag changes.
  live temperatures = Axis {
    span: traces.fit(:temperature, session.drawn.within(@depths.span))
      else Span { from: 0.0, to: 30.0 },
    start: left_margin,
    length: @width * temperature_share,
  }

  live usual_span = if second == :density {
    Span { from: 22.0, to: 28.0 }
  } else {
    Span { from: 33.0, to: 36.0 }
  }

  live second_values = Axis {
    span: traces.fit(second, @second_drawn.within(@depths.span)) else @usual_span,
    start: @temperatures.end() + panel_gap,
    length: @width - @temperatures.length,
  }

  live pointer = profile_pointer(@depths, tool)

  <div class="chart">
    <svg
      id="profile"
      class={tool.name}
      role="img"
      aria-label="{Quantity.temperature.title(session.temperature_kind)} and {second.name} against depth"
      tabindex="0"
      on.pointerdown={@pointer.press(event)}
      on.pointermove={@pointer.move(event)}
      on.pointerleave={probe.point(none)}
      on.pointerup={@pointer.lift(event)}
      on.pointercancel={@pointer.cancel(event)}
      on.wheel.prevent={@pointer.follow(gestures.wheel(event, always_zooms: true))}
      on.keydown={@pointer.press_key(event)}
    >
      <Backdrop depths={@depths} left={left_margin} right={@second_values.end()}/>
      <SelectedBand depths={@depths} left={left_margin} right={@second_values.end()}/>
      <TracePanel
        quantity={:temperature}
        drawn={session.drawn}
        values={@temperatures}
        depths={@depths}
      />
      <TracePanel quantity={second} drawn={@second_drawn} values={@second_values} depths={@depths}/>
      <LayerLabels temperatures={@temperatures} depths={@depths}/>
      <probe.DepthLine depths={@depths} left={left_margin} right={@second_values.end()}/>
      <probe.DepthReadout depths={@depths} right={@second_values.end()}/>
    </svg>
  </div>
}
