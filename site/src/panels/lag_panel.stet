// The thermometer's lag: how it was estimated, and a slider to try another.
import ../charts/axis { Axis, Span }
import ../measured { measured }
import ../charts/pen { Pen }
import ../rules/dive { longest_lag, parts_per_unit }
import ../rules/lag { Trial, Verdict }
import ../session
import ../words

pub view LagPanel() {
  live slider_lag = session.lag_setting else 0
  live as_recorded = lag.mismatch(session.study, 0)
  live as_corrected = lag.mismatch(session.study, @slider_lag)

  <p class="verdict">{explanation(session.estimate.verdict)}</p>
  <div class="controls">
    <label class="slider">
      "Lag to correct"
      <input
        type="range"
        min="0"
        max={longest_lag}
        step={lag.finest_step}
        aria-valuetext={session.lag_setting.map(it => words.seconds(it)) else "none"}
        value={@slider_lag}
        on.input={session.set_lag(value)}
      />
    </label>
    <button
      disabled={session.estimate.lag() is none or session.estimate.lag() == session.lag_setting}
      on.click={session.set_lag(none)}
    >
      "Use the estimate"
    </button>
  </div>
  if @as_recorded is some(before) and @as_corrected is some(after) {
    <dl class="figures">
      <div><dt>"Disagreement as recorded"</dt><dd>{in_degrees(before).to_fixed(4)} " °C"</dd></div>
      if session.lag_setting is some(setting) {
        <div>
          <dt>"With {words.seconds(setting)} corrected"</dt>
          <dd>{in_degrees(after).to_fixed(4)} " °C"</dd>
        </div>
      }
    </dl>
    <Curve trials={session.estimate.trials} chosen={Trial { lag: @slider_lag, mismatch: after }}/>
  }
}

fn explanation(verdict: Verdict) -> Text {
  match verdict {
    :found(0) =>
      "Descent and ascent agree best as they were recorded, so the thermometer shows no lag."
    :found(found) => "A slow thermometer reports water that the submersible has already left. Descent and ascent agree best if this one is {words.seconds(found)} late."
    :too_little_overlap =>
      "The lag can’t be estimated, as too few depths were measured both going down and coming up."
    :featureless => "The lag can’t be estimated, as no lag makes descent and ascent agree much better than any other."
    :out_of_range => "The lag can’t be estimated, as descent and ascent are still drawing closer at the longest lag tried."
    :lost_in_noise => "The lag can’t be estimated, as the water that was measured both ways changes too little to tell from noise."
  }
}

fn in_degrees(mismatch: F64) -> F64 { mismatch / F64(parts_per_unit) }

view Curve(trials: [Trial], chosen: Trial) {
  live size = measured("#lag-curve")
  live worst = max(in_degrees(trials.map(trial => trial.mismatch).max() else 0.0), 0.001)
  live lags = Axis {
    span: Span { from: 0.0, to: F64(longest_lag) / 1000.0 },
    start: 48.0,
    length: @size.width - 62.0,
  }

  // This axis runs up the screen.
  live mismatches = Axis {
    span: Span { from: 0.0, to: @worst * 1.05 },
    start: @size.height - 22.0,
    length: 44.0 - @size.height,
  }

  <div class="chart">
    <svg id="lag-curve" role="img" aria-label="Disagreement against lag">
      <text x={@lags.start} y="12">
        "Mean difference between descent and ascent (°C), for each lag"
      </text>
      for tick in @mismatches.ticks(30.0) {
        <line class="grid" x1={@lags.start} x2={@lags.end()} y1={tick.pixel} y2={tick.pixel}/>
        <text class="tick depth" x={@lags.start - 7.0} y={tick.pixel}>{tick.label}</text>
      }
      for tick in @lags.ticks(50.0) {
        <text class="tick" x={tick.pixel} y={@mismatches.start + 16.0}>"{tick.label} s"</text>
      }
      <path class="trace" d={path(trials, @lags, @mismatches)}/>
      (x, y) = position(chosen, @lags, @mismatches)
      <line class="chosen" x1={x} x2={x} y1={@mismatches.start} y2={@mismatches.end()}/>
      <circle class="chosen" cx={x} cy={y} r="5"/>
    </svg>
  </div>
}

fn position(trial: Trial, lags: Axis, mismatches: Axis) -> (F64, F64) {
  (lags.pixel(F64(trial.lag) / 1000.0), mismatches.pixel(in_degrees(trial.mismatch)))
}

fn path(trials: [Trial], lags: Axis, mismatches: Axis) -> Text {
  var line = Pen()
  for trial in trials {
    (x, y) = position(trial, lags, mismatches)
    line.draw_to(x, y)
  }

  line.finish()
}
