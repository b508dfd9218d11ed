import icons { Icon }
import ./charts/axis { Span }

// `subject` is "depths" or "times", and tells one chart's buttons from the other's.
pub view ZoomButtons(subject: Str, shown: Span, limits: Span, shortest: F64, on.show: Span) {
  live is_whole = shown.size() >= limits.size()

  fn zoom(scale: F64) {
    size = max(shown.size() / scale, shortest)
    on.show(Span { from: 0.0, to: size }.centred_on(shown.middle()))
  }

  <div class="zoom" role="group" aria-label="Zoom {subject}">
    <button
      class="ghost icon small"
      aria-label="Zoom in on {subject}"
      disabled={shown.size() < shortest * 1.001}
      on.click={zoom(2.0)}
    >
      <Icon name={icons.zoom_in}/>
    </button>
    <button
      class="ghost icon small"
      aria-label="Zoom out of {subject}"
      disabled={@is_whole}
      on.click={zoom(0.5)}
    >
      <Icon name={icons.zoom_out}/>
    </button>
    <button class="ghost small" disabled={@is_whole} on.click={on.show(limits)}>
      "All {subject}"
    </button>
  </div>
}
