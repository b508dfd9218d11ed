// The whole water column as a strip of colour, with a frame round the part that the profile shows.
import ./charts/axis { Axis, Span }
import ./measured { measured }
import ./charts/traces { Quantity }
import ./rules/profile
import ./session
import ./viewport

const slice_count = 120
const thinnest_frame = 4.0

pub view Overview(top: F64, bottom: F64) {
  var is_held = false
  live size = measured("#overview")
  live depths = Axis { span: viewport.all_depths, start: top, length: @size.height - top - bottom }

  fn move_frame(event: PointerEvent) {
    viewport.show_depths(viewport.depths.centred_on(@depths.value(event.y)))
  }

  <div class="chart overview">
    <svg
      id="overview"
      role="img"
      aria-label="The whole water column"
      on.pointerdown={
        if event.button != 0 { return }
        @is_held = true
        move_frame(event)
      }
      on.pointermove={if @is_held { move_frame(event) }}
      on.pointerup={@is_held = false}
      on.pointercancel={@is_held = false}
    >
      <Colours depths={@depths}/>
      <Blanks depths={@depths}/>
      (from, to) = (@depths.pixel(viewport.depths.from), @depths.pixel(viewport.depths.to))
      <rect class="frame" x="9" y={from} width="24" height={max(to - from, thinnest_frame)} rx="3"/>
    </svg>
  </div>
}

view Colours(depths: Axis) {
  live range = traces.fit(:temperature, session.column)
  live height = depths.length / F64(slice_count)

  temperatures = @range else return

  for slice in 0..slice_count {
    y = depths.start + F64(slice) * @height
    metres = traces.metres_in(Span { from: depths.value(y), to: depths.value(y + @height) })
    water = profile.average(profile.within(session.column, metres)) else continue

    // Most of a deep column is nearly as cold as its bottom, so the cold end gets more colours.
    warmth = ((Quantity.temperature.value(water) - temperatures.from) / temperatures.size()).sqrt()
    <rect
      x="13"
      y={y}
      width="16"
      height={@height + 0.5}
      fill="oklch({0.2 + 0.7 * warmth} 0.14 {215.0 + 230.0 * warmth})"
    />
  }
}

// A slice of colour may reach into water that wasn't measured, so that's painted out again.
view Blanks(depths: Axis) {
  for i, blank in traces.blanks(session.column, depths.span) key i {
    (top, bottom) = (depths.edge(blank.from), depths.edge(blank.to))
    <rect class="blank" x="12" y={top} width="18" height={bottom - top}/>
  }
}
