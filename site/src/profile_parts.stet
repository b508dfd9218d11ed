// What's drawn in the profile.
import ./charts/axis { Axis }
import ./charts/layer_labels { label_height, left_inset, right_inset }
import ./charts/traces { Quantity, Traces }
import ./rules/band { Band }
import ./rules/layers { Layer }
import ./selection
import ./session
import ./words

const width_for_boundary_labels = 240.0

// This is under half of the gap between the panels, so that their numbers can't meet.
const tick_overhang = 6.0

// The depth scale, the layers and the blanks, which run behind both panels.
pub view Backdrop(depths: Axis, left: F64, right: F64) {
  live blanks = traces.blanks(session.column, depths.span)

  <rect class="sea" x={left} y={depths.start} width={right - left} height={depths.length}/>
  <text class="tick depth" x={left - 7.0} y={depths.start - 28.0}>"metres"</text>
  for tick in depths.ticks(44.0) {
    <line class="grid" x1={left} x2={right} y1={tick.pixel} y2={tick.pixel}/>
    <text class="tick depth" x={left - 7.0} y={tick.pixel}>{tick.label}</text>
  }
  for i, layer in session.listed.all key i {
    (top, bottom) = edges(layer.depths, depths)
    if bottom > top {
      <rect class="layer" x={left} y={top} width={right - left} height={bottom - top}/>
    }
  }
  for i, blank in @blanks key i {
    (top, bottom) = (depths.edge(blank.from), depths.edge(blank.to))
    if bottom > top {
      <rect class="blank" x={left} y={top} width={right - left} height={bottom - top}/>
    }
    if bottom - top > label_height {
      <text class="blank-label" x={left + 10.0} y={(top + bottom) / 2.0}>"Not measured"</text>
    }
  }
}

pub view SelectedBand(depths: Axis, left: F64, right: F64) {
  chosen = selection.depths else return
  (top, bottom) = edges(chosen, depths)

  <rect class="band" x={left} y={top} width={right - left} height={bottom - top}/>
  for i, metre in [chosen.top, chosen.bottom] key i {
    if not depths.span.has(F64(metre)) { continue }
    y = depths.pixel(F64(metre))
    <line class="band-edge" x1={left} x2={right} y1={y} y2={y}/>
    <rect class="band-grip" x={right - 34.0} y={y - 3.0} width="26" height="6" rx="3"/>
  }
}

pub view TracePanel(quantity: Quantity, drawn: Traces, values: Axis, depths: Axis) {
  <g class={quantity.name}>
    <text class="title" x={values.start + values.length / 2.0} y={depths.start - 24.0}>
      {quantity.title(session.temperature_kind)}
    </text>
    for tick in values.ticks(46.0, overhang: tick_overhang) {
      <line class="grid" x1={tick.pixel} x2={tick.pixel} y1={depths.start} y2={depths.end()}/>
      <text class="tick" x={tick.pixel} y={depths.start - 7.0}>{tick.label}</text>
    }
    <line class="edge" x1={values.start} x2={values.start} y1={depths.start} y2={depths.end()}/>

    // An inner <svg> cuts off the lines that run out of view.
    <svg
      x={values.start}
      y={depths.start}
      width={values.length}
      height={depths.length}
      viewBox="{values.start} {depths.start} {values.length} {depths.length}"
    >
      if session.is_shifted and quantity != :salinity {
        <path
          class="trace descent recorded"
          d={traces.path(drawn.uncorrected_descent, quantity, values, depths)}
        />
        <path
          class="trace ascent recorded"
          d={traces.path(drawn.uncorrected_ascent, quantity, values, depths)}
        />
      }
      <path class="trace bottom" d={traces.path(drawn.bottom_work, quantity, values, depths)}/>
      <path class="trace descent" d={traces.path(drawn.descent, quantity, values, depths)}/>
      <path class="trace ascent" d={traces.path(drawn.ascent, quantity, values, depths)}/>
    </svg>
  </g>
}

pub view LayerLabels(temperatures: Axis, depths: Axis) {
  for i, layer in session.listed.all key i {
    (top, bottom) = edges(layer.depths, depths)
    if bottom - top < label_height { continue }
    y = (top + bottom) / 2.0
    wordings: List<Text> = [
      "Layer {i + 1} · {words.metres(layer.depths.thickness())}",
      "Layer {i + 1}",
      "{i + 1}",
    ]
    label = layer_labels.place(wordings, session.drawn, temperatures, depths, y) else continue
    <SideLabel class="layer-label" is_on_left={label.is_on_left} temperatures={temperatures} y={y}>
      {label.text}
    </SideLabel>
  }
  for boundary in session.boundaries key boundary.above {
    (upper, lower) = (session.listed.all[boundary.above], session.listed.all[boundary.above + 1])
    if temperatures.length < width_for_boundary_labels { continue }
    (top, bottom) = edges(boundary.depths, depths)
    is_clear = bottom - top >= label_height or (has_room(upper, depths) and has_room(lower, depths))
    if not is_clear { continue }

    // It goes on the side of the panel that's further from the step.
    beside = (Quantity.temperature.value(upper.mean) + Quantity.temperature.value(lower.mean)) / 2.0
    <SideLabel
      class="boundary-label haloed"
      is_on_left={beside > temperatures.span.middle()}
      temperatures={temperatures}
      y={(top + bottom) / 2.0}
    >
      "{words.change(boundary.temperature_change)} °C in {words.metres(boundary.depths.thickness())}"
    </SideLabel>
  }
}

view SideLabel(is_on_left: Bool, temperatures: Axis, y: F64, children: view(), ...text) {
  <text
    x={if is_on_left { temperatures.start + left_inset } else { temperatures.end() - right_inset }}
    y={y}
    text-anchor={if is_on_left { "start" } else { "end" }}
    ...
  >
    children()
  </text>
}

// Whether a layer has room for its own label and for half of a boundary's on each side.
fn has_room(layer: Layer, depths: Axis) -> Bool {
  (top, bottom) = edges(layer.depths, depths)
  bottom - top >= 2.0 * label_height
}

fn edges(range: Band, depths: Axis) -> (F64, F64) {
  (depths.edge(F64(range.top)), depths.edge(F64(range.bottom)))
}
