// The layers that were found, and the settings that decide what counts as one.
import extra/data_table { column }
import ../rules/layer_rows { LayerRow, layer_rows }
import ../rules/mixing { Criteria }
import ../rules/survey { Source }
import ../selection
import ../session
import ../viewport
import ../words
import ./added_layers { RemoveButton, SetAside }
import ./more_below { MoreBelow }

const spreads = [20, 50, 100, 200, 500, 1000, 2000]
const thicknesses = [3, 5, 10, 20, 50]

pub view LayersPanel() {
  live rows = layer_rows(session.listed, session.boundaries, session.densities)
  live columns = [
    column("name", "Name", sortable: false, width: 132),
    column("depths", "Depths", sortable: false, width: 116, numeric: true, has_data: false),
    column("thickness", "Thickness", sortable: false, width: 80),
    column("temperature", words.temperature(session.temperature_kind), sortable: false, width: 112),
    column("salinity", "Salinity", sortable: false, width: 72),
    column("density", "Density σθ", sortable: false, width: 84),
  ]
  live table = data_table.table(@rows, row => row.name, @columns, is_paged: false)

  <Settings/>
  if session.estimate.lag() is some(estimate) and estimate != session.applied_lag {
    <p class="warning">
      "The layers use a lag of {words.seconds(session.applied_lag)}, but the estimate is {words.seconds(estimate)}. "
      "A wrong lag can carry a hover’s temperature into the metres beside it."
    </p>
  }
  if session.disputed_count > 0 {
    <p class="warning">
      "Descent and ascent disagree about {session.disputed_count.with_noun("possible layer", "possible layers")}, "
      if session.listed.all.any(layer => layer.is_by_hand) {
        "not listed unless by hand. "
      } else {
        "not listed here. "
      }
      "Check the lag, or measure from just one of them."
    </p>
  }
  <SetAside/>
  if session.hidden_count > 0 {
    <p class="to-add">
      "Potential temperature would add {session.hidden_count.with_noun("layer", "layers")}. "
      "Pressure makes mixed water read as a slope."
    </p>
  }
  <data_table.Table
    table={@table}
    label="Layers and boundaries"
    class="rows layers"
    empty="No water is that well mixed. Try a wider spread, or a thinner layer."
  >
    view cell(row, field) { <Cell row={row} field={field}/> }
  </data_table.Table>
  <MoreBelow/>
  <p class="hint">
    "A layer has its mean, in which each metre counts once. A boundary has the change across it."
  </p>
}

view Settings() {
  now = session.criteria

  <div class="controls">
    <label>
      "Temperature spread"
      <select
        value={now.temperature}
        on.change={session.set_criteria(Criteria { ..now, temperature: value })}
      >
        for spread in spreads { <option value="{spread}">{words.degrees(spread)}</option> }
      </select>
    </label>
    <label>
      "Salinity spread"
      <select
        value={now.salinity}
        on.change={session.set_criteria(Criteria { ..now, salinity: value })}
      >
        for spread in spreads { <option value="{spread}">{words.quantity(spread)}</option> }
      </select>
    </label>
    <label>
      "Thinnest layer"
      <select
        value={now.thinnest}
        on.change={session.set_criteria(Criteria { ..now, thinnest: value })}
      >
        for thickness in thicknesses {
          <option value="{thickness}">{words.metres(thickness)}</option>
        }
      </select>
    </label>
    <label>
      "Measured from"
      <select value={session.source} on.change={session.set_source(value)}>
        for source in Source.all { <option value={source.name}>{source.label}</option> }
      </select>
    </label>
  </div>
}

view Cell(row: LayerRow, field: Str) {
  fn show() {
    selection.select(row.depths)
    viewport.frame_depths(row.depths)
  }

  match field {
    "name" => {
      <button
        class="link"
        class.boundary={row.is_boundary}
        aria-current={selection.depths == row.depths}
        on.click={show()}
      >
        {row.name}
      </button>
      if row.is_by_hand {
        <small class="by-hand">
          "by hand " <RemoveButton key={row.depths} name={row.name} depths={row.depths}/>
        </small>
      }
    }
    "depths" => "{words.depths(row.depths)}"
    "thickness" => "{words.metres(row.thickness)}"
    "temperature" => "{amount(row, row.temperature)} °C"
    "salinity" => "{amount(row, row.salinity)}"
    else => "{amount(row, row.density)}"
  }
}

fn amount(row: LayerRow, parts: Int) -> Text {
  if row.is_boundary { words.change(parts) } else { words.quantity(parts) }
}
