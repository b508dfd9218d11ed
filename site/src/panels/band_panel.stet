// The selected band: its depths, its water, and every visit to it.
import ../rules/band { Band, Metre }
import ../rules/profile
import ../selection
import ../session
import ../viewport
import ../words
import ./added_layers { Outcome }
import ./visit_table { VisitTable }

pub view BandPanel() {
  <BandForm/>
  if selection.depths is some(chosen) {
    <Measurements depths={chosen}/>
    <VisitTable depths={chosen}/>
  } else {
    <p class="empty">
      "Drag up or down the profile, click a layer, or type two depths. Every visit to that band is listed here."
    </p>
  }
}

view BandForm() {
  var from: Metre? = none
  var to: Metre? = none
  var has_pressed_add = false

  task follow_selection {
    restart on selection.depths

    (@from, @to) = (selection.depths?.top, selection.depths?.bottom)
    @has_pressed_add = false
  }

  fn select_typed() {
    (some(one), some(other)) = (@from, @to) else return
    typed = Band.between(one, other)
    (@from, @to) = (typed.top, typed.bottom)
    selection.select(typed)
    viewport.bring_into_view(typed)
  }

  fn add(depths: Band) {
    session.add_layer(depths)
    @has_pressed_add = true
  }

  <form class="controls" on.submit={select_typed()}>
    <label>"From (m)" <input inputmode="numeric" required value={edit @from}/></label>
    <label>"To (m)" <input inputmode="numeric" required value={edit @to}/></label>
    <button>"Select band"</button>
    if selection.depths is some(chosen) {
      <button type="button" class="ghost end" on.click={add(chosen)}>"Add as layer"</button>
      <button type="button" class="ghost" on.click={viewport.frame_depths(chosen)}>
        "Zoom to band"
      </button>
      <button type="button" class="ghost" on.click={selection.select(none)}>"Clear"</button>
    }
  </form>
  <div class="outcome" role="status">
    if @has_pressed_add and selection.depths is some(chosen) { <Outcome depths={chosen}/> }
  </div>
}

view Measurements(depths: Band) {
  metres = profile.within(session.column, depths)
  blank_count = depths.thickness() + 1 - metres.count(water => water is not none)
  name = if session.temperature_kind == :potential {
    "potential temperature"
  } else {
    "temperature"
  }

  <dl class="figures">
    <div><dt>"Thickness"</dt><dd>{words.metres(depths.thickness())}</dd></div>
    if profile.average(metres) is some(mean) {
      <div><dt>"Mean {name}"</dt><dd>{words.degrees(mean.temperature)}</dd></div>
      <div><dt>"Mean salinity"</dt><dd>{words.quantity(mean.salinity)}</dd></div>
    }
    if profile.mean_density(profile.within(session.densities, depths)) is some(mean) {
      <div><dt>"Mean density σθ"</dt><dd>{words.quantity(mean)}</dd></div>
    }
    if session.column.get(depths.top) is some(some(top))
        and session.column.get(depths.bottom) is some(some(bottom)) {
      <div>
        <dt>"Top to bottom"</dt><dd>"{words.change(bottom.temperature - top.temperature)} °C"</dd>
      </div>
    }
    if blank_count > 0 {
      <div>
        <dt>"Not measured"</dt>
        <dd>
          if blank_count > depths.thickness() { "all of it" } else { {words.metres(blank_count)} }
        </dd>
      </div>
    }
    if not selection.all_visits.is_empty() {
      <div>
        <dt>"Time there"</dt>
        <dd>{words.duration(selection.all_visits.sum(visit => visit.duration()))}</dd>
      </div>
    }
  </dl>
}
