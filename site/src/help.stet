import icons { Icon }
import widgets/dialog
import ./rules/layers

pub view Help() {
  var is_open = false

  <button
    class="ghost icon"
    aria-label="How it works"
    data-tip="How it works"
    on.click={@is_open = true}
  >
    <Icon name={icons.info}/>
  </button>
  if @is_open {
    <dialog.Dialog aria-label="How it works" class="help" on.close={@is_open = false}>
      <h2>"How it works"</h2>
      <p>
        "A submersible measures temperature and salinity all the way down and back. "
        "This page shows that record by depth and by time. The simulated dives and their notes are invented."
      </p>
      <h3>"Getting about"</h3>
      <p>
        "Drag in the profile to select a band of depths, or click a layer. Scroll or pinch to zoom either chart. "
        "To move the profile, drag the coloured strip, hold Shift or choose Move. The arrows, +, − and 0 work too."
      </p>
      <h3>"Every metre counts once"</h3>
      <p>
        "Descent and ascent each keep only their first pass through a metre, so hovering adds no weight to an average. "
        "Water that wasn’t visited, or was passed while the logger was off, stays blank."
      </p>
      <h3>"Layers and boundaries"</h3>
      <p>
        "A layer’s temperature and salinity stay within the spreads that you choose, with no trend from top to bottom. "
        "Where two layers are within {layers.thickest_boundary} m, the step between them is a boundary."
      </p>
      <p>
        "To list a layer that the search passes over, select its band and press “Add as layer”. It needn’t meet the spreads. "
        "Opening another dive forgets your layers, and so does a reload."
      </p>
      <h3>"Potential temperature and density"</h3>
      <p>
        "Pressure warms water, so a well-mixed layer can read as a slope. Potential temperature (θ) takes that warming out. "
        "The timeline and the lag always use measured temperatures. Density is sigma-theta (σθ), in kg/m³ less 1,000."
      </p>
      <h3>"The lag"</h3>
      <p>
        "A slow thermometer puts each step too deep going down, and too shallow coming up. "
        "The correction reads it that much later, which brings the two together. Salinity is left as it was recorded."
      </p>
      <footer><button on.click={@is_open = false}>"Close"</button></footer>
    </dialog.Dialog>
  }
}
