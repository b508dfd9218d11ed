import browser
import icons { Icon }
import widgets/menus { Menu, MenuItem }
import ./files/writer
import ./rules/layer_rows { layer_rows }
import ./rules/visit_rows { visit_rows }
import ./selection
import ./session

// Excel needs the byte-order mark to read Japanese notes.
fn download(name: Str, text: Str) { Files.download(File(["\u{feff}{text}"], name)) }

fn download_visits() {
  chosen = selection.depths else return
  rows = visit_rows(session.study, chosen, selection.all_visits)
  download("visits-{chosen.top}-{chosen.bottom}m.csv", writer.visits(rows))
}

fn download_profile() {
  measured = session.study.column(session.source, session.applied_lag, :as_measured)
  potential = session.study.column(session.source, session.applied_lag, :potential)
  download("profile.csv", writer.profile(measured, potential, session.densities))
}

pub view Downloads() {
  <Menu class="ghost">
    view label() { <Icon name={icons.download}/>"Download" }
    <MenuItem
      on.click={download(
        "layers.csv",
        writer.layers(
          layer_rows(session.listed, session.boundaries, session.densities),
          session.temperature_kind,
        ),
      )}
    >
      "Layers and boundaries"
    </MenuItem>
    <MenuItem disabled={selection.depths is none} on.click={download_visits()}>
      "Visits to the band"
    </MenuItem>
    <MenuItem on.click={download_profile()}>"Profile, by the metre"</MenuItem>
    <MenuItem on.click={download("record.csv", writer.record(session.study.record))}>
      "The whole record"
    </MenuItem>
  </Menu>
}
