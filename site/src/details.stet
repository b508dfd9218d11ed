import widgets/tabs
import ./panels/band_panel { BandPanel }
import ./panels/lag_panel { LagPanel }
import ./panels/layers_panel { LayersPanel }
import ./panels/notes_panel { NotesPanel }

table Topic | label: Str {
  band      | "Visits"
  layers    | "Layers"
  lag       | "Thermometer lag"
  notes     | "Crew’s notes"
}

pub view Details() {
  var topic = Topic.band

  <section class="panel details" aria-label="Details">
    <tabs.Tabs
      id="topics"
      aria-label="Details"
      items={Topic.all}
      selected={@topic}
      on.select={@topic = value}
    >
      view label(tab) { {tab.label} }
    </tabs.Tabs>
    <tabs.Panel id="topics">
      match @topic {
        :band => <BandPanel/>
        :layers => <LayersPanel/>
        :lag => <LagPanel/>
        :notes => <NotesPanel/>
      }
    </tabs.Panel>
  </section>
}
