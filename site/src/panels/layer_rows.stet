// The layers and their boundaries in one list, from the top down.
import fields
import ../rules/band { Band }
import ../rules/layers { Boundary, Layers }

// A layer has its means, and a boundary has the changes across it.
pub data LayerRow {
  name: Text,
  is_boundary: Bool,
  depths: Band,
  thickness: Int,
  temperature: Int,
  salinity: Int,
}

pub LayerRow is fields.Fields

pub fn layer_rows(mixed: Layers, boundaries: [Boundary]) -> List<LayerRow> {
  var rows = List<LayerRow>()
  for i, layer in mixed.all {
    rows.push(LayerRow {
      name: "Layer {i + 1}",
      is_boundary: false,
      depths: layer.depths,
      thickness: layer.depths.thickness(),
      temperature: layer.mean.temperature,
      salinity: layer.mean.salinity,
    })

    boundary = boundaries.first_where(it => it.above == i) else continue
    rows.push(LayerRow {
      name: "Boundary {i + 1}–{i + 2}",
      is_boundary: true,
      depths: boundary.depths,
      thickness: boundary.depths.thickness(),
      temperature: boundary.temperature_change,
      salinity: boundary.salinity_change,
    })
  }

  rows
}
