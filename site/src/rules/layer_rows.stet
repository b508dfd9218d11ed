// The layers and their boundaries in one list, from the top down.
import fields
import ./band { Band }
import ./layers { Boundary, Layers }
import ./profile

// A layer has its means, and a boundary has the changes across it.
pub data LayerRow {
  name: Text,
  is_boundary: Bool,
  is_by_hand: Bool,
  depths: Band,
  thickness: Int,
  temperature: Int,
  salinity: Int,
  density: Int,
}

pub LayerRow is fields.Fields

pub fn layer_rows(listed: Layers, boundaries: [Boundary], densities: [Int?]) -> List<LayerRow> {
  claim result.filter(row => not row.is_boundary).map(figures) == listed.all.map(
    layer => (layer.depths, Int(layer.mean.temperature), Int(layer.mean.salinity))
  )
  claim result.filter(row => not row.is_boundary).map(row => row.is_by_hand)
    == listed.all.map(layer => layer.is_by_hand)
  claim every row in result { not (row.is_boundary and row.is_by_hand) }
  claim every row in result { row.thickness == row.depths.bottom - row.depths.top }

  // A layer's density is the plain mean of its metres, and a boundary has the lower layer's less
  // the upper's.
  claim every row in result {
    row.is_boundary or profile.mean_density(profile.within(densities, row.depths)) == row.density
  }

  claim every at, row in result {
    if row.is_boundary {
      0 < at < result.size - 1 and row.density == result[at + 1].density - result[at - 1].density
    }
  }

  // A boundary's row comes straight after that of the layer above it.
  claim every at, row in result {
    if row.is_boundary {
      any boundary in boundaries {
        shows(row, boundary)
          and boundary.above < listed.all.size
          and at > 0
          and result[at - 1].depths == listed.all[boundary.above].depths
      }
    }
  }

  claim every boundary in boundaries {
    if boundary.above < listed.all.size
        and (every other in boundaries { other.above != boundary.above or other == boundary }) {
      any row in result { shows(row, boundary) }
    }
  }

  means = listed.all.map(layer => {
    profile.mean_density(profile.within(densities, layer.depths)) else panic("a layer has water")
  })

  var rows = List<LayerRow>()
  for i, layer in listed.all {
    invariant every boundary in boundaries {
      if boundary.above < i
          and (every other in boundaries { other.above != boundary.above or other == boundary }) {
        any row in rows { shows(row, boundary) }
      }
    }

    invariant every at, row in rows {
      if row.is_boundary {
        0 < at
          and i < means.size + (if at + 1 < rows.size { 1 } else { 0 })
          and row.density + rows[at - 1].density
            == if at + 1 < rows.size { rows[at + 1].density } else { means[i] }
      }
    }

    rows.push(LayerRow {
      name: "Layer {i + 1}",
      is_boundary: false,
      is_by_hand: layer.is_by_hand,
      depths: layer.depths,
      thickness: layer.depths.thickness(),
      temperature: layer.mean.temperature,
      salinity: layer.mean.salinity,
      density: means[i],
    })

    boundary = boundaries.first_where(it => it.above == i) else continue
    rows.push(LayerRow {
      name: "Boundary {i + 1}–{i + 2}",
      is_boundary: true,
      is_by_hand: false,
      depths: boundary.depths,
      thickness: boundary.depths.thickness(),
      temperature: boundary.temperature_change,
      salinity: boundary.salinity_change,
      density: means[i + 1] - means[i],
    })
  }

  rows
}

spec fn figures(row: LayerRow) -> (Band, Int, Int) { (row.depths, row.temperature, row.salinity) }

spec fn shows(row: LayerRow, boundary: Boundary) -> Bool {
  row.is_boundary
    and figures(row) == (boundary.depths, boundary.temperature_change, boundary.salinity_change)
}
