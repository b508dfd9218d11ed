// The band of depths that's selected, and the visits to it.
import ./rules/band { Band, Metre }
import ./rules/visits { Visit }
import ./samples/sites
import ./session

pub var depths: Band? = sites.first.first_look().1

pub live all_visits: List<Visit> = if @depths is some(chosen) {
  visits.find(session.study.record, chosen)
} else {
  []
}

pub fn select(chosen: Band?) { @depths = chosen }

// Selects the layer or the boundary at a depth, or nothing if there's neither.
pub fn select_feature_at(metre: Metre) {
  features = session.listed.all.map(layer => layer.depths)
    + session.boundaries.map(boundary => boundary.depths)
  @depths = features.first_where(feature => feature.has(metre))
}
