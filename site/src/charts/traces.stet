// Temperature, salinity and density against depth, as the profile draws them.
import ../rules/band { Band }
import ../rules/dive { Water, deepest_metre, parts_per_unit }
import ../rules/profile
import ../rules/seawater { TemperatureKind }
import ./axis { Axis, Span }
import ./pen { Pen }

// A panel never shows less than `narrowest`, or sensor noise would look like structure.
pub table Quantity | short: Str | narrowest: F64 {
  temperature      | "temp."    | 0.06
  salinity         | "salinity" | 0.03
  density          | "density"  | 0.03
}

pub table Quantity.title(self, kind: TemperatureKind) -> Str {
  :temperature | :as_measured => "Temperature (°C)"
  :temperature | :potential   => "Potential temp. (°C)"
  :salinity    | _            => "Salinity"
  :density     | _            => "Density (σθ)"
}

// For density, the water has to have its potential temperature.
pub fn Quantity.value(self, water: Water) -> F64 {
  parts: Int = match self {
    :temperature => water.temperature
    :salinity => water.salinity
    :density => seawater.density(water)
  }

  F64(parts) / F64(parts_per_unit)
}

// What a panel draws: each phase, and the two ways without the lag's correction.
pub data Traces {
  descent: List<Water?>,
  bottom_work: List<Water?>,
  ascent: List<Water?>,
  uncorrected_descent: List<Water?>,
  uncorrected_ascent: List<Water?>,
}

// Converts traces that are as measured.
pub fn Traces.potential(self) -> Traces {
  Traces {
    descent: seawater.potential_profile(@descent),
    bottom_work: seawater.potential_profile(@bottom_work),
    ascent: seawater.potential_profile(@ascent),
    uncorrected_descent: seawater.potential_profile(@uncorrected_descent),
    uncorrected_ascent: seawater.potential_profile(@uncorrected_ascent),
  }
}

// The water that any of them has at some depths.
pub fn Traces.within(self, depths: Span) -> List<Water?> {
  [
    @descent[..],
    @bottom_work[..],
    @ascent[..],
    @uncorrected_descent[..],
    @uncorrected_ascent[..],
  ].flat_map(column => profile.within(column, metres_in(depths)))
}

// The whole metres that a span of depths shows, or whose lines reach into it.
pub fn metres_in(depths: Span) -> Band {
  Band.between(
    depths.from.floor().to_int_clamped(0, deepest_metre),
    depths.to.ceil().to_int_clamped(0, deepest_metre),
  )
}

// The values to show so that all of this water fits, or none if all of it is blank.
pub fn fit(quantity: Quantity, metres: [Water?]) -> Span? {
  values = metres.filter_map(metre => metre.map(water => quantity.value(water)))
  Span.around(try values.min(), try values.max(), 0.08, quantity.narrowest)
}

// The line breaks at each blank metre.
pub fn path(column: [Water?], quantity: Quantity, values: Axis, depths: Axis) -> Text {
  shown = metres_in(depths.span)
  var line = Pen()
  for below_top, metre in profile.within(column, shown) {
    match metre {
      some(water) => {
        line.draw_to(values.pixel(quantity.value(water)), depths.pixel(F64(shown.top + below_top)))
      }
      none => line.lift()
    }
  }

  line.finish()
}

// Each stretch with no measurement, from the last metre above it that has one to the next below.
pub fn blanks(column: [Water?], limits: Span) -> List<Span> {
  var found = List<Span>(), from = limits.from, is_blank = false
  for metre, water in column {
    if water is not none {
      if is_blank { found.push(Span { from, to: F64(metre) }) }
      from = F64(metre)
    }

    is_blank = water is none
  }

  found.push(Span { from, to: limits.to })
  found
}
