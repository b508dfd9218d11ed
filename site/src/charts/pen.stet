// Writes an SVG path. A dive has far more points than a chart has pixels, so a point is left out if
// it's next to the last one that was drawn.

const finest_detail = 0.75

pub type Pen { path: Text = "", drawn: (F64, F64)? = none, skipped: (F64, F64)? = none }

pub fn Pen.new() -> Pen { Pen {} }

pub fn Pen.draw_to(edit self, x: F64, y: F64) {
  match @drawn {
    // A line of no length makes a lone point show as a dot.
    none => @path.add("M{x.to_fixed(1)} {y.to_fixed(1)}h0")
    some((last_x, last_y)) => {
      if (x - last_x).abs() < finest_detail and (y - last_y).abs() < finest_detail {
        @skipped = (x, y)
        return
      }

      @line_to(x, y)
    }
  }

  @drawn = (x, y)
  @skipped = none
}

// Ends the line at its last point, so that the next one isn't joined to it.
pub fn Pen.lift(edit self) {
  if @skipped is some((x, y)) { @line_to(x, y) }
  @drawn = none
  @skipped = none
}

pub fn Pen.finish(take self) -> Text {
  @lift()
  @path
}

fn Pen.line_to(edit self, x: F64, y: F64) { @path.add("L{x.to_fixed(1)} {y.to_fixed(1)}") }

test "close points are left out, but each line keeps both its ends" {
  var pen = Pen()
  for x in [0.0, 0.2, 0.4, 5.0, 5.1, 5.2] { pen.draw_to(x, 1.0) }
  pen.lift()
  pen.draw_to(9.0, 9.0)
  expect pen.finish() == "M0.0 1.0h0L5.0 1.0L5.2 1.0M9.0 9.0h0"
}
