import extra/data_table { column }
import ../rules/band { Band }
import ../rules/visit_rows { VisitRow, visit_rows }
import ../selection
import ../session
import ../viewport
import ../words
import ./more_below { MoreBelow }

pub view VisitTable(depths: Band) {
  live rows = visit_rows(session.study, depths, selection.all_visits)
  live columns = [
    column("phase", "Visit", sortable: false, width: 124, cell_class: "prose"),
    column("entered", "Entered", width: 80),
    column("left", "Left", width: 76),
    column("duration", "Stayed", width: 96),
    column("notes", "Crew’s notes", sortable: false, cell_class: "prose"),
  ]
  live table = data_table.table(@rows, row => "{row.number}", @columns, is_paged: false)

  <data_table.Table
    table={@table}
    label="Visits"
    class="rows visits"
    empty="The submersible was never in this band."
  >
    view cell(row, field) { <Cell row={row} field={field}/> }
  </data_table.Table>
  <MoreBelow/>
}

view Cell(row: VisitRow, field: Str) {
  match field {
    "phase" => {
      <button
        class="link"
        aria-label="Zoom to visit {row.number}"
        on.click={viewport.frame_times(row.entered, row.left)}
      >
        "{row.number} · {row.phase}"
      </button>
      <small>{row.course}</small>
    }
    "entered" => "{words.clock(row.entered)}"
    "left" => "{words.clock(row.left)}"
    "duration" => "{words.duration(row.duration)}"
    else => {
      for i, note in row.notes key i {
        <p><span class="muted">{words.clock(note.time)}</span> " {note.text}"</p>
      }
      if row.has_gap {
        <small>"The record has a gap here, so the times may be estimates."</small>
      }
    }
  }
}
