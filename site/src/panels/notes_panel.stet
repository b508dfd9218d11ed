// All of the crew's notes. Each leads to the depth at which it was written.
import fields
import extra/data_table { column }
import ../rules/band { Band }
import ../rules/dive { Dive, deepest_metre, mm_per_metre }
import ../selection
import ../session
import ../viewport
import ../words
import ./more_below { MoreBelow }

// A note selects this many metres above it and below it.
const metres_beside_note = 10

// A note that was written while nothing was being recorded has no depth.
data NoteRow { number: Int, time: Int, depth: Int?, text: Text }
NoteRow is fields.Fields

fn note_rows(record: Dive) -> List<NoteRow> {
  List.filled_by(record.notes.size, number => {
    note = record.notes[number]
    depth: Int? = record.reading_at(note.time)?.depth
    NoteRow { number, time: note.time, depth, text: note.text }
  })
}

fn go_to(time: Int, millimetres: Int) {
  metre = (millimetres + mm_per_metre / 2) / mm_per_metre
  nearby = Band {
    top: max(metre - metres_beside_note, 0),
    bottom: min(metre + metres_beside_note, deepest_metre),
  }

  selection.select(nearby)
  viewport.bring_into_view(nearby)
  viewport.frame_times(time, time)
}

pub view NotesPanel() {
  live rows = note_rows(session.study.record)
  live columns = [
    column("time", "Time", width: 84),
    column("depth", "Depth", width: 92),
    column("text", "Note", sortable: false, cell_class: "prose"),
  ]
  live table = data_table.table(@rows, row => "{row.number}", @columns, is_paged: false)

  <data_table.Table
    table={@table}
    label="Crew’s notes"
    class="rows notes"
    empty="This dive has no notes."
  >
    view cell(row, field) {
      match (field, row.depth) {
        ("time", _) => "{words.clock(row.time)}"
        ("depth", some(depth)) => <button class="link" on.click={go_to(row.time, depth)}>
          {words.depth(depth)}
        </button>
        ("depth", none) => <span class="muted">"unknown"</span>
        else => "{row.text}"
      }
    }
  </data_table.Table>
  <MoreBelow/>
  <p class="hint">"Click a note’s depth to select the water round it."</p>
}
