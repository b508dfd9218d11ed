// The visits to a band, as they're listed.
import fields
import ./band { Band }
import ./dive { Note }
import ./phases { Phase }
import ./survey { Survey }
import ./visits { Visit }

pub data VisitRow {
  number: Int,
  entered: Int,
  left: Int,
  duration: Int,
  phase: Text,
  course: Text,
  has_gap: Bool,
  notes: List<Note>,
}

pub VisitRow is fields.Fields

pub fn visit_rows(study: Survey, depths: Band, all: [Visit]) -> List<VisitRow> {
  claim result.size == all.size
  claim every i, row in result {
    row.number == i + 1 and row.entered == all[i].entered and row.left == all[i].left
  }

  // A row has just the notes that were written during its visit.
  claim every row in result {
    row.notes == study.record.notes.filter(note => row.entered <= note.time <= row.left)
  }

  List.filled_by(all.size, i => {
    visit = all[i]
    VisitRow {
      number: i + 1,
      entered: visit.entered,
      left: visit.left,
      duration: visit.duration(),
      phase: phase_label(
        study.phases.of_step(visit.first_step),
        study.phases.of_step(visit.last_step),
      ),
      course: visit.course(study.record, depths).label,
      has_gap: visit.has_gap(study.record),
      notes: study.record.notes.filter(note => visit.has(note)),
    }
  })
}

fn phase_label(first: Phase, last: Phase) -> Text {
  if first == last { first.label } else { "{first.label} to {last.label.lower_ascii()}" }
}
