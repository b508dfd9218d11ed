// Takes a pasted dive or a file, and says what it found before opening it.
import uploads
import widgets/dialog
import ./files/reader { Loaded }
import ./opening
import ./rules/dive { longest_stride }
import ./samples/example
import ./words

const most_megabytes = 20
const skips_to_list = 3

type Preview = nothing | ready(Loaded) | refused(Text)

// The draft outlasts the dialog, so that a stray click outside it loses nothing.
var typed = ""

// A file is kept out of the text box, which is slow to lay out thousands of lines.
var file: (Text, Text)? = none
var file_problem: Text? = none

live preview = match (@file_problem, @file) {
  (some(problem), _) => Preview.refused(problem)
  (none, some((_, contents))) => preview_of(contents)
  (none, none) => if @typed.is_blank() { Preview.nothing } else { preview_of(@typed) }
}

fn preview_of(text: Str) -> Preview {
  Preview.ready(reader.read(text)) catch problem { Preview.refused(problem.sentence()) }
}

fn forget_file() { (@file, @file_problem) = (none, none) }

action choose(files: List<File>) {
  restart if running

  chosen = files.first() else return
  name = Files.name(chosen)
  forget_file()
  if Files.size(chosen) > most_megabytes * 1_000_000 {
    @file_problem = "{name} is over {most_megabytes} MB. Thin it to a reading or two a second."
  } else if await Files.read_text(chosen) is some(contents) {
    @file = (name, contents)
  } else {
    @file_problem = "{name} couldn’t be read as UTF-8 text."
  }
}

pub view OpenDialog(on.close) {
  fn open() {
    :ready(loaded) = @preview else return
    opening.open_own(@file?.0 else "Pasted dive", loaded.record)

    // A dive that was left in the box would be mixed up with the next one pasted there.
    if @file is none { @typed = "" }
    forget_file()
    on.close()
  }

  <dialog.Dialog aria-label="Open a dive" class="open-dive" on.close={on.close()}>
    <form on.submit={open()}>
      <h2>"Open a dive"</h2>
      <p class="muted">
        "Give each reading a line, with its time, depth (m), temperature (°C), salinity and any note. "
        "A time is in seconds, or like 09:30:05. With a header, pressure (dbar) can stand in for depth. "
        "Nothing leaves this browser."
      </p>
      <uploads.DropZone on.files={choose(value)}>
        if @file is some((name, _)) {
          <p class="chosen-file">
            <strong>{name}</strong>
            <button type="button" class="ghost small" on.click={forget_file()}>
              "Remove file"
            </button>
          </p>
        } else {
          <textarea
            aria-label="Dive record"
            placeholder="Paste a record here, or drop a file"
            wrap="off"
            spellcheck="false"
            autofocus
            value={edit @typed}
            on.input={forget_file()}
          ></textarea>
        }
      </uploads.DropZone>
      <PreviewReport/>
      <footer>
        <uploads.FileButton accept=".csv,.tsv,.txt" multiple={false} on.files={choose(value)}>
          "Choose a file"
        </uploads.FileButton>
        if @typed.is_blank() and @file is none {
          <button
            type="button"
            class="ghost"
            on.click={
              forget_file()
              @typed = example.text()
            }
          >
            "Fill in an example"
          </button>
        }
        <button type="button" class="ghost cancel" on.click={on.close()}>"Cancel"</button>
        <button class="primary" disabled={@preview is not :ready(_)}>"Open dive"</button>
      </footer>
    </form>
  </dialog.Dialog>
}

view PreviewReport() {
  <div class="findings" role="status">
    match @preview {
      :nothing => {}
      :refused(reason) => <p class="danger">{reason}</p>
      :ready(loaded) => {
        record = loaded.record
        <p class="success">
          "{record.readings.size.with_noun("reading", "readings")} and {record.notes.size.with_noun("note", "notes")}, "
          "over {words.duration(record.end() - record.start())} and down to {words.depth(record.greatest_depth())}."
        </p>
        if loaded.is_from_pressure {
          <p>"Depths were worked out from pressure, in decibars with 0 at the surface."</p>
        }
        gaps = record.gap_count()
        if gaps > 0 {
          <p class="warning">
            "{gaps.with_noun("step is a gap", "steps are gaps")}. "
            "A gap is a long silence or a move of over {words.depth(longest_stride)}, and its water is left blank."
          </p>
        }
        for skip in loaded.skips[..min(loaded.skips.size, skips_to_list)] key skip.line {
          <p class="warning">{skip.sentence()}</p>
        }
        if loaded.skips.size > skips_to_list {
          <p class="warning">"In all, {loaded.skips.size.with_commas()} lines are left out."</p>
        }
      }
    }
  </div>
}
