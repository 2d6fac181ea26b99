// The notebook's file, and the files that are kept beside it. Nothing else touches the disk.
import io

// The file holds something that this program didn't read or write.
pub data ChangedElsewhere {}

// A link makes the notebook and its report one file.
pub data ReportIsNotebook {}

pub ReportIsNotebook is Shown {
  fn text(self) -> LogLine { "a link makes them the same file" }
}

// A file that isn't there yet is an empty notebook.
pub fn load(path: Path) -> Text {
  normalized(io.read_text(path) catch io.Error { reason: :missing, .. } { "" })
}

// The form in which a notebook is opened, compared and saved.
fn normalized(text: Str) -> Text {
  var unmarked = text
  while unmarked.strip_prefix("\u{feff}") is some(rest) { unmarked = rest }
  unmarked.replace("\r\n", "\n").replace("\r", "\n")
}

// `expected` is what was last loaded or saved. With none, whatever is there is overwritten.
pub fn save_notebook(path: Path, text: Str, expected: Str?) {
  written = normalized(text)
  io.update(path, wait: 2s, had => {
    if had is some(current) and expected is some(known) {
      on_disk = normalized(current.utf8() else fail ChangedElsewhere {})
      if on_disk != normalized(known) and on_disk != written { fail ChangedElsewhere {} }
    }

    copy written.bytes
  })
}

// Returns the report's name.
pub fn save_report(notebook: Path, text: Str) -> Text {
  path: Path = "{notebook}.report.txt"
  if io.is_same_file(notebook, path) { fail ReportIsNotebook {} }
  io.save(path, text)
  path.display()
}

// Saves the text beside the notebook, under a name that nothing has yet, and returns that name.
pub fn save_copy(notebook: Path, text: Str) -> Text {
  var number = 0
  loop {
    number += 1
    path: Path = "{notebook}.unsaved-{number}"
    io.save_new(path, text, wait: 2s) catch io.Error { reason: :exists, .. } { continue }
    return "{notebook.display()}.unsaved-{number}"
  }
}
