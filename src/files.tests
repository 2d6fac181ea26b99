import system { FakeDisk }
import tasks

with Fs, Disk, FileInfo, FileControl = FakeDisk.new()

fn try_saving(text: Str) -> Bool {
  save_notebook("lab.txt", text, "original") catch _ { return false }
  true
}

test "when several people save over the same version at once, just one of them succeeds" {
  Fs.files["lab.txt"] = copy "original".bytes
  versions: List<Text> = ["Ann's", "Bo's", "Cy's"]
  outcomes = tasks.map(versions, version => try_saving(version))
  expect outcomes.count(is_saved => is_saved) == 1
  expect load("lab.txt") == versions[outcomes.find(true) else panic("nobody saved")]
}

test "a save that meets a failing disk leaves one whole version" {
  Fs.files["lab.txt"] = copy "original".bytes
  var is_saved = false
  simulate(() => is_saved = try_saving("revised"))
  expect Fs.files["lab.txt"] == "revised" or (not is_saved and Fs.files["lab.txt"] == "original")
}

// Ordinary text, and all that's tidied away when a notebook is opened.
table Piece | written: Str {
  word      | "m"
  mark      | "\u{feff}"
  line_feed | "\n"
  carriage  | "\r"
}

fn spelled(pieces: [Piece]) -> Text { pieces.map(piece => piece.written).join("") }

test "a file that nobody else touches can be saved over and over, in its tidy form" (
  original: List<Piece>,
  edits: List<List<Piece>>,
) {
  Fs.files["lab.txt"] = spelled(original).into_bytes()
  var saved = load("lab.txt")
  for pieces in edits.first_items(4) {
    text = spelled(pieces)
    save_notebook("lab.txt", text, saved)
    saved = text

    written = io.read_text("lab.txt")
    expect not written.starts_with("\u{feff}") and not written.contains("\r")
    expect written.count("m") == text.count("m")
    if not pieces.any(piece => piece is :mark | :carriage) { expect written == text }
    expect load("lab.txt") == written
  }
}
