import system { FakeDisk }
import tasks

with Fs, Disk, FileInfo, FileControl = FakeDisk.new()

fn try_saving(text: Str) -> Bool {
  save_notebook("lab.txt", text, "original") catch _ { return false }
  true
}

test "when several people save over the same version at once, just one of them succeeds" {
  Fs.files["lab.txt"] = copy "original".bytes
  versions: List<Text> = ["Ann's", "Bo's", "Cy's"]
  outcomes = tasks.map(versions, version => try_saving(version))
  expect outcomes.count(is_saved => is_saved) == 1
  expect load("lab.txt") == versions[outcomes.find(true) else panic("nobody saved")]
}

test "a save that meets a failing disk leaves one whole version" {
  Fs.files["lab.txt"] = copy "original".bytes
  var is_saved = false
  simulate(() => is_saved = try_saving("revised"))
  expect Fs.files["lab.txt"] == "revised" or (not is_saved and Fs.files["lab.txt"] == "original")
}
