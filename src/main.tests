// These tests run the real main on a fake terminal. Time is simulated, so waiting takes no time.
import sockets { FakeSignals }
import system { FakeDisk, FakeEnv, FakeLog, FakeStdin, FakeStdout }
import unix { FakeTerminal }

with Env = FakeEnv { vars: Map(), arguments: ["lab.txt"] },
  Fs, Disk, FileInfo, FileControl = FakeDisk.new(),
  Log = FakeLog.new(),
  Signals = FakeSignals.new(),
  Stdin = FakeStdin { input: [], stays_open: true },
  Stdout, Console = FakeStdout.new(),
  Terminal = FakeTerminal.new()

test "Ctrl-Q quits, and the terminal is put back" {
  // If the key were lost, the program would rightly keep running.
  run_as_written()
  Stdin.after(1s, "Level")
  Stdin.after(2s, "\x11\x18")
  expect main() == 0 and Terminal.mode is :normal
  expect Stdout.out.contains("Level")
}

test "a second Ctrl-C leaves at once, isn't a success, and keeps unsaved work" {
  run_as_written()
  Stdin.after(1s, "Level\x03\x03")
  expect main() == 130 and Fs.files["lab.txt.unsaved-1"] == "Level"
}

test "after a hangup, unsaved work is kept without replacing anything" {
  run_as_written()
  Fs.files["lab.txt"] = copy "old".bytes
  Fs.files["lab.txt.unsaved-1"] = copy "earlier".bytes
  Stdin.after(1s, "not ")
  Signals.after(2s, :hup)
  _ = main()
  expect Fs.files["lab.txt"] == "old" and Fs.files["lab.txt.unsaved-1"] == "earlier"
  expect Fs.files["lab.txt.unsaved-2"] == "not old"
}

test "work that can't be kept in a file is printed" {
  run_as_written()
  Fs.free_bytes = 0
  Stdin.after(1s, "Level")
  Signals.after(2s, :term)
  _ = main()
  expect Stdout.out.ends_with("Level\n") and Log.lines.any(line => line.contains("printed above"))
}

test "the terminal is put back after SIGTERM" {
  run_as_written()  // If the signal were lost, the program would rightly keep running.
  Signals.after(1s, :term)
  _ = main()
  expect Terminal.mode is :normal and Signals.exit_signal == :term
}

test "it says so if there's no terminal" {
  Terminal.attached = false
  expect main() == 1 and Log.lines.any(line => line.contains("can't use the terminal"))
}

test "a notebook from Windows is opened, worked out and saved" {
  run_as_written()
  Fs.files["lab.txt"] = copy "\u{feff}a = 1 ± 0.1\r\nb = 3 * a\r\n".bytes
  Stdin.after(1s, "\x13\x11")
  expect main() == 0 and Stdout.out.contains("= 3.00 ± 0.30")
  expect Fs.files["lab.txt"] == "a = 1 ± 0.1\nb = 3 * a\n"
}

test "a file that isn't text is left alone" {
  run_as_written()
  Fs.files["lab.txt"] = [0xff, 0xfe]
  expect main() == 1 and Fs.files["lab.txt"] == [0xff, 0xfe]
}
