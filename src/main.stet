// doubt FILE
//
// A laboratory notebook that carries measurement uncertainty through its calculations.
import cli
import io
import screen_io { ScreenIo }
import terminal
import extra/term_ui as ui
import ./app { App }
import ./files
import ./view

// Opens the notebook FILE, or starts one. Saving it also writes FILE.report.txt.
data Options { file: cli.File }

Options is cli.Cli { file as "FILE" }

// How long the program has to finish after a signal such as SIGTERM.
const time_to_stop = 5s

// Takes over the terminal, runs the view until it ends, and then puts the terminal back.
fn run_on_screen(edit app: App, path: Path) -> ui.Ending {
  (ending, received) = terminal.full_screen(time_to_stop, screen => with ScreenIo = screen.io() {
    // With the mouse left to the terminal, results can be selected and copied in the usual way.
    options = ui.Options { uses_mouse: false }
    ui.run(edit app, options, (edit draft, edit provider) => with ui.View = edit provider {
      view.show(edit draft, path)
    })
  })

  // If a signal stopped the program, it exits by that signal once main has returned.
  if received is some(signal) { Signals.exit_with_signal(signal) }
  ending
}

// Nobody could be asked whether to save, so the notebook's own file is left as it was.
fn rescue(app: App, path: Path) {
  if not app.is_modified() { return }
  name = files.save_copy(path, app.text()) catch e {
    Console.print(app.text())
    Log.line("doubt: your changes couldn't be saved, so they're printed above: {e}")
    return
  }

  Log.line("doubt: your unsaved changes are in {name}")
}

fn main() -> u8 {
  options = cli.read<Options>("doubt") catch e { return cli.report(e) }
  path = options.file.path()
  var app = App.new(files.load(path) catch e { return io.report(1, "doubt: {e}") })
  ending = run_on_screen(edit app, path) catch e {
    rescue(app, path)
    return io.report(1, "doubt: can't use the terminal: {e}")
  }

  match ending {
    :quit => 0
    :interrupted => {
      rescue(app, path)
      130  // as a shell reports Ctrl-C
    }
  }
}
