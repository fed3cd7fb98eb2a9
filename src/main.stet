// boreholes FILE
//
// Draws the ground between wells. The wells are saved in FILE as they change.
import cli
import io
import screen_io { ScreenIo }
import terminal
import extra/term_ui as ui
import ./app { App }
import ./palette
import ./storage { Storage }
import ./view

// Draws the ground between wells, and predicts what a new well would meet. The wells are kept in
// FILE, which is created if it's missing.
data Options { file: cli.File }

Options is cli.Cli { file as "FILE" }

// How long the program has to finish after a signal such as SIGTERM.
const time_to_stop = 5s
const save_delay = 100ms
const retry_delay = 3s

// Nothing gets around storage's check that the file is still the one that was opened.
claim never uses files except [storage.open, storage.Storage.save]

type State { app: App, storage: Storage }

fn State.is_saved(self) -> Bool { @storage.holds(@app.survey) }

// The mechanic can go on working after a save fails, and it's tried again.
fn State.autosave(edit self, path: Path) {
  if @is_saved() { return }
  is_due = if @app.save_problem is none {
    ui.every("save", save_delay)
  } else {
    ui.every("retry", retry_delay)
  }

  if is_due {
    @app.save_problem = none
    @storage.save(path, @app.survey) catch e { @app.save_problem = "{e}" }
  }
}

// Takes over the terminal, runs the view until it ends, and then puts the terminal back. Returns
// the exit code.
fn run_on_screen(edit state: State, path: Path) -> u8 {
  (ending, received) = terminal.full_screen(time_to_stop, screen => with ScreenIo = screen.io() {
    options = ui.Options { theme: palette.theme, uses_mouse: false }
    ui.run(edit state, options, (edit draft, edit provider) => with ui.View = edit provider {
      view.show(edit draft.app)
      draft.autosave(path)
    })
  })

  // If a signal stopped the program, it exits by that signal once main has returned.
  if received is some(signal) { Signals.exit_with_signal(signal) }
  match ending {
    :quit => 0
    :interrupted => 130  // as a shell reports Ctrl-C
  }
}

fn main() -> u8 {
  options = cli.read<Options>("boreholes") catch e { return cli.report(e) }
  path = options.file.path()
  (survey, opened) = storage.open(path) catch e {
    return io.report(1, "boreholes: can't read the wells: {e}")
  }

  var state = State { app: App.new(survey), storage: opened }
  var exit_code: u8 = run_on_screen(edit state, path) catch e {
    io.report(1, "boreholes: can't use the terminal: {e}")
  }

  // The work is saved however the screen ended.
  if not state.is_saved() {
    state.storage.save(path, state.app.survey) catch e {
      Console.print(storage.to_json(state.app.survey))
      exit_code = io.report(1, "boreholes: can't save the wells, so they're printed above: {e}")
    }
  }

  // Ctrl-C or a signal can end the program while a form is open.
  if state.app.mode is :filling(form) | :confirming_discard(form) and form.holds_work() {
    io.print_error("boreholes: this form wasn't finished, so it isn't saved:\n{form.as_typed()}")
  }

  exit_code
}
