// lanes [FILE]
//
// Lets an engineer arrange a controller's routines, and shows what that does to its delays.
import cli
import io
import screen_io { ScreenIo }
import terminal
import extra/term_ui as ui
import ./app { App, Request }
import ./document { ChangedElsewhere, Document }
import ./file_state { FileState }
import ./view

// So every write is a whole save, which first looks for someone else's change.
claim never uses files except [Document.open, Document.difference, Document.save]

// Shows how old a sensor reading is by the time it affects an output.
data Options {
  file: cli.File?,  // where the order is saved (lanes.json by default)
}

Options is cli.Cli { file as "FILE" }

// How long the program has to finish after a signal such as SIGTERM.
const time_to_stop = 5s

type State { app: App, document: Document }

// Fails if the file doesn't hold a saved order.
fn State.new(file_name: Str, take document: Document) -> State {
  file = FileState(document.plan(), document.has_stale_figures())
  State { app: App(file_name, file), document }
}

fn look_or_save(edit app: App, edit document: Document, request: Request) {
  claim if request is :look { Document.save never called }
  claim if request is :look and not app.needs_saving() { Document.difference returned none }

  match request {
    :look => app.file.note_difference(document.difference())
    :save | :replace => save(edit app, edit document, request)
  }
}

// If the order and the budgets weren't saved, the screen says why.
fn save(edit app: App, edit document: Document, request: Request) {
  // The screen says "saved", and quitting stops asking, only once the file has been written.
  claim if not app.needs_saving() { Document.save(plan: (old app).plan()) returned _ }
  claim app.file.saved == if app.needs_saving() { old app.file.saved } else { some(app.plan()) }
  claim app.plan() == (old app).plan()

  // Only R may replace what something else wrote, and only what the screen has warned of.
  claim before Document.save(_, _, replacing) {
    replacing is none
      or (request is :replace
        and old app.file.is_offer_drawn
        and replacing == (old app).file.theirs())
  }

  replacing = if request is :replace { copy app.file.replaceable() } else { none }
  document.save(app.plan(), replacing) catch e {
    app.file.note_failed_save()
    match e {
      ChangedElsewhere(change) => {
        again = if app.file.theirs() is some(earlier) and earlier != change.theirs {
          " again"
        } else {
          ""
        }

        app.warning = "Not saved: something else changed the file{again}."
        app.file.note_difference(:changed(change.theirs))
      }
      io.Error(problem) => app.warning = "Not saved: {problem.reason}"
    }

    return
  }

  app.file.note_saved(app.plan())
}

// Takes over the terminal, runs the view until it ends, and then puts the terminal back.
fn run_on_screen(edit state: State) -> ui.Ending {
  (ending, received) = terminal.full_screen(time_to_stop, screen => with ScreenIo = screen.io() {
    ui.run(edit state, ui.Options { uses_mouse: false }, (edit draft, edit provider) => {
      with ui.View = edit provider {
        view.show(
          edit draft.app,
          (edit current, request) => look_or_save(edit current, edit draft.document, request),
        )
      }
    })
  })

  // If a signal stopped the program, it exits by that signal once main has returned.
  if received is some(signal) { Signals.exit_with_signal(signal) }
  ending
}

pub fn main() -> u8 {
  options = cli.read<Options>("lanes") catch e { return cli.report(e) }
  path: Path = if options.file is some(named) { named.path() } else { "lanes.json" }
  document = Document.open(path) catch e { return io.report(1, "lanes: {e}") }
  var state = State(path.display(), document) catch e {
    return io.report(1, "lanes: {path.display()} doesn't hold a saved order: {e}")
  }

  ending = run_on_screen(edit state) catch e {
    return io.report(1, "lanes: can't use the terminal: {e}")
  }

  match ending {
    :quit => 0
    :interrupted => 130  // as a shell reports Ctrl-C
  }
}
