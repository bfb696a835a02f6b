// How the screen is laid out, and what each key does.
import extra/term_ui as ui
import extra/tui { Run }
import ./app { App }
import ./controller { routes }
import ./delays_view
import ./lanes_view
import ./look { faint, strong }

// This runs again after every key or timer, so the state changes only inside a handler.
pub fn show(edit state: App) {
  ui.label(" Control Loop Lanes", style: strong)
  lanes_view.show(state)
  delays_view.show(state)
  key_hints(state)
  handle_keys(edit state)
}

fn handle_keys(edit state: App) {
  if ui.is_pressed(:up) { state.go(:up) }
  if ui.is_pressed(:down) { state.go(:down) }
  if ui.is_pressed(:left) { state.go(:left) }
  if ui.is_pressed(:right) { state.go(:right) }
  if ui.is_pressed(:char(' ')) or ui.is_pressed(:enter) { state.is_holding = not state.is_holding }
  if ui.is_pressed(:escape) { state.is_holding = false }
  if ui.is_pressed(:tab) { state.step_route(1) }
  if ui.is_pressed(:tab, mods: :shift) { state.step_route(-1) }
  for index in 0..routes.size {
    if ui.is_pressed(:char(Char(u8('1' + index)))) { state.choose_route(index) }
  }

  if ui.is_pressed(:char('u')) { state.undo() }
  if ui.is_pressed(:char('q')) { ui.quit() }
}

fn key_hints(state: App) {
  hints = [
    ("↑↓←→", if state.is_holding { "move" } else { "select" }),
    ("Space", if state.is_holding { "drop" } else { "grab" }),
    ("Tab", "route"),
    ("u", "undo"),
    ("q", "quit"),
  ]

  var runs = List<Run>()
  for (key, action) in hints {
    runs.extend([Run { text: " {key} ", style: strong }, Run { text: "{action} ", style: faint }])
  }

  ui.styled_text(runs, wraps: false)
}
