// How the screen is laid out, and what each key does.
import extra/term_ui as ui
import ./app { App }
import ./controller { routes }
import ./delays_view
import ./lanes_view
import ./look { alarm, caution, faint, strong }
import ./playback
import ./timeline_view

// On a smaller screen, figures would lose digits, and routines would be moved out of sight.
const min_columns = 80
const min_rows = 20

// A screen this tall shows the delays and the timeline together.
const rows_for_both = 36

// This runs again after every key or timer, so the state changes only inside a handler.
// `save` returns whether it succeeded.
pub fn show(edit state: App, save: fn(edit App) -> Bool) {
  ui.with_size((columns, rows) => {
    if columns >= min_columns and rows >= min_rows {
      panels(state, rows >= rows_for_both)
      handle_keys(edit state, save)
    } else {
      ui.text(
        "This needs a terminal of {min_columns} by {min_rows}. Enlarge it, or press q to quit."
      )
      ui.text(state.warning, style: alarm)
    }
  })

  if ui.is_pressed(:char('q')) {
    if state.needs_saving() { state.is_confirming_quit = true } else { ui.quit() }
  }

  if state.playback is :playing(_) and ui.every("play", playback.tick) { state.advance_playback() }
  if state.is_confirming_quit { quit_dialog(edit state, save) }
}

fn panels(state: App, has_room_for_both: Bool) {
  title_bar(state)
  lanes_view.show(state)
  if has_room_for_both or not state.shows_timeline { delays_view.show(state) }
  if has_room_for_both or state.shows_timeline { timeline_view.show(state) }
  status_line(state, has_room_for_both)
}

fn title_bar(state: App) {
  (status, style) = match state.file_state {
    :changed_elsewhere => ("s replaces what something else wrote", alarm)
    :unknown => ("not saved", alarm)
    :as_saved if state.needs_saving() => ("changed", caution)
    :as_saved if state.saved is none => ("not saved yet", faint)
    :as_saved => ("saved", faint)
  }

  ui.row(gap: 1, () => {
    ui.label(" Control Loop Lanes", style: strong)
    ui.label("{state.file_name} ·", style: faint, align: :right, width: :fill)
    ui.label("{status} ", style: style)
  })
}

fn handle_keys(edit state: App, save: fn(edit App) -> Bool) {
  ui.intercept_keys(_ => {
    state.warning.clear()
    false
  })

  if ui.is_pressed(:up) { state.go(:up) }
  if ui.is_pressed(:down) { state.go(:down) }
  if ui.is_pressed(:left) { state.go(:left) }
  if ui.is_pressed(:right) { state.go(:right) }
  if ui.is_pressed(:char(' ')) or ui.is_pressed(:enter) { state.is_holding = not state.is_holding }
  if ui.is_pressed(:escape) { state.is_holding = false }
  if ui.is_pressed(:tab) { state.step_route(1) }
  if ui.is_pressed(:tab, mods: :shift) { state.step_route(-1) }
  for index in 0..routes.size {
    if ui.is_pressed(:char(Char(u8('1' + index)))) { state.choose_route(index) }
  }

  if ui.is_pressed(:char('t')) { state.shows_timeline = not state.shows_timeline }
  if ui.is_pressed(:char('p')) { state.play_or_pause() }
  if ui.is_pressed(:char(',')) { state.step_write(-1) }
  if ui.is_pressed(:char('.')) { state.step_write(1) }
  if ui.is_pressed(:char('u')) { state.undo() }
  if ui.is_pressed(:char('s')) { _ = save(edit state) }
}

fn quit_dialog(edit state: App, save: fn(edit App) -> Bool) {
  ui.dialog("quit", "Save the new order before quitting?", () => {
    if state.file_state is :changed_elsewhere {
      ui.text("Something else changed the file.\nSaving replaces it.", style: alarm)
    }

    if ui.is_pressed(:char('s'), help: "save") {
      state.is_confirming_quit = false
      if save(edit state) { ui.quit() }
    }

    if ui.is_pressed(:char('d'), help: "discard") { ui.quit() }
    if ui.is_pressed(:escape, help: "go back") { state.is_confirming_quit = false }
    ui.key_help()
  })
}

fn status_line(state: App, has_room_for_both: Bool) {
  if not state.warning.is_empty() { return ui.text(" {state.warning}", style: alarm) }

  var hints: List<(Str, Str)> = [
    ("↑↓←→", if state.is_holding { "move" } else { "select" }),
    ("Space", if state.is_holding { "drop" } else { "grab" }),
    ("Tab", "route"),
  ]

  if not has_room_for_both {
    hints.push(("t", if state.shows_timeline { "delays" } else { "timeline" }))
  }

  hints.extend([("u", "undo"), ("s", "save"), ("q", "quit")])
  look.key_hints(hints)
}
