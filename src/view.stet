// How the screen is laid out, and what each key does.
import extra/term_ui as ui
import ./app { App, BudgetField, Listing, Panels, Request }
import ./budget_field
import ./budgets { no_budgets }
import ./controller { routes }
import ./delays_view
import ./file_view
import ./improve_view
import ./lanes_view
import ./look { alarm, faint, good, strong }
import ./playback
import ./replace_offer
import ./responses_view
import ./timeline_view

// On a smaller screen, figures would lose digits, and routines would be moved out of sight.
const min_columns = 80
const min_rows = 20

// A screen this tall shows the delays and the timeline together.
const rows_for_both = 36

// This runs again after every key or timer, so whatever has to happen once is inside a handler.
// `look_or_save` goes to the file, and notes in the state what came of that.
pub fn show(edit state: App, look_or_save: fn(edit App, Request)) {
  var has_room_to_offer = false
  ui.with_size((columns, rows) => {
    has_room_for_panels = columns >= min_columns and rows >= min_rows
    has_room_to_offer = if state.is_confirming_quit {
      replace_offer.fits_in_question(columns, rows)
    } else {
      has_room_for_panels
    }

    if has_room_for_panels {
      panels = state.panels(has_room_for_both: rows >= rows_for_both)
      draw(state, panels)
      handle_keys(edit state, panels, look_or_save)
    } else {
      ui.text(
        "This needs a terminal of {min_columns} by {min_rows}. Enlarge it, or press q to quit."
      )
      ui.text(state.warning, style: alarm)
    }
  })

  if ui.is_pressed(:char('q')) { file_view.quit_or_ask(edit state, look_or_save) }
  if state.playback is :playing(_) and ui.every("play", playback.tick) { state.advance_playback() }
  offers_to_replace = replace_offer.update(edit state.file, has_room_to_offer)
  if state.is_confirming_quit {
    file_view.show_question(edit state, offers_to_replace, look_or_save)
  }
}

fn draw(state: App, panels: Panels) {
  title_bar(state)
  lanes_view.show(state)
  match panels {
    :list_alone(listing) => show_list(state, listing, () => border_hints(panels))
    :timeline_alone(_) => timeline_view.show(state, () => border_hints(panels))
    :both(listing) => {
      show_list(state, listing, () => border_hints(panels))
      timeline_view.show(state, () => {})
    }
  }

  status_line(state, panels)
  if state.budget_field is some(field) and not state.is_confirming_quit {
    budget_field.show(state, field)
  }
}

fn show_list(state: App, listing: Listing, footer: fn()) {
  match listing {
    :delays => delays_view.show(state, footer)
    :responses => responses_view.show(state, footer)
  }
}

fn budget_status(state: App) {
  missed = budgets.missed_count(state.order, state.budgets)
  if missed == 0 { return ui.label("all budgets met", style: good) }
  ui.label("{missed.with_noun("budget", "budgets")} missed", style: alarm)
}

fn title_bar(state: App) {
  (status, style) = file_view.title_for(state.file_status())
  ui.row(gap: 1, () => {
    ui.label(" Control Loop Lanes", style: strong)
    if state.budgets != no_budgets { budget_status(state) }
    ui.label("{state.file_name} ·", style: faint, align: :right, width: :fill)
    ui.label("{status} ", style: style)
  })
}

fn handle_keys(edit state: App, panels: Panels, look_or_save: fn(edit App, Request)) {
  ui.intercept_keys(event => {
    if event is not :paste(_) {
      // A refusal stays until it has been drawn, whatever was typed behind it.
      if not replace_offer.is_pending(state.file) { state.warning.clear() }
      state.finding = none
    }

    // The question at q can be asked over an open field, from a screen that's too small to show it.
    not state.is_confirming_quit and budget_field.take_key(edit state, event)
  })

  if ui.is_pressed(:up) { state.go(:up) }
  if ui.is_pressed(:down) { state.go(:down) }
  if ui.is_pressed(:left) { state.go(:left) }
  if ui.is_pressed(:right) { state.go(:right) }
  if ui.is_pressed(:char(' ')) or ui.is_pressed(:enter) { state.is_holding = not state.is_holding }
  if ui.is_pressed(:escape) { state.is_holding = false }
  if ui.is_pressed(:tab) { state.step_route(1) }
  if ui.is_pressed(:tab, mods: :shift) { state.step_route(-1) }
  for index in 0..routes.size {
    if ui.is_pressed(:char(Char(u8('1' + index)))) { state.choose_route(index) }
  }

  if ui.is_pressed(:char('t')) { state.prefers_timeline = not state.prefers_timeline }
  if ui.is_pressed(:char('v')) { state.switch_listing(panels) }
  if ui.is_pressed(:char('p')) { state.play_or_pause() }
  if ui.is_pressed(:char(',')) { state.step_write(-1) }
  if ui.is_pressed(:char('.')) { state.step_write(1) }
  if ui.is_pressed(:char('b')) { state.budget_field = BudgetField {} }
  if ui.is_pressed(:char('f')) { state.improve_order() }
  if ui.is_pressed(:char('u')) { state.undo() }
  if ui.is_pressed(:char('s')) { look_or_save(edit state, :save) }
  if replace_offer.is_accepted(state.file) { look_or_save(edit state, :replace) }
}

fn status_line(state: App, panels: Panels) {
  if state.finding is some(finding) { ui.text(" {improve_view.describe(finding)}", style: strong) }
  if not state.warning.is_empty() { ui.text(" {state.warning}", style: alarm) }
  if state.finding is not none or not state.warning.is_empty() { return }

  var hints: List<(Str, Str)> = [
    ("↑↓←→", if state.is_holding { "move" } else { "select" }),
    ("Space", if state.is_holding { "drop" } else { "grab" }),
    ("Tab", "route"),
  ]

  match panels {
    :list_alone(_) => hints.push(("t", "timeline"))
    :timeline_alone(covered) => hints.push(("t", covered.name))
    :both(_) => {}
  }

  hints.extend([("u", "undo"), ("s", "save"), ("q", "quit")])
  look.key_hints(hints)
}

// The status line is full, and at 20 rows the lanes can't spare another. So these are drawn over
// the border that's below a panel's last element.
fn border_hints(panels: Panels) {
  other = panels.next_listing().name
  ui.overlay(:below, () => look.key_hints([("v", other), ("b", "budget"), ("f", "find order")]))
}
