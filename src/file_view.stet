// What the screen says about the file: its status in the title, and the question at q.
import extra/term_ui as ui
import extra/tui { Style }
import ./app { App, Request }
import ./file_state { Detail, Status }
import ./look { alarm, caution, faint }
import ./replace_offer

pub table title_for(status: Status) -> (Str, Style) {
  :changed_elsewhere                  => ("R replaces what something else wrote", alarm)
  :removed                            => ("file removed", alarm)
  :unreadable(_)                      => ("file can't be read", alarm)
  :save_failed(some(:stale_figures))  => ("not saved · figures out of date", alarm)
  :save_failed(_)                     => ("not saved", alarm)
  :plan_changed(some(:stale_figures)) => ("changed · figures out of date", caution)
  :plan_changed(_)                    => ("changed", caution)
  :out_of_date                        => ("figures out of date", caution)
  :no_file_yet                        => ("not saved yet", faint)
  :saved                              => ("saved", faint)
}

// Why q asks, if the reason isn't just a new order.
fn reason_to_ask(status: Status) -> Text? {
  match status {
    :changed_elsewhere => "Something else changed the file."
    :removed => "The file was removed."
    :unreadable(reason) => "The file can't be read: {reason}."
    :save_failed(detail) | :plan_changed(detail) => describe(try detail)
    :out_of_date => describe(:stale_figures)
    :no_file_yet | :saved => none
  }
}

table describe(detail: Detail) -> Text {
  :stale_figures => "The file has figures out of date."
  :new_budgets   => "The budgets have changed."
}

pub fn quit_or_ask(edit state: App, look_or_save: fn(edit App, Request)) {
  look_or_save(edit state, :look)
  if state.needs_saving() { state.is_confirming_quit = true } else { ui.quit() }
}

pub fn show_question(
  edit state: App,
  offers_to_replace: Bool,
  look_or_save: fn(edit App, Request),
) {
  ui.dialog("quit", "Save the new order before quitting?", () => {
    if reason_to_ask(state.file_status()) is some(reason) { ui.text(reason, style: alarm) }
    if offers_to_replace {
      ui.text("R replaces the file.", style: alarm)
      if replace_offer.is_accepted(state.file) { save_and_quit(edit state, :replace, look_or_save) }
    }

    // It isn't suggested where it would be refused.
    if ui.is_pressed(:char('s'), help: if state.file.theirs() is none { "save" } else { "" }) {
      save_and_quit(edit state, :save, look_or_save)
    }

    if ui.is_pressed(:char('d'), help: "discard") { ui.quit() }
    if ui.is_pressed(:escape, help: "go back") { state.is_confirming_quit = false }
    ui.key_help()
  })
}

fn save_and_quit(edit state: App, request: Request, look_or_save: fn(edit App, Request)) {
  state.is_confirming_quit = false
  look_or_save(edit state, request)
  if not state.needs_saving() { ui.quit() }
}
