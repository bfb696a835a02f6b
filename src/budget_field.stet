// The field in which the traced route's budget is typed.
import unicode
import extra/term_ui as ui
import extra/tui { Event, Run }
import ./app { App, BudgetField }
import ./budgets { max_budget, min_budget }
import ./look { alarm, faint, micros, strong }

// A longer text scrolls, to keep its end in sight.
const columns_shown = 33

// Takes every paste, and every key but Ctrl-C. Returns whether it took this one.
pub fn take_key(edit state: App, event: Event) -> Bool {
  edit field = state.budget_field else return false
  match event {
    :key(:char('c'), :ctrl) => return false
    :key(:char(key), :plain) => add(edit field, key)
    :paste(text) => for char in text.replace("\r\n", "\n").chars {
      add(edit field, if char is '\t' | '\r' | '\n' { ' ' } else { char })
    }
    :key(:backspace, :plain) => {
      _ = field.text.pop()
      field.is_refused = false
    }
    :key(:enter, :plain) => state.enter_budget()
    :key(:escape, :plain) => state.budget_field = none
    else => {}
  }

  true
}

// No character is skipped, since what's left could be another number. One that can't be seen, or
// isn't safe to draw, goes in as a mark.
fn add(edit field: BudgetField, char: Char) {
  needs_mark = char.is_unsafe_to_print() or unicode.is_default_ignorable(char)
  field.text.push_char(if needs_mark { '\u{fffd}' } else { char })
  field.is_refused = false
}

pub fn show(state: App, field: BudgetField) {
  ui.dialog("budget", "Budget for {state.route().title()}", () => {
    if state.budgets[state.route_index] is some(budget) {
      ui.label("It's {micros(budget)}. Leave empty to remove it.")
    } else {
      ui.label("It has no budget now.")
    }

    runs: List<Run> = [
      Run { text: "> {unicode.truncate_start(field.text, columns_shown)}", style: strong },
      Run { text: " ", style: tui.Style { reverse: true } },
      Run { text: " µs", style: faint },
    ]

    ui.styled_text(runs, wraps: false)
    if field.is_refused {
      ui.label(
        "Refused: enter whole µs from {min_budget} to {max_budget.with_commas()}.",
        style: alarm,
      )
    }

    look.key_hints([("0-9 Backspace", "edit"), ("Enter", "set"), ("Esc", "cancel")])
  })
}
