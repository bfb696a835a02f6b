// The field in which the traced route's budget is typed.
import extra/term_ui as ui
import extra/tui { Event, Run }
import ./app { App, BudgetField }
import ./budgets { max_budget, min_budget }
import ./look { alarm, faint, micros, strong }

// A longer number scrolls, to keep its end in sight.
const digits_shown = 32

// Takes every key but Ctrl-C. Returns whether it took this one.
pub fn take_key(edit state: App, event: Event) -> Bool {
  edit field = state.budget_field else return false
  match event {
    :key(:char('c'), :ctrl) => return false
    :key(:char(key), :plain) if key is '0'..='9' => field = BudgetField {
      digits: "{field.digits}{key}",
    }
    :key(:backspace, :plain) => {
      _ = field.digits.pop()
      field.is_refused = false
    }
    :key(:enter, :plain) => state.enter_budget()
    :key(:escape, :plain) => state.budget_field = none
    else => {}
  }

  true
}

pub fn show(state: App, field: BudgetField) {
  ui.dialog("budget", "Budget for {state.route().title()}", () => {
    if state.budgets[state.route_index] is some(budget) {
      ui.label("It's {micros(budget)}. Leave empty to remove it.")
    } else {
      ui.label("It has no budget now.")
    }

    more = if field.digits.size > digits_shown { "…" } else { "" }
    runs: List<Run> = [
      Run { text: "> {more}{field.digits.last_bytes(digits_shown)}", style: strong },
      Run { text: " ", style: tui.Style { reverse: true } },
      Run { text: " µs", style: faint },
    ]

    ui.styled_text(runs, wraps: false)
    if field.is_refused {
      ui.label("Refused: it has to be from {min_budget} to {micros(max_budget)}.", style: alarm)
    }

    look.key_hints([("0-9 Backspace", "edit"), ("Enter", "set"), ("Esc", "cancel")])
  })
}
