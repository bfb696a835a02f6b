// Every route's response time beside its budget, which can take the place of the delays.
import extra/term_ui as ui
import extra/tui { Run }
import ./app { App }
import ./budgets { Budget }
import ./controller { Route, routes }
import ./look { alarm, faint, good, strong }
import ./order { Order }
import ./response
import ./routes_view

pub fn show(state: App, footer: fn()) {
  routes_view.show(state, "Response time in µs, and its change", response.time, footer, () => {
    ui.panel("Budget in µs", width: :fill, () => {
      for index, route in routes { budget_row(state.order, route, state.budgets[index]) }
    })
  })
}

fn budget_row(order: Order, route: Route, budget: Budget?) {
  limit = budget else return ui.label("none".pad_start(10), style: faint)
  (verdict, style) = match budgets.verdict(order, route, limit) {
    :met => ("met", good)
    :missed_by(excess) => ("missed by {excess.with_commas()}", alarm)
    :overloaded => ("missed: overloaded", alarm)
  }

  runs: List<Run> = [
    Run { text: limit.with_commas().pad_start(10), style: strong },
    Run { text: "  {verdict}", style },
  ]

  ui.styled_text(runs, wraps: false)
}
