// What the delays and the response times share: a list with a time for each route and its change,
// room for a panel beside that, and a backward pair's explanation below.
import extra/term_ui as ui
import extra/tui { Run, Style }
import ./app { App }
import ./backward { Pair }
import ./controller { Route, RouteIndex, routes }
import ./look { alarm, caution, faint, micros, plain, strong }
import ./order { Order }

pub fn show(state: App, title: Str, time_of: fn(Order, Route) -> Int?, footer: fn(), beside: fn()) {
  ui.row(height: :fixed(routes.size + 2), () => {
    ui.panel(title, width: :fixed(41), () => {
      for index, route in routes { route_row(state, index, route, time_of) }
      footer()
    })

    beside()
  })

  ui.column(height: :fixed(2), () => explain_backward_pair(state))
}

fn route_row(state: App, index: RouteIndex, route: Route, time_of: fn(Order, Route) -> Int?) {
  title_style = if index == state.route_index {
    Style { bold: true, underline: true }
  } else {
    plain
  }

  has_backward_pair = backward.pairs(state.order).any(pair => pair.is_on(route))
  var runs: List<Run> = [
    Run { text: "{index + 1} ", style: faint },
    Run { text: route.title(), style: title_style },
    Run {
      text: (if has_backward_pair { "▼" } else { "" }).pad_start(20 - route.title().char_count()),
      style: caution,
    },
  ]

  if time_of(state.order, route) is some(time) {
    runs.push(Run { text: time.with_commas().pad_start(8), style: strong })
    if time_of(state.file.baseline().order, route) is some(before) {
      runs.push(change(time - before))
    }
  } else {
    runs.push(Run { text: " overloaded", style: alarm })
  }

  ui.styled_text(runs, wraps: false)
}

fn change(difference: Int) -> Run {
  if difference == 0 { return Run { text: "" } }
  (sign, color) = if difference > 0 { ("+", tui.Color.red) } else { ("-", tui.Color.green) }
  Run { text: "{sign}{difference.abs().with_commas()}".pad_start(9), style: Style { color } }
}

// There's room for one pair, so this prefers the selected routine's, and then the chosen route's.
fn explain_backward_pair(state: App) {
  pairs = backward.pairs(state.order)
  if pairs.is_empty() { return ui.label(" No backward pairs.", style: faint) }

  index = pairs.find_where(pair => pair.has(state.selected))
    else pairs.find_where(pair => pair.is_on(state.route()))
    else 0
  Pair { writer, reader } = pairs[index]
  cycle = micros(state.order.place(reader).lane.period)
  ui.label(
    " ▼ Backward pair {index + 1} of {pairs.size}: {reader.title} runs before {writer.title},",
    style: caution,
  )
  ui.label("   so it gets the {writer.writes.title} a whole cycle of {cycle} late.")
}
