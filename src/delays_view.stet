// The longest delay of every route, and where the time goes on the one that's chosen.
import extra/term_ui as ui
import extra/tui { Run, Style }
import ./app { App }
import ./backward { Pair }
import ./breakdown
import ./controller { Route, RouteIndex, routes }
import ./look { alarm, caution, faint, lane_style, micros, plain, strong }
import ./order { Order }
import ./tracing

pub fn show(state: App, footer: fn()) {
  ui.row(height: :fixed(routes.size + 2), () => {
    list_routes(state, "Longest delay in µs, and its change", tracing.delay, footer)
    ui.panel("{state.route().title()} at its slowest", width: :fill, () => show_legs(state))
  })

  show_backward_pair(state)
}

// A panel with one of each route's times, and its change.
pub fn list_routes(state: App, title: Str, time_of: fn(Order, Route) -> Int?, footer: fn()) {
  ui.panel(title, width: :fixed(41), () => {
    for index, route in routes { route_row(state, index, route, time_of) }
    footer()
  })
}

fn route_row(state: App, index: RouteIndex, route: Route, time_of: fn(Order, Route) -> Int?) {
  title_style = if index == state.route_index {
    Style { bold: true, underline: true }
  } else {
    plain
  }

  has_backward_pair = backward.pairs(state.order).any(pair => pair.is_on(route))
  var runs: List<Run> = [
    Run { text: "{index + 1} ", style: faint },
    Run { text: route.title(), style: title_style },
    Run {
      text: (if has_backward_pair { "▼" } else { "" }).pad_start(20 - route.title().char_count()),
      style: caution,
    },
  ]

  if time_of(state.order, route) is some(time) {
    runs.push(Run { text: time.with_commas().pad_start(8), style: strong })
    if time_of(state.file.baseline().order, route) is some(before) {
      runs.push(change(time - before))
    }
  } else {
    runs.push(Run { text: " overloaded", style: alarm })
  }

  ui.styled_text(runs, wraps: false)
}

fn change(difference: Int) -> Run {
  if difference == 0 { return Run { text: "" } }
  (sign, color) = if difference > 0 { ("+", tui.Color.red) } else { ("-", tui.Color.green) }
  Run { text: "{sign}{difference.abs().with_commas()}".pad_start(9), style: Style { color } }
}

fn show_legs(state: App) {
  route = state.route()
  legs = breakdown.legs(state.order, route) else return ui.text(look.no_delay, style: alarm)

  ui.label(" ".repeat(15) + columns("lane", "waits", "runs"), style: faint)
  for step, leg in legs {
    wait = if step == 0 { "" } else { leg.wait.with_commas() }
    figures = columns(leg.lane.title, wait, leg.run.with_commas())
    is_late = backward.is_late_at(state.order, route, step)
    (mark, style) = if is_late { ("▼", caution) } else { (" ", lane_style(leg.lane)) }
    ui.label("{mark}{leg.routine.title.pad_end(14)}{figures}", style: style)
  }

  age = legs.sum(leg => leg.wait + leg.run)
  ui.label("")
  ui.label(" The reading is {micros(age)} old.", style: strong)
}

fn columns(lane: Str, wait: Str, run: Str) -> Text {
  lane.pad_start(7) + wait.pad_start(7) + run.pad_start(7)
}

pub fn show_backward_pair(state: App) {
  ui.column(height: :fixed(2), () => explain_backward_pair(state))
}

// There's room for one pair, so this prefers the selected routine's, and then the chosen route's.
fn explain_backward_pair(state: App) {
  pairs = backward.pairs(state.order)
  if pairs.is_empty() { return ui.label(" No backward pairs.", style: faint) }

  index = pairs.find_where(pair => pair.has(state.selected))
    else pairs.find_where(pair => pair.is_on(state.route()))
    else 0
  Pair { writer, reader } = pairs[index]
  cycle = micros(state.order.place(reader).lane.period)
  ui.label(
    " ▼ Backward pair {index + 1} of {pairs.size}: {reader.title} runs before {writer.title},",
    style: caution,
  )
  ui.label("   so it gets the {writer.writes.title} a whole cycle of {cycle} late.")
}
