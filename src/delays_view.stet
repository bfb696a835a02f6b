// The longest delay of every route, and where the time goes on the one that's chosen.
import extra/term_ui as ui
import ./app { App }
import ./backward
import ./breakdown
import ./look { alarm, caution, faint, lane_style, micros, strong }
import ./routes_view
import ./tracing

pub fn show(state: App, footer: fn()) {
  routes_view.show(state, "Longest delay in µs, and its change", tracing.delay, footer, () => {
    ui.panel("{state.route().title()} at its slowest", width: :fill, () => show_legs(state))
  })
}

fn show_legs(state: App) {
  route = state.route()
  legs = breakdown.legs(state.order, route) else return ui.text(look.no_delay, style: alarm)

  ui.label(" ".repeat(15) + columns("lane", "waits", "runs"), style: faint)
  for step, leg in legs {
    wait = if step == 0 { "" } else { leg.wait.with_commas() }
    figures = columns(leg.lane.title, wait, leg.run.with_commas())
    is_late = backward.is_late_at(state.order, route, step)
    (mark, style) = if is_late { ("▼", caution) } else { (" ", lane_style(leg.lane)) }
    ui.label("{mark}{leg.routine.title.pad_end(14)}{figures}", style: style)
  }

  age = legs.sum(leg => leg.wait + leg.run)
  ui.label("")
  ui.label(" The reading is {micros(age)} old.", style: strong)
}

fn columns(lane: Str, wait: Str, run: Str) -> Text {
  lane.pad_start(7) + wait.pad_start(7) + run.pad_start(7)
}
