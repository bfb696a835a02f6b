// The response time of every route, which can take the place of the delays.
import extra/term_ui as ui
import ./app { App }
import ./controller { routes }
import ./delays_view
import ./response

pub fn show(state: App, footer: fn()) {
  ui.row(height: :fixed(routes.size + 2), () => {
    delays_view.list_routes(state, "Response time in µs, and its change", response.time, footer)
  })

  delays_view.show_backward_pair(state)
}
