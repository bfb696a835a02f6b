// Runs the view with no terminal, for the tests of what's on the screen.
import extra/term_ui as ui
import extra/tui { Frame }
import ./app { App, Request }
import ./controller { routes }
import ./file_state { FileState }
import ./order { Order }
import ./plan { Plan }
import ./playback
import ./view

pub const up = "\x1b[A"
pub const down = "\x1b[B"
pub const right = "\x1b[C"
pub const left = "\x1b[D"

// The keys that give the route with that number a budget.
pub fn budget_keys(number: Int, budget: Int) -> Text { "{number}b{budget}\r" }

// What a terminal sends when that text is pasted.
pub fn pasted(text: Str) -> Text { "\x1b[200~{text}\x1b[201~" }

// The program as someone at a terminal meets it.
pub data Sitting { state: App, session: ui.Session }

pub fn Sitting.new(order: Order = Order.initial(), size: (Int, Int) = (80, 24)) -> Sitting {
  Sitting { state: App("lanes.json", FileState(Plan { order })), session: ui.Session.new(size) }
}

pub fn Sitting.frame(edit self) -> Frame {
  @session.render((edit provider) => with ui.View = edit provider {
    view.show(edit @state, pretend_to_look_or_save)
  })
}

fn pretend_to_look_or_save(edit state: App, request: Request) {
  if request is not :look { state.file.note_saved(state.plan()) }
}

// Returns the text on the screen after these keys.
pub fn Sitting.press(edit self, keys: Str) -> Text {
  @session.send_keys(keys)
  @frame().text()
}

pub fn Sitting.selection(edit self) -> Text { ui.highlighted_text(@frame()) }

// Returns the text on the screen after that much time.
pub fn Sitting.wait(edit self, time: Duration) -> Text {
  for _ in 0..time.ms() / playback.tick.ms() {
    @session.advance(playback.tick)
    _ = @frame()
  }

  @frame().text()
}

// The lines inside the panel whose title begins with that text, without its border.
pub fn panel(screen: Str, title: Str) -> List<Text> {
  lines = screen.lines()
  top = lines.find_where(line => line.contains("╭ {title}")) else panic("there's no {title} panel")
  panels_to_the_left = lines[top].cut_text("╭ {title}").0.count("╭")
  height = lines[top..].find_where(line => line.starts_with("╰")) else panic("it has no bottom")
  lines[top + 1..top + height].map(line => {
    copy line.split_text("│").list()[2 * panels_to_the_left + 1]
  })
}

pub fn single_spaced(line: Str) -> Text { line.words().list().join(" ") }

pub fn last_line(screen: Str) -> Text { (screen.lines().last() else panic("it's blank")).trim() }

// What follows each route's title in the list that has this title, with single spaces.
pub fn listed_figures(screen: Str, list_title: Str) -> List<Text> {
  rows = panel(screen, list_title)
  List.filled_by(routes.size, index => {
    title = "{index + 1} {routes[index].title()}"
    single_spaced((rows[index].strip_prefix(title) else panic("it isn't listed")).replace("▼", ""))
  })
}
