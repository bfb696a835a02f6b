// The schedule along a time axis, with the runs that carry one reading to the output.
import extra/term_ui as ui
import extra/tui { Frame, Style }
import ./app { App }
import ./backward
import ./controller { Lane }
import ./look { alarm, caution, faint, lane_style, micros, strong }
import ./order { Order }
import ./schedule { Timing }
import ./tracing { Journey }

const label_width = 16
const columns_per_tick = 10
const shades: [Str; 9] = [" ", "▁", "▂", "▃", "▄", "▅", "▆", "▇", "█"]

// Column 0 begins at `start`, and each column covers `scale` microseconds.
data Axis { start: Int, scale: Int, columns: Size }

// The finest round scale that shows all of that time. The axis begins at a tick.
fn Axis.new(from: Int, to: Int, columns: Size) -> Axis {
  require columns > columns_per_tick

  var decade = 1
  loop {
    for scale in [decade, 2 * decade, 5 * decade] {
      start = from - from.floor_mod(scale * columns_per_tick)
      if to - start <= columns * scale { return Axis { start, scale, columns } }
    }

    decade *= 10
  }
}

fn Axis.moment(self, column: Int) -> Int { @start + column * @scale }
fn Axis.column(self, moment: Int) -> Int { (moment - @start).floor_div(@scale) }

pub fn show(state: App) {
  title = "{state.route().title()} on the timeline"
  ui.panel(title, height: :fixed(10), () => {
    journey = state.journey() else return ui.text(look.no_delay, style: alarm)
    ui.canvas((edit frame) => draw(edit frame, state, journey))
  })

  ui.column(height: :fixed(2), () => if state.journey() is some(journey) {
    caption(state, journey)
  })
}

fn draw(edit frame: Frame, state: App, journey: Journey) {
  columns = frame.columns - label_width
  if columns <= columns_per_tick { return frame.put(0, 0, "Too narrow", faint) }

  axis = Axis(journey.read_at(), journey.written_at(), columns)
  for column in 0..columns by columns_per_tick {
    tick = "▏{milliseconds(axis.moment(column))}"
    if column + tick.char_count() <= columns { frame.put(label_width + column, 0, tick, faint) }
  }

  for lane in Lane.all {
    draw_lane(edit frame, 1 + Int(lane), axis, state.order, lane)
  }

  for step in 0..journey.runs.size { draw_step(edit frame, axis, state, journey, step) }
}

fn milliseconds(time: Int) -> Text {
  "{Milliseconds.units(time).text().without_trailing_zeros()} ms"
}

type Milliseconds = Decimal(3)

// The height of each column is how much of its time the lane has the processor.
fn draw_lane(edit frame: Frame, row: Int, axis: Axis, order: Order, lane: Lane) {
  style = if schedule.is_overloaded(order, lane) { alarm } else { lane_style(lane) }
  frame.put(1, row, "{lane.title} lane", style)
  for column in 0..axis.columns {
    used = schedule.time_used(order, lane, axis.moment(column + 1))
      - schedule.time_used(order, lane, axis.moment(column))
    frame.put(label_width + column, row, shades[(8 * used).ceil_div(axis.scale)], style)
  }
}

// Draws a routine's runs, the one that carries the reading, and its value's wait for the next.
fn draw_step(edit frame: Frame, axis: Axis, state: App, journey: Journey, step: Size) {
  row = 1 + Lane.all.size + step
  route = state.route()
  routine = route.routines[step]
  timing = schedule.timing(state.order, routine) else panic("a journey has no overloaded lane")
  frame.put(1, row, routine.title, look.plain)
  for column in 0..axis.columns {
    if is_under_way(timing, axis.moment(column), axis.moment(column + 1)) {
      frame.put(label_width + column, row, "░", faint)
    }
  }

  run = journey.runs[step]
  first = axis.column(run.start)
  last = axis.column(run.end - 1)
  frame.put(label_width + first, row, "█".repeat(last - first + 1), lane_style(timing.lane))

  next = journey.runs.get(step + 1) else return
  waited = axis.column(next.start) - last
  if waited == 0 { return }
  is_late = backward.is_late_at(state.order, route, step + 1)
  line = if is_late { "═".repeat(waited - 1) + "╗" } else { "─".repeat(waited - 1) + "╮" }
  frame.put(label_width + last + 1, row, line, if is_late { caution } else { look.plain })
}

// Whether some run of the routine overlaps that time.
fn is_under_way(timing: Timing, from: Int, to: Int) -> Bool {
  tracing.run_in(timing, tracing.turn_seen(timing, from) + 1).start < to
}

fn caption(state: App, journey: Journey) {
  is_longest = tracing.delay(state.order, state.route()) == journey.age()
  ui.label(
    " Read at {micros(journey.read_at())}, and {micros(journey.age())} old at the output"
      + if is_longest { ", which is the longest." } else { "." },
    style: strong,
  )
  look.key_hints([(",", "earlier write"), (".", "later write")])
}
