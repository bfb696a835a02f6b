// The schedule along a time axis, with the runs that carry one reading to the output.
import extra/term_ui as ui
import extra/tui { Frame, Style }
import ./app { App }
import ./backward
import ./controller { Lane }
import ./look { alarm, caution, faint, lane_style, micros, strong }
import ./order { Order }
import ./playback { Playhead }
import ./schedule { Timing }
import ./tracing { Journey }

const label_width = 16
const columns_per_tick = 10
const shades: [Str; 9] = [" ", "▁", "▂", "▃", "▄", "▅", "▆", "▇", "█"]

// Column 0 begins at `start`, and each column covers `scale` microseconds.
data Axis { start: Int, scale: Int, columns: Size }

// The finest round scale that shows all of that time. The axis begins at a tick.
fn Axis.new(from: Int, to: Int, columns: Size) -> Axis {
  require columns > columns_per_tick

  var decade = 1
  loop {
    for scale in [decade, 2 * decade, 5 * decade] {
      start = from - from.floor_mod(scale * columns_per_tick)
      if to - start <= columns * scale { return Axis { start, scale, columns } }
    }

    decade *= 10
  }
}

fn Axis.moment(self, column: Int) -> Int { @start + column * @scale }
fn Axis.column(self, moment: Int) -> Int { (moment - @start).floor_div(@scale) }

pub fn show(state: App, footer: fn()) {
  title = "{state.route().title()} on the timeline"
  ui.panel(title, height: :fixed(10), () => {
    ui.column(height: :fill, () => {
      journey = state.journey() else return ui.text(look.no_delay, style: alarm)
      ui.canvas((edit frame) => draw(edit frame, state, journey))
    })

    footer()
  })

  ui.column(height: :fixed(2), () => if state.journey() is some(journey) {
    caption(state, journey)
  })
}

fn draw(edit frame: Frame, state: App, journey: Journey) {
  columns = frame.columns - label_width
  axis = Axis(journey.read_at(), journey.written_at(), columns)
  for column in 0..columns by columns_per_tick {
    tick = "▏{milliseconds(axis.moment(column))}"
    if column + tick.char_count() <= columns { frame.put(label_width + column, 0, tick, faint) }
  }

  for lane in Lane.all { draw_lane(edit frame, axis, state.order, lane) }

  for step in 0..journey.runs.size { draw_step(edit frame, axis, state, journey, step) }
  if state.playhead() is some(playhead) {
    column = label_width + axis.column(playhead.moment)
    for lane in Lane.all { frame.put(column, lane_row(lane), "┃", caution) }
    frame.put(column, step_row(playhead.stage.step), "●", Style { ..caution, reverse: true })
  }
}

fn milliseconds(time: Int) -> Text {
  "{Milliseconds.units(time).text().without_trailing_zeros()} ms"
}

type Milliseconds = Decimal(3)

// The axis is in row 0, with the lanes below it, and then the route's routines.
fn lane_row(lane: Lane) -> Int { 1 + Int(lane) }
fn step_row(step: Size) -> Int { 1 + Lane.all.size + step }

// The height of each column is how much of its time the lane has the processor.
fn draw_lane(edit frame: Frame, axis: Axis, order: Order, lane: Lane) {
  row = lane_row(lane)
  style = if schedule.is_overloaded(order, lane) { alarm } else { lane_style(lane) }
  frame.put(1, row, "{lane.title} lane", style)
  for column in 0..axis.columns {
    used = schedule.time_used(order, lane, axis.moment(column + 1))
      - schedule.time_used(order, lane, axis.moment(column))
    frame.put(label_width + column, row, shades[(8 * used).ceil_div(axis.scale)], style)
  }
}

// Draws a routine's runs, the one that carries the reading, and its value's wait for the next.
fn draw_step(edit frame: Frame, axis: Axis, state: App, journey: Journey, step: Size) {
  row = step_row(step)
  route = state.route()
  routine = route.routines[step]
  timing = schedule.timing(state.order, routine) else panic("a journey has no overloaded lane")
  frame.put(1, row, routine.title, look.plain)
  for column in 0..axis.columns {
    if is_under_way(timing, axis.moment(column), axis.moment(column + 1)) {
      frame.put(label_width + column, row, "░", faint)
    }
  }

  run = journey.runs[step]
  first = axis.column(run.start)
  last = axis.column(run.end - 1)
  frame.put(label_width + first, row, "█".repeat(last - first + 1), lane_style(timing.lane))

  next = journey.runs.get(step + 1) else return
  waited = axis.column(next.start) - last
  if waited == 0 { return }
  is_late = backward.is_late_at(state.order, route, step + 1)
  line = if is_late { "═".repeat(waited - 1) + "╗" } else { "─".repeat(waited - 1) + "╮" }
  frame.put(label_width + last + 1, row, line, if is_late { caution } else { look.plain })
}

// Whether some run of the routine overlaps that time.
fn is_under_way(timing: Timing, from: Int, to: Int) -> Bool {
  tracing.run_in(timing, tracing.turn_seen(timing, from) + 1).start < to
}

fn caption(state: App, journey: Journey) {
  if state.playhead() is some(playhead) {
    ui.label(commentary(state, journey, playhead), style: strong)
  } else {
    ui.label(summary(state, journey), style: strong)
  }

  action = if state.playback is :playing(_) { "pause" } else { "play" }
  look.key_hints([("p", action), (",", "earlier write"), (".", "later write")])
}

fn summary(state: App, journey: Journey) -> Text {
  is_longest = tracing.delay(state.order, state.route()) == journey.age()
  " Read at {micros(journey.read_at())}, and {micros(journey.age())} old at the output"
    + if is_longest { ", which is the longest." } else { "." }
}

fn commentary(state: App, journey: Journey, playhead: Playhead) -> Text {
  route = state.route()
  step = playhead.stage.step
  routine = route.routines[step]
  activity = if not playhead.stage.is_waiting {
    "{routine.title} is working out {routine.writes.phrase()}"
  } else if backward.is_late_at(state.order, route, step + 1) {
    "{route.routines[step + 1].title} has already run, so it waits for the next cycle"
  } else {
    "the {routine.writes.title} waits for {route.routines[step + 1].title}"
  }

  "{micros(playhead.moment - journey.read_at()).pad_start(11)} old: {activity}."
}
