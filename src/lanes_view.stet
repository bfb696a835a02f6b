// The three lanes, side by side, each with its load and its routines.
import extra/term_ui as ui
import extra/tui { Frame, Run, Style }
import ./app { App }
import ./backward
import ./controller { Lane, Routine }
import ./look { alarm, caution, faint, lane_style, micros, percent, plain, strong }
import ./order { Order }
import ./schedule

pub fn show(state: App) {
  ui.row(height: :fill, () => for lane in Lane.all { lane_panel(state, lane) })
  wiring(state.selected)
}

fn lane_panel(state: App, lane: Lane) {
  title = "{lane.title} · load {percent(schedule.load(state.order, lane))}"
  border = if schedule.is_overloaded(state.order, lane) { alarm } else { lane_style(lane) }
  ui.panel(title, width: :fill, height: :fill, border_style: border, () => {
    ui.canvas(height: :fixed(1), (edit frame) => draw_gauge(edit frame, state.order, lane))
    ui.canvas((edit frame) => draw_routines(edit frame, state, lane))
  })
}

// Shows how much of its period the lane needs, interruptions included.
fn draw_gauge(edit frame: Frame, order: Order, lane: Lane) {
  finish = schedule.finish_time(order, lane)
    else return frame.put(0, 0, " OVERLOADED".pad_end(frame.columns), Style {
      ..alarm,
      reverse: true,
    })

  if order.routines(lane).is_empty() { return frame.put(1, 0, "empty", faint) }

  caption = " ends {micros(finish)} "
  width = max(frame.columns - caption.char_count() - 1, 0)
  filled = (finish * width).ceil_div(lane.period)
  frame.put_row(1, 0, [
    Run { text: "━".repeat(filled), style: lane_style(lane) },
    Run { text: "─".repeat(width - filled), style: faint },
    Run { text: caption },
  ])
}

fn draw_routines(edit frame: Frame, state: App, lane: Lane) {
  routines = state.order.routines(lane)

  // A lane that's too long scrolls to keep the selection in the middle.
  centered = (routines.find(state.selected) else 0) - frame.rows / 2
  first = max(min(centered, routines.size - frame.rows), 0)
  for row, routine in routines[first..].first_items(frame.rows) {
    draw_routine(edit frame, row, state, routine)
  }

  if first > 0 { frame.put(frame.columns - 1, 0, "↑", strong) }
  if first + frame.rows < routines.size {
    frame.put(frame.columns - 1, frame.rows - 1, "↓", strong)
  }
}

fn draw_routine(edit frame: Frame, row: Int, state: App, routine: Routine) {
  is_selected = routine == state.selected
  is_held = is_selected and state.is_holding
  style = Style {
    reverse: is_selected,
    bold: is_held,
    color: if is_held { :yellow } else { :usual },
  }

  cost = "{routine.cost.with_commas()} "
  frame.put(0, row, " ".repeat(frame.columns), style)
  frame.put(frame.columns - cost.size, row, cost, style)
  frame.put(0, row, if is_held { "»" } else { " " }, style)
  frame.put(2, row, routine.title, style)
  mark_style = if is_selected { style } else { caution }
  frame.put(1, row, backward_mark(state.order, routine), mark_style)
}

// Points the way that the routine would have to move to mend its backward pairs.
fn backward_mark(order: Order, routine: Routine) -> Str {
  pairs = backward.pairs(order)
  match (pairs.any(pair => pair.reader == routine), pairs.any(pair => pair.writer == routine)) {
    (true, true) => "◆"
    (true, false) => "▼"
    (false, true) => "▲"
    (false, false) => " "
  }
}

fn wiring(routine: Routine) {
  inputs = routine.reads.map(value => value.phrase()).join(", ")
  runs: List<Run> = [
    Run { text: " {routine.title}", style: strong },
    Run { text: " reads ", style: faint },
    Run { text: inputs },
    Run { text: " and writes ", style: faint },
    Run { text: routine.writes.phrase() },
  ]

  ui.styled_text(runs, wraps: false)
}
