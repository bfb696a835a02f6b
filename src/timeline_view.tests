// The timeline and its playback. After some examples, every cell is compared with what the
// processor model did in that column's time.
import ./controller { Route, RouteIndex, routes }
import ./order { Move }
import ./processor { Execution, Recording, Trail }
import ./samples { extreme_orders, order_with, orders_after }
import ./sitting { Sitting, down, panel }

test "the timeline shows the lanes taking turns, and a backward pair's long wait" {
  var sitting = Sitting()
  expect sitting.press("t").contains("""
    │ 1 ms lane      ██▄  ██▄  ██▄  ██▄  ██▄  ██▄  ██▄  ██▄  ██▄  ██▄  ██▄  ██▄  ██│
    │ 10 ms lane       ▅██  ▅██  ▅██  ▅▆                                 ▅██  ▅██  │
    │ 100 ms lane                                                                  │
    │ Pedal filter     ██╮                                               ░░        │
    │ Torque demand      ██████═══════════════════════════════════════════╗░░░░░░  │
    │ Throttle drive    ░░                                                ██       │
    """)
  expect sitting.press("").contains("▏90 ms    ▏92 ms")
  expect sitting.press("").contains("Read at 90,495 µs, and 10,445 µs old at the output, which is")
  expect sitting.press("t").contains("Longest delay")
}

test "the timeline steps through the output's writes, and a move goes back to the slowest" {
  var sitting = Sitting()
  expect sitting.press("5.").contains("2,635 µs old at the output.")
  expect sitting.press(",,").contains("10,635 µs old at the output.")
  expect sitting.press(" " + down).contains("11,635 µs old at the output, which is the longest.")
}

test "the chosen write stays through a budget and its undo, and f goes back to the slowest" {
  var sitting = Sitting()
  for keys in ["5.", "b20000\r", "u"] {
    expect sitting.press(keys).contains("Read at 1,860 µs, and 2,635 µs old at the output.")
  }

  expect sitting.press("f")
    .contains("Read at 91,860 µs, and 11,635 µs old at the output, which is the longest.")
}

test "the timeline has no journey through an overloaded lane" {
  var sitting = Sitting(order_with([:heat_model], []))
  expect sitting.press("t.").contains("passes through an overloaded lane")
}

test "p plays a reading through to the output, and pauses it" {
  var sitting = Sitting()
  expect sitting.press("p").contains("0 µs old: Pedal filter is working out pedal travel.")
  expect sitting.wait(1500ms).contains("180 µs old: the pedal travel waits for Torque demand.")
  expect sitting.wait(3s).contains("1,365 µs old: Throttle drive has already run, so it waits")

  paused = sitting.press("p")
  expect paused.contains("●") and sitting.wait(2s) == paused

  _ = sitting.press("p")
  expect sitting.wait(3s).contains("10,445 µs old at the output")
  expect sitting.state.playback is :stopped
}

test "a move, another route or another write stops the playback" {
  var sitting = Sitting()
  _ = sitting.press("p")
  _ = sitting.wait(1s)
  expect not sitting.press(each(" " + down, "\t", ".")).contains("●")
  expect sitting.state.playback is :stopped
}

// At 80 columns, the coarsest axis ends at 620 ms.
const recording_length = 700_000

// The microseconds that one column of the screen stands for.
data Span { from: Int, to: Int }

fn Span.has(self, moment: Int) -> Bool { @from <= moment < @to }
fn Span.overlaps(self, run: Execution) -> Bool { run.start < @to and @from < run.end }

// Reads the axis as the engineer would, from its labels.
fn spans_of(axis_row: Str) -> List<Span> {
  cells = axis_row.char_list()[label_width..]
  ticks = axis_row.split_text("▏").list()[1..].map(label => {
    ms = label.trim().trim_suffix(" ms").to_float() else panic("a label isn't a time")
    (ms * 1_000.0).round().to_int() else panic("a label is out of range")
  })

  scale = (ticks[1] - ticks[0]) / 10
  for at, tick in ticks {
    expect cells[10 * at] == '▏' and tick == ticks[0] + 10 * at * scale
  }

  List.filled_by(cells.size, column => {
    Span { from: ticks[0] + column * scale, to: ticks[0] + (column + 1) * scale }
  })
}

fn lane_cell(recording: Recording, lane: Lane, span: Span) -> Str {
  used = recording.owners[span.from..span.to].count(owner => owner == lane)
  [" ", "▁", "▂", "▃", "▄", "▅", "▆", "▇", "█"][(8 * used).ceil_div(span.to - span.from)]
}

fn step_cell(order: Order, trail: Trail, step: Int, all_runs: [Execution], span: Span) -> Str {
  run = trail.runs[step]
  if span.overlaps(run) { return "█" }

  if trail.runs.get(step + 1) is some(next) and run.end <= span.from <= next.start {
    if trail.is_late_at(order, step + 1) {
      return if span.has(next.start) { "╗" } else { "═" }
    }

    return if span.has(next.start) { "╮" } else { "─" }
  }

  if all_runs.any(other => span.overlaps(other)) { "░" } else { " " }
}

fn expect_drawn(screen: Str, order: Order, recording: Recording, route: Route, trail: Trail) {
  rows = panel(screen, "{route.title()} on the timeline")
  spans = spans_of(rows[0])
  expect spans[0].from <= trail.read_at() and trail.written_at() <= spans[spans.size - 1].to

  for at, lane in Lane.all {
    cells = spans.map(span => lane_cell(recording, lane, span))
    expect rows[1 + at] == " {lane.title} lane".pad_end(label_width) + cells.join("")
  }

  for step, routine in route.routines {
    all_runs = recording.executions.filter(run => run.routine == routine)
    cells = spans.map(span => step_cell(order, trail, step, all_runs, span))
    expect rows[4 + step] == " {routine.title}".pad_end(label_width) + cells.join("")
  }
}

fn summary_of(trail: Trail) -> Text {
  "Read at {trail.read_at().with_commas()} µs, and {trail.age().with_commas()} µs old at the output"
}

// Checks the timeline of the slowest write, and then of the one that's `writes` later.
fn expect_timeline(order: Order, recording: Recording, index: Int, writes: Int, columns: Int = 80) {
  route = routes[index]
  var sitting = Sitting(order, (columns, 24))
  screen = sitting.press("t{index + 1}")
  if recording.is_late_on(order, route.routines) {
    expect screen.contains(look.no_delay) and not screen.contains("Read at")
    return
  }

  trails = recording.trails(route.routines).filter(trail => trail.read_at() < 100_000)
  longest = trails.map(trail => trail.age()).max()
  slowest = trails.find_where(trail => screen.contains(summary_of(trail)))
    else panic("the processor carries no such reading:\n{screen}")
  expect longest == trails[slowest].age() and screen.contains("which is the longest")
  expect_drawn(screen, order, recording, route, trails[slowest])

  key = if writes < 0 { "," } else { "." }
  stepped = sitting.press(key.repeat(writes.abs()))
  trail = trails[(slowest + writes).floor_mod(trails.size)]
  expect stepped.contains(summary_of(trail))
  expect stepped.contains("which is the longest") == (longest == trail.age())
  expect_drawn(stepped, order, recording, route, trail)
  expect_playback(edit sitting, order, trail)
}

// Playback passes through each run and wait of the trail, and ends at the output.
fn expect_playback(edit sitting: Sitting, order: Order, trail: Trail) {
  var stages = List<(Int, Int, Text)>()
  for step, run in trail.runs {
    stages.push((step, run.start, "{run.routine.title} is working out"))
    next = trail.runs.get(step + 1) else break
    if trail.is_late_at(order, step + 1) and next.start > run.end {
      stages.push((step, run.end, "{next.routine.title} has already run"))
    } else if next.start > run.end {
      stages.push((step, run.end, "the {run.routine.writes.title} waits for {next.routine.title}."))
    }
  }

  _ = sitting.press("p")
  for (step, start, activity) in stages {
    screen = sitting.press("")
    expect screen.contains(" {(start - trail.read_at()).with_commas()} µs old: {activity}")

    rows = panel(screen, sitting.state.route().title())
    column = spans_of(rows[0]).find_where(span => span.has(start))
    expect rows[4 + step].char_list()[label_width..].find('●') == column
    for _ in 0..30 { sitting.state.advance_playback() }
  }

  expect sitting.press("").contains(summary_of(trail))
}

// The output is written at most 100 times in a pattern, so this can go all the way round.
type Writes = Int where -101 <= it <= 101

test "any order's timeline shows a reading that the processor really carries" (
  moves: List<Move>,
  index: RouteIndex,
  writes: Writes,
) {
  set_time_limit(120s)
  for order in orders_after(moves) {
    expect_timeline(order, processor.record(order, recording_length), index, writes)
  }
}

test "so does the timeline of each route of the extreme orders" {
  order = each(extreme_orders())
  recording = processor.record(order, recording_length)
  for index in 0..routes.size { expect_timeline(order, recording, index, -1) }
}

test "a wider screen's timeline is just as true, down to a microsecond for each column" {
  set_time_limit(120s)
  order = each([Order.initial()] + extreme_orders())
  recording = processor.record(order, 1_000_000)
  for columns in [97, 160, 450] {
    for index in 0..routes.size { expect_timeline(order, recording, index, 1, columns) }
  }
}
