// The delays and their breakdown: some examples, and then comparisons with the processor model.
import ./controller { routes }
import ./order { Move, Order }
import ./processor { Trail }
import ./samples { extreme_orders, orders_after }
import ./sitting { Sitting, down, listed_figures, panel, right, single_spaced, up }

test "a move shows each delay with its change" {
  var sitting = Sitting()
  expect listed_figures(sitting.press(""), "Longest delay")[3] == "10,445"

  screen = sitting.press(" " + down)
  expect listed_figures(screen, "Longest delay")[3] == "1,365 -9,080"
  expect listed_figures(screen, "Longest delay")[0] == "410"

  // With the pedal filter last in the lane, its value is a cycle late, where the torque target was.
  expect listed_figures(sitting.press(" " + up + up + " " + down.repeat(4)), "Longest delay")[3]
    == "8,125 -2,320"
  expect listed_figures(sitting.press(right), "Longest delay")[3].contains(" +")
}

test "the chosen route's delay is broken down into waits and runs" {
  var sitting = Sitting()
  screen = sitting.press("")
  expect screen.contains("Pedal filter    10 ms           180")
  expect screen.contains("Torque demand   10 ms    265    920")
  expect screen.contains("Throttle drive  10 ms  8,815    265")
  expect screen.contains("The reading is 10,445 µs old.")
}

test "any order's list shows each route's own delay, or that it has none" (moves: List<Move>) {
  for order in orders_after(moves) {
    var sitting = Sitting(order)
    figures = listed_figures(sitting.press(""), "Longest delay")
    for index, route in routes {
      delay = tracing.delay(order, route)
      expected = if delay is some(time) { time.with_commas() } else { "overloaded" }
      expect figures[index] == expected
    }
  }
}

// The rows that a breakdown of this trail would have.
fn rows_for(order: Order, trail: Trail) -> List<Text> {
  var rows: List<Text> = ["lane waits runs"]
  for step, run in trail.runs {
    mark = if trail.is_late_at(order, step) { "▼" } else { "" }
    lane = order.place(run.routine).lane
    wait = if step == 0 { "" } else { " {(run.start - trail.runs[step - 1].end).with_commas()}" }
    length = (run.end - run.start).with_commas()
    rows.push("{mark}{run.routine.title} {lane.title}{wait} {length}")
  }

  rows + ["The reading is {trail.age().with_commas()} µs old."]
}

fn expect_breakdowns(order: Order) {
  recording = processor.record(order, 500_000)
  var sitting = Sitting(order)
  for index, route in routes {
    screen = sitting.press("{index + 1}")
    lines = panel(screen, "{route.title()} at its slowest").map(line => single_spaced(line))
    shown = lines.filter(line => not line.is_empty())
    if recording.is_late_on(order, route.routines) {
      expect shown.join(" ") == look.no_delay
      continue
    }

    // Several readings may be equally old, and any of them will do.
    trails = recording.trails(route.routines)
    longest = trails.map(trail => trail.age()).max() else panic("no reading got through")
    slowest = trails.filter(trail => trail.age() == longest)
    expect slowest.map(trail => rows_for(order, trail)).has(shown)

    listed = panel(screen, "Longest delay")[index]
    expect listed.words().has(longest.with_commas())
    expect listed.contains("▼") == shown.any(row => row.starts_with("▼"))
  }
}

test "any order's breakdowns are of the oldest readings that the processor carries" (
  moves: List<Move>,
) {
  set_time_limit(120s)
  for order in orders_after(moves) { expect_breakdowns(order) }
}

test "so are the extreme orders' breakdowns" { expect_breakdowns(each(extreme_orders())) }
