import ./controller
import ./order { Order }
import ./samples { Move, order_after, order_with, orders_after, workable_order_after }
import ./schedule
import ./sitting { Sitting, budget_keys, down, left, listed_figures, right, up }
import ./tracing

test "each lane shows its load and when it ends" {
  var sitting = Sitting()
  screen = sitting.press("")
  for text in ["1 ms · load 49.5%", "10 ms · load 17.55%", "100 ms · load 4.77%", "ends 3,735 µs"] {
    expect screen.contains(text)
  }

  expect not screen.contains("OVERLOADED")
}

test "the arrows select a routine, and its inputs and output are shown" {
  var sitting = Sitting()
  screen = sitting.press(down + left)
  expect screen.contains("Spark timing reads engine speed, knock level and writes the Spark output")
  expect sitting.selection().contains("Spark timing") and sitting.state.order == Order.initial()
}

test "the selection stops at the edges, and skips an empty lane" {
  var sitting = Sitting(order_with([:crank_decode], []))
  _ = sitting.press(left + left + up + down)
  expect sitting.state.selected == :crank_decode
  _ = sitting.press(right + right)
  expect sitting.state.selected == :knock_detect
}

test "a routine that's grabbed moves with the arrows until it's dropped" {
  var sitting = Sitting()
  _ = sitting.press(" " + right + up + up + " " + down)
  expect sitting.state.order.routines(:slow)
    == [:throttle_drive, :lambda_control, :heat_model, :fan_control]
  expect sitting.state.selected == :lambda_control
}

test "Enter grabs and drops, as Space does" {
  var sitting = Sitting()
  screen = sitting.press("\r" + down + "\r" + down)
  expect sitting.state.order.routines(:medium)
    == [:pedal_filter, :torque_demand, :throttle_drive, :air_model, :fuel_dose]
  expect sitting.selection().contains("Air model") and not screen.contains("»")
  expect listed_figures(screen, "Longest delay")[3] == "1,365 -9,080"
}

test "a routine can be moved into an empty lane" {
  var sitting = Sitting(order_with([], []))
  _ = sitting.press(" " + left)
  expect sitting.state.order.routines(:medium) == [:throttle_drive]
}

test "u takes back one move at a time, and a move that went nowhere doesn't count" {
  var sitting = Sitting()
  _ = sitting.press(" " + left + left + up + up + " " + right + "u")
  expect sitting.state.order.routines(:fast)[1] == :throttle_drive
  expect sitting.state.selected == :throttle_drive
  _ = sitting.press("u")
  expect sitting.state.order == Order.initial()
  _ = sitting.press("u")
  expect sitting.state.order == Order.initial()
}

test "undoing another routine's move drops the one that's held" {
  var sitting = Sitting()
  expect sitting.press(" " + down + " " + right + " ").contains("» Fan control")
  undone = sitting.press("u")
  expect sitting.state.order == Order.initial() and sitting.state.selected == :throttle_drive

  _ = sitting.press(left)
  expect sitting.state.order == Order.initial() and sitting.state.selected == :knock_detect
  expect not undone.contains("»")
  _ = sitting.press("q")
  expect sitting.session.has_quit()
}

test "undoing the held routine's own move, a budget or an f leaves it held" {
  var sitting = Sitting()
  expect sitting.press(" " + down + down + "u").contains("» Throttle drive")
  expect sitting.state.order.routines(:medium)[2] == :throttle_drive
  _ = sitting.press(up)
  expect sitting.state.order == Order.initial()
  expect sitting.press(each(budget_keys(8, 30_000), "f") + "u").contains("»▼Throttle drive")
}

test "a long lane scrolls to the selection" {
  var sitting = Sitting(order_with([], []), (80, 24))
  expect sitting.press(down.repeat(9)).contains("↑│")
  expect sitting.selection().contains("Fan control")
}

test "an overloaded lane is marked, and so are the lanes that it starves" {
  var sitting = Sitting()
  screen = sitting.press(down + down + " " + left)
  expect screen.contains("1 ms · load 100%") and screen.count("OVERLOADED") == 3
  expect not sitting.press("u").contains("OVERLOADED")
}

test "each overloaded lane of any order is marked in its own panel" (moves: List<Move>) {
  for order in orders_after(moves) {
    var sitting = Sitting(order)
    gauges = sitting.press("").lines()[2].split_text("││").list()
    for lane in controller.Lane.all {
      expect gauges[Int(lane)].contains("OVERLOADED") == schedule.is_overloaded(order, lane)
    }
  }
}

test "a move shows each delay with its change" {
  var sitting = Sitting()
  expect listed_figures(sitting.press(""), "Longest delay")[3] == "10,445"

  screen = sitting.press(" " + down)
  expect listed_figures(screen, "Longest delay")[3] == "1,365 -9,080"
  expect listed_figures(screen, "Longest delay")[0] == "410"

  // With the pedal filter last in the lane, its value is a cycle late, where the torque target was.
  expect listed_figures(sitting.press(" " + up + up + " " + down.repeat(4)), "Longest delay")[3]
    == "8,125 -2,320"
  expect listed_figures(sitting.press(right), "Longest delay")[3].contains(" +")
}

test "the chosen route's delay is broken down into waits and runs" {
  var sitting = Sitting()
  screen = sitting.press("")
  expect screen.contains("Pedal filter    10 ms           180")
  expect screen.contains("Torque demand   10 ms    265    920")
  expect screen.contains("Throttle drive  10 ms  8,815    265")
  expect screen.contains("The reading is 10,445 µs old.")
}

test "Tab, Shift-Tab and the digits choose a route" {
  var sitting = Sitting()
  expect sitting.press("\t").contains("Airflow → Injector at its slowest")
  expect sitting.press("8\t").contains("Crank → Spark at its slowest")
  expect sitting.press("\x1b[Z").contains("Coolant → Fan at its slowest")
}

test "any order's list shows each route's own delay, or that it has none" (moves: List<Move>) {
  for order in orders_after(moves) {
    var sitting = Sitting(order)
    figures = listed_figures(sitting.press(""), "Longest delay")
    for index, route in routes {
      delay = tracing.delay(order, route)
      expected = if delay is some(time) { time.with_commas() } else { "overloaded" }
      expect figures[index] == expected
    }
  }
}

test "a backward pair is marked and explained until it's mended" {
  var sitting = Sitting()
  screen = sitting.press("")
  expect screen.contains("▼Throttle drive     265") and screen.contains("▲Torque demand")
  expect screen.contains("Pedal → Throttle   ▼") and screen.contains("▼Throttle drive  10 ms")
  expect screen.contains("Backward pair 1 of 1: Throttle drive runs before Torque demand,")
  expect screen.contains("so it gets the torque target a whole cycle of 10,000 µs late.")

  mended = sitting.press(" " + down)
  expect mended.contains("No backward pairs.") and not mended.contains("▼")
}

test "of several backward pairs, the selected routine's is explained, or else the route's" {
  fast: List<controller.Routine> = [:spark_timing, :crank_decode, :knock_detect]
  var sitting = Sitting(order_with(fast, [:throttle_drive, :torque_demand, :pedal_filter]))
  screen = sitting.press("")
  expect screen.contains("Throttle drive runs before Torque demand")
  expect screen.contains("◆Torque demand")

  expect sitting.press(left + down + down).contains("Spark timing runs before Knock detect")
  expect sitting.press(right + right + down.repeat(5) + "1")
    .contains("Spark timing runs before Crank decode")
}

test "changes are counted from the last save" {
  var sitting = Sitting()
  expect listed_figures(sitting.press(" " + down + "s"), "Longest delay")[3] == "1,365"
  screen = sitting.press("u")
  expect listed_figures(screen, "Longest delay")[3] == "10,445 +9,080"
    and screen.contains("· changed")
}

test "the timeline shows the lanes taking turns, and a backward pair's long wait" {
  var sitting = Sitting()
  expect sitting.press("t").contains("""
    │ 1 ms lane      ██▄  ██▄  ██▄  ██▄  ██▄  ██▄  ██▄  ██▄  ██▄  ██▄  ██▄  ██▄  ██│
    │ 10 ms lane       ▅██  ▅██  ▅██  ▅▆                                 ▅██  ▅██  │
    │ 100 ms lane                                                                  │
    │ Pedal filter     ██╮                                               ░░        │
    │ Torque demand      ██████═══════════════════════════════════════════╗░░░░░░  │
    │ Throttle drive    ░░                                                ██       │
    """)
  expect sitting.press("").contains("▏90 ms    ▏92 ms")
  expect sitting.press("").contains("Read at 90,495 µs, and 10,445 µs old at the output, which is")
  expect sitting.press("t").contains("Longest delay")
}

test "the timeline steps through the output's writes, and a move goes back to the slowest" {
  var sitting = Sitting()
  expect sitting.press("5.").contains("2,635 µs old at the output.")
  expect sitting.press(",,").contains("10,635 µs old at the output.")
  expect sitting.press(" " + down).contains("11,635 µs old at the output, which is the longest.")
}

test "a tall screen shows the delays and the timeline together" {
  var sitting = Sitting(size: (80, 36))
  screen = sitting.press("")
  expect screen.contains("Longest delay") and screen.contains("on the timeline")
  expect screen.contains("Fuel dose") and screen.contains("q quit")
}

test "the timeline has no journey through an overloaded lane" {
  var sitting = Sitting(order_with([:heat_model], []))
  expect sitting.press("t.").contains("passes through an overloaded lane")
}

test "any route's timeline has a run for each of its routines" (
  moves: List<Move>,
  index: controller.RouteIndex,
) {
  var sitting = Sitting(workable_order_after(moves))
  lines = sitting.press("t{index + 1}").lines()
  for routine in routes[index].routines {
    expect lines.any(line => line.starts_with("│ {routine.title}") and line.contains("█"))
  }
}

test "p plays a reading through to the output, and pauses it" {
  var sitting = Sitting()
  expect sitting.press("p").contains("0 µs old: Pedal filter is working out pedal travel.")
  expect sitting.wait(1500ms).contains("180 µs old: the pedal travel waits for Torque demand.")
  expect sitting.wait(3s).contains("1,365 µs old: Throttle drive has already run, so it waits")

  paused = sitting.press("p")
  expect paused.contains("●") and sitting.wait(2s) == paused

  _ = sitting.press("p")
  expect sitting.wait(3s).contains("10,445 µs old at the output")
  expect sitting.state.playback is :stopped
}

test "a move, another route or another write stops the playback" {
  var sitting = Sitting()
  _ = sitting.press("p")
  _ = sitting.wait(1s)
  expect not sitting.press(each(" " + down, "\t", ".")).contains("●")
  expect sitting.state.playback is :stopped
}

test "a screen that's too small says so, and only quits" {
  var sitting = Sitting(size: each((79, 24), (80, 19)))
  expect sitting.press(" " + down).contains("This needs a terminal of 80 by 20.")
  expect sitting.state.order == Order.initial()
  _ = sitting.press("q")
  expect sitting.session.has_quit()
}

test "the smallest screen shows the selection, the overloads and the keys" {
  var sitting = Sitting(size: (80, 20))
  screen = sitting.press(down + down + " " + left)
  expect screen.count("OVERLOADED") == 3 and screen.contains("» Air model")
  expect screen.contains("q quit")
}

test "any keys work on a screen of any size" (choices: List<u8>, columns: u8, rows: u8) {
  set_time_limit(120s)
  var sitting = Sitting(size: (Int(columns), Int(rows)))
  _ = sitting.frame()
  for choice in choices {
    events = sitting.session.active_events()
    sitting.session.send_event(events[choice % events.size])
    sitting.session.advance(playback.tick)
    _ = sitting.frame()
  }
}
