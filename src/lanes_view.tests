// The lanes' panels: some examples, and then comparisons with the order and the processor model.
import ./order { Move }
import ./processor
import ./samples { extreme_orders, order_with, orders_after }
import ./sitting { Sitting, down, left, panel, single_spaced }

test "each lane shows its load and when it ends" {
  var sitting = Sitting()
  screen = sitting.press("")
  for text in ["1 ms · load 49.5%", "10 ms · load 17.55%", "100 ms · load 4.77%", "ends 3,735 µs"] {
    expect screen.contains(text)
  }

  expect not screen.contains("OVERLOADED")
}

test "the arrows select a routine, and its inputs and output are shown" {
  var sitting = Sitting()
  screen = sitting.press(down + left)
  expect screen.contains("Spark timing reads engine speed, knock level and writes the Spark output")
  expect sitting.selection().contains("Spark timing") and sitting.state.order == Order.initial()
}

test "a long lane scrolls to the selection" {
  var sitting = Sitting(order_with([], []), (80, 24))
  expect sitting.press(down.repeat(9)).contains("↑│")
  expect sitting.selection().contains("Fan control")
}

test "an overloaded lane is marked, and so are the lanes that it starves" {
  var sitting = Sitting()
  screen = sitting.press(down + down + " " + left)
  expect screen.contains("1 ms · load 100%") and screen.count("OVERLOADED") == 3
  expect not sitting.press("u").contains("OVERLOADED")
}

test "each overloaded lane of any order is marked in its own panel" (moves: List<Move>) {
  for order in orders_after(moves) {
    var sitting = Sitting(order)
    gauges = sitting.press("").lines()[2].split_text("││").list()
    for lane in Lane.all {
      expect gauges[Int(lane)].contains("OVERLOADED") == schedule.is_overloaded(order, lane)
    }
  }
}

// This is tall enough for all the routines to be seen in one lane.
const tall_screen = (80, 48)

fn expect_routines_and_marks(order: Order) {
  var sitting = Sitting(order, tall_screen)
  screen = sitting.press("")
  for lane in Lane.all {
    routines = order.routines(lane)
    var expected = List<Text>()
    for at, routine in routines {
      reads_too_soon = routines[at + 1..].any(later => routine.reads.has(later.writes))
      writes_too_late = routines[..at].any(earlier => earlier.reads.has(routine.writes))
      mark = ["", "▼", "▲", "◆"][Int(reads_too_soon) + 2 * Int(writes_too_late)]
      expected.push("{mark}{routine.title} {routine.cost.with_commas()}")
    }

    rows = panel(screen, "{lane.title} · load")[1..].map(line => single_spaced(line))
    expect rows.filter(row => not row.is_empty()) == expected
  }
}

fn expect_loads_and_ends(order: Order) {
  recording = processor.record(order, 100_000)
  var sitting = Sitting(order)
  screen = sitting.press("")
  for lane in Lane.all {
    routines = order.routines(lane)
    share = F64(100 * routines.sum(routine => routine.cost)) / F64(lane.period)
    gauge = single_spaced(panel(screen, "{lane.title} · load {share}% ")[0])
    if recording.late_lanes.has(lane) {
      expect gauge == "OVERLOADED"
    } else if routines.last() is some(last) {
      run = recording.executions.first_where(each => each.routine == last)
        else panic("it never ran")
      expect gauge.ends_with(" ends {run.end.with_commas()} µs")
    } else {
      expect gauge == "empty"
    }
  }
}

test "any order's lanes list their routines, and mark both ends of each backward pair" (
  moves: List<Move>,
) {
  for order in orders_after(moves) { expect_routines_and_marks(order) }
}

test "any order's lanes show their loads, and end when they do on the processor" (
  moves: List<Move>,
) {
  for order in orders_after(moves) { expect_loads_and_ends(order) }
}

test "the extreme orders' lanes are shown in full" {
  order = each(extreme_orders())
  expect_routines_and_marks(order)
  expect_loads_and_ends(order)
}
