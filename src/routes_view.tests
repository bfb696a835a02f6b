// The list of routes, with their times and changes, and the backward pair that's explained.
import ./controller { Lane, Routine }
import ./file_state { FileState }
import ./order { Move }
import ./plan { Plan }
import ./response
import ./samples { extreme_orders, order_with, orders_after }
import ./sitting { Sitting, down, left, listed_figures, panel, right, single_spaced }
import ./tracing

test "changes are counted from the last save" {
  var sitting = Sitting()
  expect listed_figures(sitting.press(" " + down + "s"), "Longest delay")[3] == "1,365"
  screen = sitting.press("u")
  expect listed_figures(screen, "Longest delay")[3] == "10,445 +9,080"
    and screen.contains("· changed")
}

fn figures_for(time: Int?, saved_time: Int?) -> Text {
  match (time, saved_time) {
    (none, _) => "overloaded"
    (some(now), some(was)) if now > was => "{now.with_commas()} +{(now - was).with_commas()}"
    (some(now), some(was)) if now < was => "{now.with_commas()} -{(was - now).with_commas()}"
    (some(now), _) => now.with_commas()
  }
}

// Checks the list of delays, and then the list of response times on the smallest screen.
fn expect_times_and_changes(order: Order, saved: Order?) {
  var sitting = Sitting(order)
  sitting.state.file = FileState(saved.map(earlier => Plan { order: earlier }))
  baseline = saved else Order.initial()
  expect listed_figures(sitting.press(""), "Longest delay")
    == routes.map(route => figures_for(tracing.delay(order, route), tracing.delay(baseline, route)))

  sitting.session.resize((80, 20))
  expect listed_figures(sitting.press("v"), "Response time")
    == routes.map(route => figures_for(response.time(order, route), response.time(baseline, route)))
}

test "any order's times are listed with their changes from the saved order, or the built-in one" (
  moves: List<Move>,
  saved_moves: List<Move>,
) {
  set_time_limit(120s)
  saved_orders = orders_after(saved_moves)
  for order in orders_after(moves) {
    expect_times_and_changes(order, none)
    for saved in saved_orders { expect_times_and_changes(order, saved) }
  }
}

test "the extreme orders' times and changes are shown in full" {
  expect_times_and_changes(each(extreme_orders()), each(extreme_orders()))
}

// The text in that style on each row of the list of routes.
fn listed_where(edit sitting: Sitting, has_style: fn(Style) -> Bool) -> List<Text> {
  frame = sitting.frame()
  top = frame.text().lines().find_where(line => line.contains("╭ Longest delay"))
    else panic("there's no list")
  frame.runs()[top + 1..top + 1 + routes.size].map(row => {
    // The list is between the row's first two borders.
    text =
      row.map(run => if has_style(run.style) { run.text } else { "│".repeat(run.text.count("│")) })
    single_spaced(text.join("").split_text("│").list()[1])
  })
}

fn only_for_route(number: Int, text: Str) -> List<Text> {
  List.filled_by(routes.size, index => if index + 1 == number { copy text } else { "" })
}

test "the traced route alone is underlined, a gain is green and a loss is red" {
  var sitting = Sitting()
  sitting.state.file = FileState(none)
  _ = sitting.press(" " + down)
  expect listed_where(edit sitting, style => style.underline)
    == only_for_route(4, "Pedal → Throttle")
  expect listed_where(edit sitting, style => style.color is :green) == only_for_route(4, "-9,080")

  _ = sitting.press("su")
  expect listed_where(edit sitting, style => style.color is :red) == only_for_route(4, "+9,080")

  _ = sitting.press("1")
  expect listed_where(edit sitting, style => style.underline) == only_for_route(1, "Crank → Spark")
}

test "for any order and route, just the right parts of the list are red, green and underlined" (
  moves: List<Move>,
  chosen: RouteIndex,
) {
  for order in orders_after(moves) {
    var sitting = Sitting(order)
    sitting.state.file = FileState(none)
    rows = panel(sitting.press("{chosen + 1}"), "Longest delay")
    expect listed_where(edit sitting, style => style.underline)
      == only_for_route(chosen + 1, routes[chosen].title())

    // Other tests check the signs.
    expect listed_where(edit sitting, style => style.color is :green)
      == rows.map(row => row.words().filter(word => word.starts_with("-")).join(""))
    expect listed_where(edit sitting, style => style.color is :red) == rows.map(
      row => row.words().filter(word => word.starts_with("+") or word == "overloaded").join("")
    )
  }
}

test "a backward pair is marked and explained until it's mended" {
  var sitting = Sitting()
  screen = sitting.press("")
  expect screen.contains("▼Throttle drive     265") and screen.contains("▲Torque demand")
  expect screen.contains("Pedal → Throttle   ▼") and screen.contains("▼Throttle drive  10 ms")
  expect screen.contains("Backward pair 1 of 1: Throttle drive runs before Torque demand,")
  expect screen.contains("so it gets the torque target a whole cycle of 10,000 µs late.")

  mended = sitting.press(" " + down)
  expect mended.contains("No backward pairs.") and not mended.contains("▼")
}

test "of several backward pairs, the selected routine's is explained, or else the route's" {
  fast: List<Routine> = [:spark_timing, :crank_decode, :knock_detect]
  var sitting = Sitting(order_with(fast, [:throttle_drive, :torque_demand, :pedal_filter]))
  screen = sitting.press("")
  expect screen.contains("Throttle drive runs before Torque demand")
  expect screen.contains("◆Torque demand")

  expect sitting.press(left + down + down).contains("Spark timing runs before Knock detect")
  expect sitting.press(right + right + down.repeat(5) + "1")
    .contains("Spark timing runs before Crank decode")
}

test "the pair that's explained is a backward one, and all of them are counted" (
  moves: List<Move>,
  selected: Routine,
) {
  for order in orders_after(moves) {
    var explanations = List<Text>(), of_selected = List<Text>()
    for lane in Lane.all {
      routines = order.routines(lane)
      for at, reader in routines {
        for writer in routines[at + 1..].filter(later => reader.reads.has(later.writes)) {
          explanation = "{reader.title} runs before {writer.title}, so it gets the "
            + "{writer.writes.title} a whole cycle of {lane.period.with_commas()} µs late."
          explanations.push(explanation)
          if selected == reader or selected == writer { of_selected.push(explanation) }
        }
      }
    }

    var sitting = Sitting(order)
    sitting.state.selected = selected
    screen = sitting.press("").lines().map(line => single_spaced(line)).join(" ")
    expect screen.contains("No backward pairs.") == explanations.is_empty()
    if explanations.is_empty() { continue }

    allowed = if of_selected.is_empty() { explanations } else { of_selected }
    expect allowed.any(text => screen.contains(" of {explanations.size}: {text}"))
  }
}
