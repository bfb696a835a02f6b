// What f does and says. search.tests and clearing.tests check which order it changes to.
import server/scenarios { HostProcess, read_file, write_file }
import ./budgets { Budget, no_budgets }
import ./controller { routes }
import ./main
import ./plan { Plan }
import ./response
import ./running { press, press_and_wait, quit, start }
import ./samples { budgets_of, file_of, mended_order, order_with }
import ./sitting { Sitting, budget_keys, down, last_line, left, panel }

test "an overload comes first, then a missed budget, and then the backward pairs" {
  overloaded = order_with([:heat_model], [])
  expect decide(overloaded, each(no_budgets, budgets_of([(4, 1)]))).finding is :overloaded
  expect decide(Order.initial(), budgets_of([(1, 1_250), (3, 1_295)])).finding is :nothing_qualifies
  expect decide(Order.initial(), each(no_budgets, budgets_of([(4, 20_445)]))).finding
    is :cleared(1, none)
}

fn response_times(sitting: Sitting) -> List<Int> {
  routes.filter_map(route => response.time(sitting.state.order, route))
}

const nothing_to_do = "Nothing moved: no budget is missed, and there's no backward pair."

test "f mends the pair with one move, and then says why it does nothing" {
  var sitting = Sitting(size: (80, 20))
  screen = sitting.press(budget_keys(4, 12_000) + "vf")
  expect screen.contains("Moved Torque demand.") and screen.contains("11,365   -9,080")
  expect screen.contains("12,000  met") and screen.contains("all budgets met")
  expect sitting.state.order == mended_order()

  expect sitting.press("f").contains(nothing_to_do)
  expect sitting.state.order == mended_order()

  // This moves Air model to the 1 ms lane.
  overloaded = sitting.press(down + " " + left)
  expect overloaded.contains("1 budget missed") and overloaded.contains("q quit")
  expect overloaded.contains("4 Pedal → Throttle     overloaded")
  before = copy sitting.state.order
  expect sitting.press("f").contains("Nothing moved: a lane is overloaded.")
  expect sitting.state.order == before
}

test "f makes two moves at a time, and one u takes both back" {
  var sitting = Sitting(size: (80, 20))
  screen = sitting.press(budget_keys(8, 30_000) + "vf")
  expect screen.contains("Moved Injector drive and Lambda control. Press u to take that back.")
  expect screen.contains("30,000  missed by 75,370")
  medium = copy Order.initial().routines(:medium)
  expect sitting.state.order.routines(:medium) == medium + [:injector_drive]
  expect sitting.state.order.routines(:slow) == [:heat_model, :fan_control, :lambda_control]

  expect sitting.press("f").contains("Moved Heat model and Fan control.")
  expect sitting.state.order.routines(:medium)
    == medium + [:injector_drive, :heat_model, :fan_control]
  expect response_times(sitting) == [1_410, 12_480, 1_295, 20_445, 11_790, 114_630, 20_000, 15_370]

  _ = sitting.press("uu")
  expect sitting.state.plan() == Plan { order: Order.initial(), budgets: budgets_of([(8, 30_000)]) }
}

test "f lets a route without a budget grow, but doesn't break a budget that's met" {
  var sitting = Sitting(size: (80, 20))
  expect sitting.press(budget_keys(1, 1_250) + "f").contains("all budgets met")
  expect sitting.state.order.routines(:fast)
    == [:knock_detect, :crank_decode, :spark_timing, :injector_drive]
  expect response_times(sitting)[0] == 1_250 and response_times(sitting)[2] == 1_410

  expect sitting.press("u" + budget_keys(3, 1_295) + "f")
    .contains("Nothing moved: no order within two moves qualifies. One further away might.")
  expect sitting.state.order == Order.initial()
}

test "a new order from f stops the playback, and so does taking it back" {
  var sitting = Sitting()
  _ = sitting.press(each(budget_keys(4, 12_000), "") + each("pf", "fpu"))
  expect sitting.state.playback is :stopped
}

// Presses f, and expects just this on the last line, and no change to the order or to what u does.
fn expect_refusal(edit sitting: Sitting, reason: Str) {
  before = copy sitting.state
  expect last_line(sitting.press("f")) == reason
  expect sitting.state.plan() == before.plan() and sitting.state.history == before.history
}

test "a press that meets the last budget stops there, and the next clears the pairs" {
  var sitting = Sitting(size: (80, 20))
  expect sitting.press(budget_keys(8, 30_000) + "ff").contains("all budgets met")
  expect response_times(sitting)[7] == 15_370 and backward.pairs(sitting.state.order).size == 2

  // Routes 2 and 6 grow by just as much, but from longer times.
  expect last_line(sitting.press("f"))
    == "Cleared 2 backward pairs. Route 5 slowed 11,790→16,030 µs. u takes it back."
  expect sitting.state.order.routines(:medium) == [
    :pedal_filter,
    :torque_demand,
    :throttle_drive,
    :air_model,
    :heat_model,
    :fuel_dose,
    :injector_drive,
    :fan_control,
  ]
  expect response_times(sitting) == [1_410, 16_720, 1_295, 11_280, 16_030, 118_870, 15_115, 16_245]
  expect sitting.press("").contains("Coolant → Fan at its slowest")

  _ = sitting.press("uuu")
  expect sitting.state.plan() == Plan { order: Order.initial(), budgets: budgets_of([(8, 30_000)]) }
}

test "f names the route that clearing slows by the greatest factor" {
  order = Order.from_lanes([
    [:fuel_dose, :crank_decode],
    [:fan_control, :throttle_drive, :heat_model],
    [
      :lambda_control,
      :spark_timing,
      :air_model,
      :torque_demand,
      :injector_drive,
      :knock_detect,
      :pedal_filter,
    ],
  ])
  var sitting = Sitting(order, (80, 20))
  expect response_times(sitting)[4] == 102_005
  expect last_line(sitting.press("f"))
    == "Cleared 3 backward pairs. Route 2 slowed 102,290→209,235 µs. u takes it back."
  expect response_times(sitting)[4] == 208_630

  _ = sitting.press("u")
  expect sitting.state.order == order
}

test "of two routes that clearing slows by just the same factor, f names the first" {
  order = order_with(
    [:spark_timing, :injector_drive, :crank_decode],
    [:torque_demand, :air_model, :fuel_dose, :lambda_control],
  )
  var sitting = Sitting(order, (80, 20))
  expect response_times(sitting)[4] == 11_460
  expect last_line(sitting.press("f")).contains("Route 2 slowed 12,000→15,000 µs.")
  expect response_times(sitting)[4] == 14_325
}

test "f names no route if clearing slows none" {
  var sitting = Sitting(size: (80, 20))
  expect last_line(sitting.press("f")) == "Cleared 1 backward pair. Press u to take that back."
}

test "f leaves the pairs if clearing them would break a budget, even by a microsecond" {
  var sitting = Sitting(size: (80, 20))
  _ = sitting.press(budget_keys(8, 30_000) + "ff" + budget_keys(8, each(15_370, 16_244)))
  expect_refusal(
    edit sitting,
    "Nothing moved: clearing the backward pairs would break route 8's budget.",
  )

  _ = sitting.press(budget_keys(2, 12_480))
  expect_refusal(
    edit sitting,
    "Nothing moved: clearing the backward pairs would break route 2's budget.",
  )

  screen = sitting.press(budget_keys(2, 16_720) + budget_keys(8, 16_245) + "f")
  expect screen.contains("Cleared 2 backward pairs.") and screen.contains("all budgets met")
}

test "f leaves the pairs while a budget is missed" {
  var sitting = Sitting(size: (80, 20))
  _ = sitting.press(budget_keys(1, 1_250) + budget_keys(3, 1_295))
  expect_refusal(
    edit sitting,
    "Nothing moved: no order within two moves qualifies. One further away might.",
  )
  expect sitting.press("").contains("Backward pair 1 of 1")
}

test "f leaves the pairs while a lane is overloaded" {
  var sitting = Sitting(size: (80, 20))
  _ = sitting.press(down + down + " " + left)
  expect sitting.state.order.routines(:fast).has(:air_model)
  expect_refusal(edit sitting, "Nothing moved: a lane is overloaded.")
  expect backward.pairs(sitting.state.order)
    .has(backward.Pair { writer: :torque_demand, reader: :throttle_drive })
}

test "f leaves a wait between lanes alone" {
  var sitting = Sitting(size: (80, 20))
  _ = sitting.press(" " + left + down.repeat(3))
  expect sitting.state.order.routines(:fast).last() == :throttle_drive
  expect_refusal(edit sitting, nothing_to_do)
  expect response_times(sitting)[3] == 13_000
}

// The numbers of all the routes that share the greatest factor of growth, if any grew.
fn most_slowed(before: [Int], after: [Int]) -> List<Int> {
  numbers: List<Int> = [1, 2, 3, 4, 5, 6, 7, 8]
  grown = numbers.filter(number => after[number - 1] > before[number - 1])
  grown.filter(number => grown.all(other => {
    after[number - 1] * before[other - 1] >= after[other - 1] * before[number - 1]
  }))
}

// What f has to say when it has cleared that many pairs, given the response times.
fn words_for_clearing(count: Int, before: [Int], after: [Int]) -> Text {
  cleared = "Cleared {count} backward {if count == 1 { "pair" } else { "pairs" }}."
  number = most_slowed(before, after).min() else return "{cleared} Press u to take that back."
  times = "{before[number - 1].with_commas()}→{after[number - 1].with_commas()} µs"
  "{cleared} Route {number} slowed {times}. u takes it back."
}

test "f tells the truth about any order's pairs and times, keeps met budgets, and is undone by u" (
  moves: List<Move>,
  is_tight: [Bool; 8],
  selected: Routine,
  traced: RouteIndex,
) {
  order = samples.workable_order_after(moves)
  var tight = no_budgets
  for index, route in routes {
    if is_tight[index] {
      tight[index] = response.time(order, route).map(time => Budget(time))
    }
  }

  for limits in [no_budgets, tight] {
    var sitting = Sitting(order, (80, 20))
    (sitting.state.budgets, sitting.state.selected, sitting.state.route_index) =
      (limits, selected, traced)
    times_before = response_times(sitting)
    said = last_line(sitting.press("f"))
    count = backward.pairs(order).size
    expect missed_count(sitting.state.order, limits) == 0
    expect (said == nothing_to_do) == (count == 0)
    if said.starts_with("Cleared {count} backward pair") {
      expect said == words_for_clearing(count, times_before, response_times(sitting))
      expect backward.pairs(sitting.state.order).is_empty()
      for routine in Routine.all {
        expect sitting.state.order.place(routine).lane == order.place(routine).lane
      }
    } else {
      expect count == 0 or (limits != no_budgets and said.ends_with("'s budget."))
      expect sitting.state.order == order and sitting.state.history.is_empty()
    }

    expect sitting.state.selected == selected and sitting.state.route_index == traced
    _ = sitting.press("u")
    expect sitting.state.plan() == Plan { order, budgets: limits }
    expect sitting.state.selected == selected and sitting.state.route_index == traced
  }
}

test "f clears the built-in pair without writing, and after one u there's nothing to save"
    with scenarios {
  scenarios.run(main.main, autostart: false, () => {
    program = start()
    press(program, "f", "Cleared 1 backward pair. Press u to take that back.")
    expect running.title(program).contains("· changed") and read_file("lanes.json") is none
    expect_lanes(program, mended_order())
    expect running.screen(program).contains("1,365   -9,080")
    press(program, "v", "11,365   -9,080")

    press(program, "f", "no budget is missed, and there's no backward pair.")
    expect_lanes(program, mended_order())
    press(program, "u", "Backward pair 1 of 1")
    expect_lanes(program, Order.initial())
    quit(program)
    expect read_file("lanes.json") is none
  })
}

test "f clears the pairs in all three lanes of a file, and one u brings them all back"
    with scenarios {
  scenarios.run(main.main, autostart: false, () => {
    tangled = Order.from_lanes([
      [:injector_drive, :spark_timing, :knock_detect, :crank_decode],
      [:fuel_dose, :air_model, :torque_demand, :throttle_drive, :pedal_filter],
      [:fan_control, :heat_model, :lambda_control],
    ])
    cleared = Order.from_lanes([
      [:injector_drive, :knock_detect, :crank_decode, :spark_timing],
      [:air_model, :fuel_dose, :pedal_filter, :torque_demand, :throttle_drive],
      [:heat_model, :fan_control, :lambda_control],
    ])
    expect routes.filter_map(route => response.time(cleared, route))
      == [1_250, 11_840, 1_410, 11_860, 11_590, 108_325, 108_350, 110_025]

    write_file("lanes.json", file_of(tangled))
    program = start()
    press(program, "f", "Cleared 5 backward pairs.")
    press(program, "q", "Save the new order before quitting?")
    _ = press_and_wait(program, "\x1b")
    expect read_file("lanes.json") == file_of(tangled)

    press(program, "s", "· saved")
    expect read_file("lanes.json") == file_of(cleared)
    expect file_of(cleared).count(`"backward_pairs": []`) == 3

    press(program, "u", "· changed")
    expect_lanes(program, tangled)
  })
}

fn expect_lanes(program: HostProcess, order: Order) {
  for lane in Lane.all {
    rows = panel(running.screen(program), "{lane.title} · load")[1..]
    for position, routine in order.routines(lane) { expect rows[position].contains(routine.title) }
  }
}
