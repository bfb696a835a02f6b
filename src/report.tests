import ./order { Misplaced, Move }
import ./samples {
  Aims, budgets_aimed_at, budgets_of, file_of, order_after, order_with, without_spaces,
  workable_order_after,
}
import ./unknown_field { UnknownField }

test "a lane is saved with its order, load, backward pairs and delays" {
  expected = `{"period_us":10000,`
    + `"routines":["pedal_filter","throttle_drive","torque_demand","air_model","fuel_dose"],`
    + `"load_percent":17.550,"is_overloaded":false,"ends_us":3735,`
    + `"backward_pairs":[{"writer":"torque_demand","reader":"throttle_drive"}],`
    + `"delays":[{"sensor":"pedal","output":"throttle","longest_us":10445,"response_us":20445}]}`
  expect without_spaces(file_of(Order.initial())).contains(expected)
}

test "an overloaded lane is saved as one, with no delays" {
  saved = file_of(order_with([:heat_model, :fan_control], []))
  expect saved.contains(`"is_overloaded": true`) and saved.count(`"longest_us": null`) == 8
  expect saved.count(`"response_us": null`) == 8
}

test "a delay is saved under the lane that writes its output, and a pair under its own" {
  order = order_with([:spark_timing, :crank_decode], [:injector_drive, :fuel_dose])
  lanes = json.decode<Report>(file_of(order)).lanes
  expect lanes.map(lane => lane.delays.map(delay => delay.output))
    == [[:spark, :spark], [:injector, :injector, :injector, :injector], [:throttle, :fan]]
  expect lanes.map(lane => lane.backward_pairs.map(pair => pair.reader))
    == [[:spark_timing], [:injector_drive], []]

  // The 100 ms lane has 6,305 µs of work, and gives way to ten turns of 250 µs and one of 465.
  expect lanes.map(lane => lane.ends_us) == [some(250), some(715), some(6_305 + 2_500 + 465)]
}

test "any order reads back, and is saved with its own figures" (moves: List<Move>) {
  for order in [order_after(moves), workable_order_after(moves)] {
    expect decode(file_of(order)) == Plan { order }

    lanes = json.decode<Report>(file_of(order)).lanes
    for lane in Lane.all {
      expect lanes[Int(lane)].load_percent == schedule.load(order, lane)
    }

    delays = lanes.flat_map(lane => lane.delays)
    expect delays.size == routes.size
    for route in routes {
      longest_us = tracing.delay(order, route)
      response_us = some(response.time(order, route))
      expect delays.has(Delay {
        sensor: route.sensor,
        output: route.output(),
        longest_us,
        response_us,
      })
    }
  }
}

test "a file's figures aren't believed" {
  saved = file_of(Order.initial())
  expect encode(decode(saved.replace("10445", "1"))) == saved
}

test "a file is refused unless it has the three lanes and each routine once" {
  saved = file_of(Order.initial())
  expect decode(saved.replace(`"fuel_dose"`, `"air_model"`)) fails Misplaced { routine: :air_model }
  expect decode(saved.replace(`"heat_model",`, "")) fails Misplaced { routine: :heat_model }
  expect decode(saved.replace(`"period_us": 1000,`, `"period_us": 500,`)) fails WrongLanes {}
  expect decode(saved.replace("fuel_dose", "turbo")) fails json.Error { .. }
  expect decode(saved.replace(`"ends_us"`, `"note"`)) fails UnknownField {
    name: "note",
    place: "lanes[0]",
  }

  expect decode("") fails json.Error { .. }
}

test "a response time that's left out is out of date, even if it would be null" {
  (order, field) = each(
    (Order.initial(), `,"response_us":20445`),
    (order_with([:heat_model, :fan_control], []), `,"response_us":null`),
  )
  saved = without_spaces(file_of(order))
  expect is_up_to_date(saved, Plan { order })
  expect decode(saved.replace(field, "")) == Plan { order }
  expect not is_up_to_date(saved.replace(field, ""), Plan { order })
}

test "a figure of the wrong kind is refused" {
  (figure, wrong) = each(("10445", "10445.5"), ("20445", "20445.5"), ("20445", `"20445"`))
  expect decode(file_of(Order.initial()).replace(figure, wrong)) fails json.Error { .. }
}

// The built-in order's file, with this in place of its list of budgets.
fn with_budgets(list: Str) -> Text {
  file_of(Order.initial()).replace(`"budgets": []`, `"budgets": ` + list)
}

const pedal_budget = `{"sensor":"pedal","output":"throttle","budget_us":12000,"is_met":false}`
const crank_budget = `{"sensor":"crank","output":"spark","budget_us":1410,"is_met":true}`

test "budgets are saved in route order, each with whether it's met" {
  saved = file_of(Order.initial(), budgets_of([(4, 12_000), (1, 1_410)]))
  expect without_spaces(saved).ends_with(`"budgets":[` + "{crank_budget},{pedal_budget}]\}")
  expect file_of(Order.initial()).contains(`"budgets": []`)
}

test "any budgets read back, and are saved as met just if they are" (
  moves: List<Move>,
  aims: Aims,
) {
  for order in samples.orders_after(moves) {
    plan = Plan { order, budgets: budgets_aimed_at(order, aims) }
    expect decode(encode(plan)) == plan and is_up_to_date(encode(plan), plan)

    var expected = List<Bool?>()
    for index, route in routes {
      budget = plan.budgets[index] else continue
      expected.push(response.time(order, route) is some(time) and time <= budget)
    }

    expect json.decode<Report>(encode(plan)).budgets.map(saved => saved.is_met) == expected
  }
}

test "budgets are honored, but out of date, if they're out of order or is_met is wrong or left out" {
  plan = Plan { order: Order.initial(), budgets: budgets_of([(1, 1_410), (4, 12_000)]) }
  expect is_up_to_date(with_budgets("[{crank_budget},{pedal_budget}]"), plan)

  edited = with_budgets(
    each(
      "[{pedal_budget},{crank_budget}]",
      "[{crank_budget},{pedal_budget.replace("false", "true")}]",
      "[{crank_budget},{pedal_budget.replace(`,"is_met":false`, "")}]",
    )
  )
  expect decode(edited) == plan and not is_up_to_date(edited, plan)
}

test "a budget is refused if it's for an unknown route, given twice, out of range or malformed" {
  expect decode(
    with_budgets("[{pedal_budget.replace("throttle", "fan")}]")
  ) fails WrongBudget.unknown_route(:pedal, :fan)
  expect decode(
    with_budgets("[{pedal_budget},{crank_budget},{pedal_budget}]")
  ) fails WrongBudget.given_twice(:pedal, :throttle)

  for (part, wrong) in [
    ("pedal", "turbo"),
    ("12000", "0"),
    ("12000", "-1"),
    ("12000", "1000001"),
    ("12000", "12000.5"),
    ("12000", "null"),
    (`"budget_us":12000,`, ""),
    ("false", "null"),
    ("false", "0"),
  ] {
    expect decode(with_budgets("[{pedal_budget.replace(part, wrong)}]")) fails json.Error { .. }
  }

  expect decode(with_budgets("null")) fails json.Error { .. }

  for limit in [1, 1_000_000] {
    edited = with_budgets("[{pedal_budget.replace("12000", "{limit}")}]")
    expect decode(edited).budgets[3] == Budget.of(limit)
  }
}
