// Reads a saved file, and refuses one that doesn't give an order and its budgets.
part of report

pub data WrongLanes {}

WrongLanes is Shown {
  fn text(self) -> LogLine {
    "the lanes' periods have to be 1000, 10000 and 100000, in that order"
  }
}

pub type WrongBudget = unknown_route(Value, Value) | given_twice(Value, Value)

WrongBudget is Shown {
  fn text(self) -> LogLine {
    match self {
      :unknown_route(sensor, output) => "there's no route from {sensor.name} to {output.name}"
      :given_twice(sensor, output) =>
        "the route from {sensor.name} to {output.name} has two budgets"
    }
  }
}

// The file may have been edited by hand, so only its order and budgets are used, and the figures
// are worked out again. An unknown field is refused, because the next save would drop it.
pub fn decode(bytes: [u8]) -> Plan {
  claim never panics

  saved = json.decode_saved<Report>(bytes) catch e {
    if unknown_field.from_error(e) is some(unknown) { fail unknown }
    fail e
  }

  lanes = saved.lanes
  if Lane.all.any(lane => lanes[Int(lane)].period_us != lane.period) { fail WrongLanes {} }
  Plan {
    order: Order.from_lanes([lanes[0].routines, lanes[1].routines, lanes[2].routines]),
    budgets: read_budgets(saved.budgets),
  }
}

fn read_budgets(saved: [BudgetReport]) -> Budgets {
  claim succeeds == names_routes_once(saved)
  claim if succeeds { gives(saved, result) }

  var found = no_budgets
  for at, entry in saved {
    invariant names_routes_once(saved[..at]) and gives(saved[..at], found)

    index = entry.route_index() else fail WrongBudget.unknown_route(entry.sensor, entry.output)
    if found[index] is not none { fail WrongBudget.given_twice(entry.sensor, entry.output) }
    found[index] = entry.budget_us
  }

  found
}

// Whether the file says just what a save of that plan would, however it's laid out.
pub fn is_up_to_date(bytes: [u8], plan: Plan) -> Bool {
  claim if succeeds and result { json.means_as_saved(json.unmarked(bytes), Report(plan)) }
  claim never panics

  json.decode_saved<Report>(bytes) == Report(plan)
}
