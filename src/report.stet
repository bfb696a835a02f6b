// The file that's saved: the order, with each lane's load and delays, and the budgets.
import json { Json }
import system { unquoted_line }
import ./backward
import ./budgets { Budget, Budgets, no_budgets }
import ./controller { Lane, Route, RouteIndex, Routine, Value, routes }
import ./order { Order }
import ./plan { Plan }
import ./response
import ./schedule { Percent }
import ./tracing

data Report { lanes: [LaneReport; 3], budgets: List<BudgetReport> = [] }

Report is Json { is_saved = true }

data LaneReport {
  period_us: Int,
  routines: List<Routine>,
  load_percent: Percent,
  is_overloaded: Bool,
  ends_us: Int?,
  backward_pairs: List<backward.Pair>,
  // These are for the routes whose output this lane writes.
  delays: List<Delay>,
}

data Delay {
  sensor: Value,
  output: Value,
  longest_us: Int?,
  // Older files lack this. They're out of date even if it would be null, so that's kept apart.
  response_us: Int??,
}

// A time that an overload has spoiled is written as null.
LaneReport is Json { writes_null = true }
Delay is Json { writes_null = true }

// `is_met` may be left out, which puts the file out of date, but it's never null.
data BudgetReport { sensor: Value, output: Value, budget_us: Budget, is_met: Bool? }

BudgetReport is Json { null_is_none = false }

fn BudgetReport.route_index(self) -> RouteIndex? {
  routes.find_where(route => route.sensor == @sensor and route.output() == @output)
}

// Whether the saved lane has that lane's own routines and figures, and no others.
spec fn describes(saved: LaneReport, order: Order, lane: Lane) -> Bool {
  ending_here = routes_ending_in(order, lane)
  saved.period_us == lane.period
    and saved.routines == order.routines(lane)
    and saved.load_percent == schedule.load(order, lane)
    and saved.is_overloaded == schedule.is_overloaded(order, lane)
    and saved.ends_us == schedule.finish_time(order, lane)
    and (every pair: backward.Pair {
      saved.backward_pairs.has(pair)
        == (backward.is_backward(order, pair) and order.place(pair.writer).lane == lane)
    })
    and saved.delays.size == ending_here.size
    and every at, route in ending_here {
      saved.delays[at].sensor == route.sensor
        and saved.delays[at].output == last_routine(route).writes
        and saved.delays[at].longest_us == tracing.delay(order, route)
        and saved.delays[at].response_us == some(response.time(order, route))
    }
}

spec fn routes_ending_in(order: Order, lane: Lane) -> [Route] {
  routes.filter(route => order.routines(lane).has(last_routine(route)))
}

spec fn last_routine(route: Route) -> Routine { route.routines[route.routines.size - 1] }

// Whether the list has each budget and no others, in route order, and says truly which are met.
spec fn lists_budgets(saved: [BudgetReport], plan: Plan) -> Bool {
  gives(saved, plan.budgets)
    and (every entry in saved { is_truthful(entry, plan.order) })
    and every later in 0..saved.size {
      every earlier in 0..later { index_of(saved[earlier]) < index_of(saved[later]) }
    }
}

spec fn is_truthful(entry: BudgetReport, order: Order) -> Bool {
  entry.route_index() is some(index)
    and entry.is_met == some(budgets.is_within(order, routes[index], entry.budget_us))
}

// Whether each entry is the budget of its route, and no other route has one.
spec fn gives(saved: [BudgetReport], limits: Budgets) -> Bool {
  (every entry in saved {
    entry.route_index() is some(index) and limits[index] == entry.budget_us
  })
    and every index in 0..routes.size {
      limits[index] is none or any entry in saved { index_of(entry) == index }
    }
}

spec fn index_of(entry: BudgetReport) -> Int { entry.route_index() else -1 }

fn Report.new(plan: Plan) -> Report {
  claim every lane: Lane { describes(result.lanes[Int(lane)], plan.order, lane) }
  claim lists_budgets(result.budgets, plan)
  claim never panics
  claim terminates

  order = plan.order
  Report {
    lanes: [LaneReport(order, :fast), LaneReport(order, :medium), LaneReport(order, :slow)],
    budgets: report_budgets(plan),
  }
}

fn report_budgets(plan: Plan) -> List<BudgetReport> {
  claim lists_budgets(result, plan)

  var saved = List<BudgetReport>()
  for index, route in routes {
    invariant every entry in saved {
      entry.route_index() is some(earlier)
        and earlier < index
        and plan.budgets[earlier] == entry.budget_us
        and is_truthful(entry, plan.order)
    }

    invariant every earlier in 0..index {
      plan.budgets[earlier] is none or any entry in saved { index_of(entry) == earlier }
    }

    budget_us = plan.budgets[index] else continue
    is_met = budgets.verdict(plan.order, route, budget_us) is :met
    entry = BudgetReport { sensor: route.sensor, output: route.output(), budget_us, is_met }
    saved.push(entry)
  }

  saved
}

fn LaneReport.new(order: Order, lane: Lane) -> LaneReport {
  claim describes(result, order, lane)

  routines = order.routines(lane)
  ending_here = routes.filter(route => routines.any(routine => routine.writes == route.output()))
  prove every route in routes {
    routines.any(routine => routine.writes == route.output()) == routines.has(last_routine(route))
  }

  prove ending_here == routes_ending_in(order, lane)
  LaneReport {
    period_us: lane.period,
    routines,
    load_percent: schedule.load(order, lane),
    is_overloaded: schedule.is_overloaded(order, lane),
    ends_us: schedule.finish_time(order, lane),
    backward_pairs: backward.pairs(order).filter(pair => routines.has(pair.reader)),
    delays: ending_here.map(route => Delay(order, route)),
  }
}

fn Delay.new(order: Order, route: Route) -> Delay {
  Delay {
    sensor: route.sensor,
    output: route.output(),
    longest_us: tracing.delay(order, route),
    response_us: some(response.time(order, route)),
  }
}

pub fn encode(plan: Plan) -> Text {
  claim json.means_as_saved(result, Report(plan))
  claim never panics

  json.pretty(json.encode(Report(plan))) + "\n"
}

pub data WrongLanes {}

WrongLanes is Shown {
  fn text(self) -> LogLine {
    "the lanes' periods have to be 1000, 10000 and 100000, in that order"
  }
}

pub type WrongBudget = unknown_route(Value, Value) | given_twice(Value, Value)

WrongBudget is Shown {
  fn text(self) -> LogLine {
    match self {
      :unknown_route(sensor, output) => "there's no route from {sensor.name} to {output.name}"
      :given_twice(sensor, output) =>
        "the route from {sensor.name} to {output.name} has two budgets"
    }
  }
}

// `place` is the path of the object that has the field, and is empty for the outermost.
pub data UnknownField { name: Text, place: Text }

UnknownField is Shown {
  fn text(self) -> LogLine {
    name = quoted_line(@name)  // This escapes any control characters.
    place = unquoted_line(if @place.is_empty() { "at the top level" } else { "in {@place}" })
    "the field {name} {place} is unknown. It may be misspelled, or from a newer version."
  }
}

// Returns none if the error is about something else. Only its reason tells the two apart.
fn unknown_field(error: json.Error) -> UnknownField? {
  if not error.reason.starts_with("isn't known") { return none }

  // A name may have dots of its own, but the path for logs has a * where the name begins.
  (parents, _) = error.logged_path().cut('*')
  written = error.path.trim_prefix(parents)

  // A long name has been cut short, perhaps in the middle of an escape.
  name = json.unquote("\"{written}\"") else written
  UnknownField { name, place: parents.trim_suffix(".") }
}

// The file may have been edited by hand, so only its order and budgets are used, and the figures
// are worked out again. An unknown field is refused, because the next save would drop it.
pub fn decode(bytes: [u8]) -> Plan {
  claim never panics

  saved = json.decode_saved<Report>(bytes) catch e {
    if unknown_field(e) is some(unknown) { fail unknown }
    fail e
  }

  lanes = saved.lanes
  if Lane.all.any(lane => lanes[Int(lane)].period_us != lane.period) { fail WrongLanes {} }
  Plan {
    order: Order.from_lanes([lanes[0].routines, lanes[1].routines, lanes[2].routines]),
    budgets: read_budgets(saved.budgets),
  }
}

fn read_budgets(saved: [BudgetReport]) -> Budgets {
  claim succeeds == names_routes_once(saved)
  claim if succeeds { gives(saved, result) }

  var found = no_budgets
  for at, entry in saved {
    invariant names_routes_once(saved[..at]) and gives(saved[..at], found)

    index = entry.route_index() else fail WrongBudget.unknown_route(entry.sensor, entry.output)
    if found[index] is not none { fail WrongBudget.given_twice(entry.sensor, entry.output) }
    found[index] = entry.budget_us
  }

  found
}

spec fn names_routes_once(saved: [BudgetReport]) -> Bool {
  every later in 0..saved.size {
    saved[later].route_index() is not none
      and every earlier in 0..later { index_of(saved[earlier]) != index_of(saved[later]) }
  }
}

// Whether the file says just what a save of that plan would, however it's laid out.
pub fn is_up_to_date(bytes: [u8], plan: Plan) -> Bool {
  claim if succeeds and result { json.means_as_saved(json.unmarked(bytes), Report(plan)) }
  claim never panics

  json.decode_saved<Report>(bytes) == Report(plan)
}

pub proof fn a_saved_plan_opens_as_it_was(plan: Plan) {
  claim decode(encode(plan)) == plan
  claim is_up_to_date(encode(plan), plan)

  budgets_read_back(Report(plan).budgets, plan)
}

proof fn budgets_read_back(saved: List<BudgetReport>, plan: Plan) {
  require lists_budgets(saved, plan)
  claim read_budgets(saved) == plan.budgets
}
