// The file that's saved: the order, with each lane's load and delays, and the budgets. This part
// has its form, and writes it.
part report_reading, report_rules

import json { Json }
import ./backward
import ./budgets { Budget, Budgets, no_budgets }
import ./controller { Lane, Route, RouteIndex, Routine, Value, routes }
import ./order { Order }
import ./plan { Plan }
import ./response
import ./schedule { Percent }
import ./tracing
import ./unknown_field

data Report { lanes: [LaneReport; 3], budgets: List<BudgetReport> = [] }

Report is Json { is_saved = true }

data LaneReport {
  period_us: Int,
  routines: List<Routine>,
  load_percent: Percent,
  is_overloaded: Bool,
  ends_us: Int?,
  backward_pairs: List<backward.Pair>,
  // These are for the routes whose output this lane writes.
  delays: List<Delay>,
}

data Delay {
  sensor: Value,
  output: Value,
  longest_us: Int?,
  // Older files lack this. They're out of date even if it would be null, so that's kept apart.
  response_us: Int??,
}

// A time that an overload has spoiled is written as null.
LaneReport is Json { writes_null = true }
Delay is Json { writes_null = true }

// `is_met` may be left out, which puts the file out of date, but it's never null.
data BudgetReport { sensor: Value, output: Value, budget_us: Budget, is_met: Bool? }

BudgetReport is Json { null_is_none = false }

fn BudgetReport.route_index(self) -> RouteIndex? {
  routes.find_where(route => route.sensor == @sensor and route.output() == @output)
}

fn Report.new(plan: Plan) -> Report {
  claim every lane: Lane { describes(result.lanes[Int(lane)], plan.order, lane) }
  claim lists_budgets(result.budgets, plan)
  claim never panics
  claim terminates

  order = plan.order
  Report {
    lanes: [LaneReport(order, :fast), LaneReport(order, :medium), LaneReport(order, :slow)],
    budgets: report_budgets(plan),
  }
}

fn report_budgets(plan: Plan) -> List<BudgetReport> {
  claim lists_budgets(result, plan)

  var saved = List<BudgetReport>()
  for index, route in routes {
    invariant every entry in saved {
      entry.route_index() is some(earlier)
        and earlier < index
        and plan.budgets[earlier] == entry.budget_us
        and is_truthful(entry, plan.order)
    }

    invariant every earlier in 0..index {
      plan.budgets[earlier] is none or any entry in saved { index_of(entry) == earlier }
    }

    budget_us = plan.budgets[index] else continue
    is_met = budgets.verdict(plan.order, route, budget_us) is :met
    entry = BudgetReport { sensor: route.sensor, output: route.output(), budget_us, is_met }
    saved.push(entry)
  }

  saved
}

fn LaneReport.new(order: Order, lane: Lane) -> LaneReport {
  claim describes(result, order, lane)

  routines = order.routines(lane)
  ending_here = routes.filter(route => routines.any(routine => routine.writes == route.output()))
  prove every route in routes {
    routines.any(routine => routine.writes == route.output()) == routines.has(last_routine(route))
  }

  prove ending_here == routes_ending_in(order, lane)
  LaneReport {
    period_us: lane.period,
    routines,
    load_percent: schedule.load(order, lane),
    is_overloaded: schedule.is_overloaded(order, lane),
    ends_us: schedule.finish_time(order, lane),
    backward_pairs: backward.pairs(order).filter(pair => routines.has(pair.reader)),
    delays: ending_here.map(route => Delay(order, route)),
  }
}

fn Delay.new(order: Order, route: Route) -> Delay {
  Delay {
    sensor: route.sensor,
    output: route.output(),
    longest_us: tracing.delay(order, route),
    response_us: some(response.time(order, route)),
  }
}

pub fn encode(plan: Plan) -> Text {
  claim json.means_as_saved(result, Report(plan))
  claim never panics

  json.pretty(json.encode(Report(plan))) + "\n"
}
