// What a saved file has to say, in the terms that the claims use. None of this runs.
part of report

// Whether the saved lane has that lane's own routines and figures, and no others.
spec fn describes(saved: LaneReport, order: Order, lane: Lane) -> Bool {
  ending_here = routes_ending_in(order, lane)
  saved.period_us == lane.period
    and saved.routines == order.routines(lane)
    and saved.load_percent == schedule.load(order, lane)
    and saved.is_overloaded == schedule.is_overloaded(order, lane)
    and saved.ends_us == schedule.finish_time(order, lane)
    and (every pair: backward.Pair {
      saved.backward_pairs.has(pair)
        == (backward.is_backward(order, pair) and order.place(pair.writer).lane == lane)
    })
    and saved.delays.size == ending_here.size
    and every at, route in ending_here {
      saved.delays[at].sensor == route.sensor
        and saved.delays[at].output == last_routine(route).writes
        and saved.delays[at].longest_us == tracing.delay(order, route)
        and saved.delays[at].response_us == some(response.time(order, route))
    }
}

spec fn routes_ending_in(order: Order, lane: Lane) -> [Route] {
  routes.filter(route => order.routines(lane).has(last_routine(route)))
}

spec fn last_routine(route: Route) -> Routine { route.routines[route.routines.size - 1] }

// Whether the list has each budget and no others, in route order, and says truly which are met.
spec fn lists_budgets(saved: [BudgetReport], plan: Plan) -> Bool {
  gives(saved, plan.budgets)
    and (every entry in saved { is_truthful(entry, plan.order) })
    and every later in 0..saved.size {
      every earlier in 0..later { index_of(saved[earlier]) < index_of(saved[later]) }
    }
}

spec fn is_truthful(entry: BudgetReport, order: Order) -> Bool {
  entry.route_index() is some(index)
    and entry.is_met == some(budgets.is_within(order, routes[index], entry.budget_us))
}

// Whether each entry is the budget of its route, and no other route has one.
spec fn gives(saved: [BudgetReport], limits: Budgets) -> Bool {
  (every entry in saved {
    entry.route_index() is some(index) and limits[index] == entry.budget_us
  })
    and every index in 0..routes.size {
      limits[index] is none or any entry in saved { index_of(entry) == index }
    }
}

spec fn index_of(entry: BudgetReport) -> Int { entry.route_index() else -1 }

spec fn names_routes_once(saved: [BudgetReport]) -> Bool {
  every later in 0..saved.size {
    saved[later].route_index() is not none
      and every earlier in 0..later { index_of(saved[earlier]) != index_of(saved[later]) }
  }
}

pub proof fn a_saved_plan_opens_as_it_was(plan: Plan) {
  claim decode(encode(plan)) == plan
  claim is_up_to_date(encode(plan), plan)

  budgets_read_back(Report(plan).budgets, plan)
}

proof fn budgets_read_back(saved: List<BudgetReport>, plan: Plan) {
  require lists_budgets(saved, plan)
  claim read_budgets(saved) == plan.budgets
}
