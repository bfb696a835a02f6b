// Compares the search with a slow model, which tries every move on three plain lists. The model is
// written from the rules in README.md and NOTES.md, and shares no code with the search.
import ./improve
import ./samples { Aims, Lanes, budgets_aimed_at, budgets_of, lanes_of, workable_order_after }

fn one_move_from(lanes: Lanes) -> List<Lanes> {
  var found = List<Lanes>()
  for routine in Routine.all {
    var rest = copy lanes
    for edit lane in rest { lane.retain(other => other != routine) }
    for lane in 0..3 {
      for at in 0..=rest[lane].size {
        var next = rest
        next[lane].insert(at, routine)
        found.push(next)
      }
    }
  }

  found
}

fn times_in(lanes: Lanes) -> List<Int>? {
  order = Order.from_lanes(lanes) catch _ { panic("a routine was lost") }
  if Lane.all.any(lane => schedule.is_overloaded(order, lane)) { return none }
  routes.map(route => response.time(order, route) else panic("no lane is overloaded"))
}

// None if the order doesn't qualify.
fn model_rank(lanes: Lanes, move_count: Int, before: [Int], budgets: Budgets) -> (Int, Int, Int)? {
  times = try times_in(lanes)
  var excess_before = 0, excess_after = 0
  for index, time in times {
    if budgets[index] is some(budget) {
      if before[index] <= budget and time > budget { return none }
      excess_before += max(before[index] - budget, 0)
      excess_after += max(time - budget, 0)
    } else if time > before[index] + before[index] {
      return none
    }
  }

  if excess_after < excess_before { (excess_after, move_count, times.sum()) } else { none }
}

fn expect_same_as_model(order: Order, budgets: Budgets) {
  found = find_better(order, budgets)
  before = times_in(lanes_of(order)) else {
    expect found is none and improve.decide(order, budgets).finding is :overloaded
    return
  }

  if every index, time in before { time <= (budgets[index] else time) } {
    expect found is none
    expect improve.decide(order, budgets).finding is :cleared(_, _)
      | :nothing_to_do
      | :breaks_budget(_)
    return
  }

  ones = one_move_from(lanes_of(order))
  twos = Set.of(ones.flat_map(lanes => one_move_from(lanes))).keys()
  ranks = ones.filter_map(lanes => model_rank(lanes, 1, before, budgets))
    + twos.filter_map(lanes => model_rank(lanes, 2, before, budgets))
  some(Better { order: better, moves }) = found else {
    expect ranks.is_empty() and improve.decide(order, budgets).finding is :nothing_qualifies
    return
  }

  expect (if moves.size == 1 { ones } else { twos }).has(lanes_of(better))
  best = ranks.min_by(rank => rank) else panic("nothing qualifies")
  expect model_rank(lanes_of(better), moves.size, before, budgets) == best

  // No routine moved but those that are named.
  for lane in Lane.all {
    expect better.routines(lane).filter(routine => moves.all(move => move.routine != routine))
      == order.routines(lane).filter(routine => moves.all(move => move.routine != routine))
  }
}

test "one move is preferred to two that meet the budget as well" {
  better = find_better(Order.initial(), budgets_of([(4, 12_000)])) else panic("nothing was found")
  expect better.moves.size == 1 and response.time(better.order, routes[3]) == 11_365
}

test "the extreme orders are searched as they are in a plain model" {
  set_time_limit(120s)
  expect_same_as_model(each(samples.extreme_orders()), each([1; 8], budgets_of([(7, 20_000)])))
}

test "any order is searched as it is in a plain model" (moves: List<Move>, aims: Aims) {
  set_time_limit(120s)
  order = workable_order_after(moves)
  expect_same_as_model(order, budgets_aimed_at(order, aims))
}
