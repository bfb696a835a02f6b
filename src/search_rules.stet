// The rules of the search, in the terms that its claims use. None of this runs.
part of search

pub spec fn is_workable(order: Order) -> Bool {
  every lane: Lane { not schedule.is_overloaded(order, lane) }
}

pub spec fn meets_all(order: Order, budgets: Budgets) -> Bool {
  every index, route in routes {
    if budgets[index] is some(budget) { is_within(order, route, budget) }
  }
}

// Every route of a workable order has a response time.
spec fn time_of(order: Order, index: Int) -> Int {
  route = routes.get(index) else return 0
  response.time(order, route) else 0
}

spec fn total_time(order: Order) -> Int {
  opaque
  range_list(0, route_count).sum(index => time_of(order, index))
}

spec fn excess_of(order: Order, budgets: Budgets) -> Int {
  opaque

  claim result >= 0

  range_list(0, route_count).sum(index => {
    if budgets.get(index) is some(some(budget)) {
      max(time_of(order, index) - budget, 0)
    } else {
      0
    }
  })
}

spec fn is_qualified(other: Order, present: Order, budgets: Budgets) -> Bool {
  is_workable(present)
    and is_workable(other)
    and excess_of(other, budgets) < excess_of(present, budgets)
    and every index in 0..route_count {
      if budgets[index] is some(budget) {
        if time_of(present, index) <= budget { time_of(other, index) <= budget }
      } else {
        time_of(other, index) <= 2 * time_of(present, index)
      }
    }
}

spec fn ranks_as_well(
  one: Order,
  moves: Int,
  other: Order,
  other_moves: Int,
  budgets: Budgets,
) -> Bool {
  if excess_of(one, budgets) != excess_of(other, budgets) {
    excess_of(one, budgets) < excess_of(other, budgets)
  } else if moves != other_moves {
    moves < other_moves
  } else {
    total_time(one) <= total_time(other)
  }
}

spec fn is_no_worse(
  found: Better?,
  other: Order,
  other_moves: Int,
  present: Order,
  budgets: Budgets,
) -> Bool {
  if is_qualified(other, present, budgets) {
    found is some(better)
      and ranks_as_well(better.order, better.moves.size, other, other_moves, budgets)
  }
}

spec fn is_possible(order: Order, move: Move) -> Bool {
  move.to.position <= order.routines(move.to.lane).size
}

spec fn leads_to(order: Order, moves: [Move], end: Order) -> Bool {
  match moves {
    [only] => after(order, only) == end
    [first, second] => after(after(order, first), second) == end
    else => false
  }
}
