// Clears all the backward pairs at once, by reordering each lane's own routines.
import ./backward { Pair }
import ./budgets { Budgets, is_within, keeps_met_budgets, verdict }
import ./controller { Lane, RouteIndex, Routine, routes }
import ./order { Order }
import ./response
import ./schedule

pub type Outcome = cleared(Order, pair_count: Size) | no_pairs | breaks_budget(RouteIndex)

// Mending one route can delay another, so this refuses if a budget that's met would be missed.
pub fn clear_pairs(order: Order, budgets: Budgets) -> Outcome {
  claim (result is :no_pairs) == backward.pairs(order).is_empty()
  claim if result is :cleared(cleared, count) {
    cleared == without_pairs(order) and count == backward.pairs(order).size
  }

  // It refuses only for a budget that would really break, and never breaks one.
  claim if result is :breaks_budget(index) {
    budgets[index] is some(budget)
      and is_within(order, routes[index], budget)
      and not is_within(without_pairs(order), routes[index], budget)
  }

  claim if result is :cleared(cleared, _) { keeps_met_budgets(order, cleared, budgets) }

  claim never panics
  claim terminates

  pairs = backward.pairs(order)
  if pairs.is_empty() { return :no_pairs }

  cleared = without_pairs(order)
  for index, route in routes {
    budget = budgets[index] else continue
    if verdict(order, route, budget) is :met and verdict(cleared, route, budget) is not :met {
      return :breaks_budget(index)
    }
  }

  :cleared(cleared, pairs.size)
}

// A route whose response time grew, with its times before and after.
pub data Slowdown { route_index: RouteIndex, before: Int, after: Int }

// The route whose response time grew by the greatest factor, or the first of those that tie.
pub fn greatest_slowdown(before: Order, after: Order) -> Slowdown? {
  claim is_greatest_slowdown(result, before, after, routes.size)
  claim never panics
  claim terminates

  var greatest: Slowdown? = none
  for route_index, route in routes {
    invariant is_greatest_slowdown(greatest, before, after, route_index)

    was = response.time(before, route) else continue
    now = response.time(after, route) else continue

    // Multiplying across compares the factors exactly.
    if now > was and (greatest is not some(other) or now * other.before > other.after * was) {
      greatest = Slowdown { route_index, before: was, after: now }
    }
  }

  greatest
}

// Whether that's the right one to name among the first `count` routes, with its true times.
spec fn is_greatest_slowdown(named: Slowdown?, before: Order, after: Order, count: Int) -> Bool {
  (if named is some(slowdown) {
    slowdown.route_index < count
      and response.time(before, routes[slowdown.route_index]) == slowdown.before
      and response.time(after, routes[slowdown.route_index]) == slowdown.after
      and slowdown.before < slowdown.after
  })
    and every index in 0..min(count, routes.size) {
      if response.time(before, routes[index]) is some(was)
          and response.time(after, routes[index]) is some(now)
          and was < now {
        named is some(slowdown)
          and now * slowdown.before <= slowdown.after * was
          and (index >= slowdown.route_index or now * slowdown.before < slowdown.after * was)
      }
    }
}

fn without_pairs(order: Order) -> Order {
  claim every pair: Pair { not backward.is_backward(result, pair) }
  claim every lane: Lane { is_permutation(result.routines(lane), order.routines(lane)) }
  claim every lane: Lane {
    if is_forward(order.routines(lane)) { result.routines(lane) == order.routines(lane) }
  }

  claim every lane: Lane { schedule.work(result, lane) == schedule.work(order, lane) }

  claim never panics
  claim terminates

  Order.from_lanes([
    refilled(order.routines(:fast)),
    refilled(order.routines(:medium)),
    refilled(order.routines(:slow)),
  ]) catch _ {
    never
  }
}

// Each place goes to the earliest routine that reads nothing from one that's still waiting.
fn refilled(routines: [Routine]) -> List<Routine> {
  claim is_permutation(result, routines)
  claim is_forward(result)
  claim if is_forward(routines) { result == routines }
  claim never panics
  claim terminates

  var waiting = copy routines, placed = List<Routine>()
  while not waiting.is_empty() {
    invariant is_permutation(placed + waiting, routines)

    // What's been placed reads nothing from a later place, or from what's still waiting.
    invariant is_forward(placed)
    invariant every reader in placed {
      every writer in waiting { not writer.feeds(reader) }
    }

    invariant if is_forward(routines) { placed + waiting == routines }
    decreases waiting.size

    proof one_is_ready(waiting)
    next = waiting.find_where(routine => is_ready(routine, waiting)) else never
    placed.push(waiting.remove(next))
  }

  placed
}

fn is_ready(routine: Routine, waiting: [Routine]) -> Bool {
  not waiting.any(writer => writer.feeds(routine))
}

// No routine is ahead of one that it reads from.
spec fn is_forward(routines: [Routine]) -> Bool {
  every later in 0..routines.size {
    every earlier in 0..later { not routines[later].feeds(routines[earlier]) }
  }
}

// No value feeds back into itself, so the routine that's nearest to the sensors waits for nothing.
proof fn one_is_ready(waiting: [Routine]) {
  require 0 < waiting.size
  claim any routine in waiting {
    every writer in waiting { not writer.feeds(routine) }
  }

  prove every writer: Routine {
    every reader: Routine {
      if writer.feeds(reader) { depth(writer) < depth(reader) }
    }
  }

  prove waiting.min_by(routine => depth(routine)) is some(nearest)
    and every writer in waiting { not writer.feeds(nearest) }
}

// The most routines that a value passes through on its way from a sensor to this one.
spec fn depth(routine: Routine) -> Int {
  match routine {
    :crank_decode | :knock_detect | :pedal_filter | :lambda_control | :heat_model => 0
    :spark_timing | :torque_demand | :air_model | :fan_control => 1
    :throttle_drive | :fuel_dose => 2
    :injector_drive => 3
  }
}
