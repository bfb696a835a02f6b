// Clears all the backward pairs at once, by reordering each lane's own routines.
import ./backward
import ./budgets { Budgets, verdict }
import ./controller { Routine, routes }
import ./order { Order }

pub type Outcome = cleared(Order, pair_count: Size) | no_pairs | breaks_budget(route_index: Size)

// Mending one route can delay another, so this refuses if a budget that's met would be missed.
pub fn clear_pairs(order: Order, budgets: Budgets) -> Outcome {
  pairs = backward.pairs(order)
  if pairs.is_empty() { return :no_pairs }

  cleared = without_pairs(order)
  for index, route in routes {
    budget = budgets[index] else continue
    if verdict(order, route, budget) is :met and verdict(cleared, route, budget) is not :met {
      return :breaks_budget(index)
    }
  }

  :cleared(cleared, pairs.size)
}

fn without_pairs(order: Order) -> Order {
  Order.from_lanes([
    refilled(order.routines(:fast)),
    refilled(order.routines(:medium)),
    refilled(order.routines(:slow)),
  ]) catch _ {
    never
  }
}

// Each place goes to the earliest routine that reads nothing from one that's still waiting.
fn refilled(routines: [Routine]) -> List<Routine> {
  var waiting = copy routines, placed = List<Routine>()
  while not waiting.is_empty() {
    // There's always one, because no value feeds back into itself.
    next = waiting.find_where(routine => is_ready(routine, waiting)) else never
    placed.push(waiting.remove(next))
  }

  placed
}

fn is_ready(routine: Routine, waiting: [Routine]) -> Bool {
  not waiting.any(writer => writer.feeds(routine))
}
