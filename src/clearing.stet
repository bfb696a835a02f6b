// Clears all the backward pairs at once, by reordering each lane's own routines.
import ./controller { Routine }
import ./order { Order }

pub fn without_pairs(order: Order) -> Order {
  Order.from_lanes([
    refilled(order.routines(:fast)),
    refilled(order.routines(:medium)),
    refilled(order.routines(:slow)),
  ]) catch _ {
    never
  }
}

// Each place goes to the earliest routine that reads nothing from one that's still waiting.
fn refilled(routines: [Routine]) -> List<Routine> {
  var waiting = copy routines, placed = List<Routine>()
  while not waiting.is_empty() {
    // There's always one, because no value feeds back into itself.
    next = waiting.find_where(routine => is_ready(routine, waiting)) else never
    placed.push(waiting.remove(next))
  }

  placed
}

fn is_ready(routine: Routine, waiting: [Routine]) -> Bool {
  not waiting.any(writer => writer.feeds(routine))
}
