// Orders for the other tests to try.
import ./controller { Lane, Routine }
import ./order { Order, Place }
import ./schedule

pub type Position = Int where 0 <= it <= 12
pub data Move { routine: Routine, lane: Lane, position: Position }

pub fn order_after(moves: [Move]) -> Order {
  var order = Order.initial()
  for move in moves {
    order.move(move.routine, Place { lane: move.lane, position: move.position })
  }

  order
}

// Puts these routines in the two faster lanes, and all the others in the slow one.
pub fn order_with(fast: [Routine], medium: [Routine]) -> Order {
  var order = Order.initial()
  for routine in Routine.all { order.move(routine, Place { lane: :slow, position: 12 }) }
  for position, routine in fast { order.move(routine, Place { lane: :fast, position }) }
  for position, routine in medium { order.move(routine, Place { lane: :medium, position }) }
  order
}

// Most random orders are overloaded, and have no delays to compare. This skips the moves that would
// overload a lane.
pub fn workable_order_after(moves: [Move]) -> Order {
  var order = Order.initial()
  for move in moves {
    var moved = order
    moved.move(move.routine, Place { lane: move.lane, position: move.position })
    if not Lane.all.any(lane => schedule.is_overloaded(moved, lane)) { order = moved }
  }

  order
}
