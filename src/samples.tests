// Orders for the other tests to try.
import ./controller { Lane, Routine }
import ./order { Order, Place }

pub type Position = Int where 0 <= it <= 12
pub data Move { routine: Routine, lane: Lane, position: Position }

pub fn order_after(moves: [Move]) -> Order {
  var order = Order.initial()
  for move in moves {
    order.move(move.routine, Place { lane: move.lane, position: move.position })
  }

  order
}
