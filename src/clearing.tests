import ./backward
import ./controller { Lane }
import ./order { Move }
import ./samples { order_with, orders_after }

// Goes through a refilled lane a place at a time. Each has to go to the earliest routine that reads
// nothing from one that's still waiting for a place.
fn expect_refilled(before: [Routine], after: [Routine]) {
  expect after.size == before.size
  for place, routine in after {
    waiting = before.filter(other => not after[..place].has(other))
    unwritten = waiting.map(other => other.writes)
    free = waiting.filter(other => other.reads.all(value => not unwritten.has(value)))
    expect routine == free[0]
  }
}

fn expect_cleared(order: Order) {
  cleared = without_pairs(order)
  expect backward.pairs(cleared).is_empty()
  for lane in Lane.all {
    expect_refilled(order.routines(lane), cleared.routines(lane))
    has_pair = backward.pairs(order).any(pair => order.routines(lane).has(pair.reader))
    expect (cleared.routines(lane) != order.routines(lane)) == has_pair
  }
}

test "a reader waits for its writer, and the routines between them go ahead" {
  order = order_with([], [:throttle_drive, :air_model, :torque_demand, :fan_control])
  expect without_pairs(order).routines(:medium)
    == [:air_model, :torque_demand, :throttle_drive, :fan_control]
}

test "a routine doesn't wait for one that only feeds it by way of another lane" {
  order = order_with([:torque_demand], [:throttle_drive, :pedal_filter])
  expect without_pairs(order).routines(:medium) == [:throttle_drive, :pedal_filter]
}

test "the extreme orders' lanes are refilled from the top" {
  expect_cleared(each(samples.extreme_orders()))
}

test "any order's lanes are refilled from the top" (moves: List<Move>) {
  for order in orders_after(moves) { expect_cleared(order) }
}
