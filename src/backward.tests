import ./controller { routes }
import ./order { Place }
import ./samples { order_with }

test "the initial order has one backward pair, which is on one route" {
  pair = Pair { writer: :torque_demand, reader: :throttle_drive }
  expect pairs(Order.initial()) == [pair]
  expect routes.filter(route => pair.is_on(route)).map(route => route.title())
    == ["Pedal → Throttle"]
}

test "a pair is mended by moving either routine past the other, or out of the lane" {
  var order = Order.initial()
  (routine, place) = each(
    (Routine.throttle_drive, Place { lane: :medium, position: 2 }),
    (Routine.torque_demand, Place { lane: :medium, position: 1 }),
    (Routine.throttle_drive, Place { lane: :fast, position: 0 }),
  )
  order.move(routine, place)
  expect pairs(order).is_empty()
}

test "a reader that's ahead of two of its writers is in two pairs" {
  order = order_with([:spark_timing, :crank_decode, :knock_detect], [])
  expect pairs(order).filter(pair => pair.has(:spark_timing)).map(pair => pair.writer)
    == [:crank_decode, :knock_detect]
}
