import ./controller { Value, routes }
import ./order { Move, Place }
import ./processor
import ./samples { order_after, order_with, workable_order_after }

fn route_from(sensor: Value, output: Value) -> Route {
  routes.first_where(route => route.sensor == sensor and route.output() == output)
    else panic("there's no such route")
}

// A reading takes under a pattern for each of a route's four routines, so the fifth is steady.
fn expect_same_as_processor(order: Order) {
  recording = processor.record(order, 500_000)
  for route in routes {
    is_late = recording.is_late_on(order, route.routines)
    expected = if is_late { none } else { recording.ages(route.routines).max() }
    expect delay(order, route) == expected
  }
}

test "a value that's written as its reader starts is seen, and one that's written later isn't" {
  writer = Timing { lane: :medium, start: 100, end: 300 }
  expect [299, 300, 10_299, 10_300].map(moment => turn_seen(writer, moment)) == [-1, 0, 0, 1]
}

test "routines in their natural order deliver a reading within one turn" {
  expect delay(Order.initial(), route_from(:crank, :spark)) == 115 + 160 + 135
}

test "a reader that's ahead of its writer adds a cycle" {
  var order = Order.initial()
  expect delay(order, route_from(:pedal, :throttle)) == 10_000 + 180 + 265

  order.move(:torque_demand, Place { lane: :medium, position: 1 })
  expect delay(order, route_from(:pedal, :throttle)) == 180 + 425 + 265 + 495
}

test "a slow value is oldest at its last use, and not at its first" {
  timings = chain(Order.initial(), route_from(:airflow, :injector)) else panic("it's overloaded")
  ages = [4, 13, 3].map(turn => journey(timings, turn).age())
  expect ages == [2_635, 11_635, 11_635]
  expect slowest_turn(timings) == 3
}

test "only the routes through an overloaded lane lose their delay" {
  order = order_with([:crank_decode, :spark_timing, :air_model, :pedal_filter], [:lambda_control])
  expect routes.filter(route => delay(order, route) is not none) == [route_from(:crank, :spark)]
}

test "the delays are the same as a processor's, with everything slow and backward" {
  order = samples.slow_and_backward_order()

  // The sensor is read last in a turn of 7,020 µs, and the output is written first, three turns on.
  expect delay(order, route_from(:crank, :injector)) == 300_000 + 85 - (7_020 - 115)
  expect_same_as_processor(order)
}

test "the delays of the extreme orders are the same as a processor's" {
  expect_same_as_processor(each(samples.extreme_orders()))
}

test "the delays of any order are the same as a processor's" (moves: List<Move>) {
  expect_same_as_processor(order_after(moves))
  expect_same_as_processor(workable_order_after(moves))
}
