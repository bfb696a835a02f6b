import ./controller { routes }
import ./order { Move, Place }
import ./processor
import ./samples { extreme_orders, order_after, order_with, orders_after }

fn expect_same_as_processor(order: Order) {
  recording = processor.record(order, 600_000)
  for route in routes {
    expect time(order, route) == recording.response_time(order, route.routines)
  }
}

test "the built-in order's response times" {
  expect routes.filter_map(route => time(Order.initial(), route))
    == [1_410, 13_495, 1_295, 20_445, 12_635, 110_760, 117_825, 110_025]
}

test "a slow lane can give a short delay and a long response time" {
  order = order_after([
    Move { routine: :pedal_filter, to: Place { lane: :slow, position: 0 } },
    Move { routine: :torque_demand, to: Place { lane: :slow, position: 1 } },
    Move { routine: :throttle_drive, to: Place { lane: :slow, position: 2 } },
  ])
  expect tracing.delay(order, routes[3]) == 1_860 and time(order, routes[3]) == 101_860
}

test "only the routes through an overloaded lane have no response time" {
  order = order_with([:crank_decode, :spark_timing, :air_model, :pedal_filter], [:lambda_control])
  expect routes.filter(route => time(order, route) is not none) == [routes[0]]
}

test "the response times of the extreme orders are the same as a processor's" {
  expect_same_as_processor(each(extreme_orders()))
}

test "the response times of any order are the same as a processor's" (moves: List<Move>) {
  set_time_limit(120s)
  for order in orders_after(moves) { expect_same_as_processor(order) }
}

// The oldest reading is replaced at the very next write. The two are worked out in different ways.
test "a response time is the delay and one more turn of the output's lane" (moves: List<Move>) {
  for order in orders_after(moves) {
    for route in routes {
      period = order.place(route.routines[route.routines.size - 1]).lane.period
      expect time(order, route) == tracing.delay(order, route).map(delay => delay + period)
    }
  }
}
