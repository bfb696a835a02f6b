import ./samples { order_after }

test "a routine moves within its lane" {
  var order = Order.initial()
  order.move(:lambda_control, Place { lane: :slow, position: 1 })
  expect order.routines(:slow) == [:heat_model, :lambda_control, :fan_control]
}

test "a routine moves to another lane, and goes last if that one is shorter" {
  var order = Order.initial()
  order.move(:fuel_dose, Place { lane: :slow, position: 4 })
  expect order.place(:fuel_dose) == Place { lane: :slow, position: 3 }
  expect not order.routines(:medium).has(:fuel_dose)
}

test "no moves lose or double a routine" (moves: List<Move>) {
  order = order_after(moves)
  placed = order.routines(:fast) + order.routines(:medium) + order.routines(:slow)
  expect placed.sorted_by(routine => Int(routine)) == Routine.all
}
