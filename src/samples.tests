// Orders and budgets for the other tests to try.
import ./budgets { Budget, Budgets, no_budgets }
import ./controller { Lane, Routine, route_count, routes }
import ./order { Move, Order, Place }
import ./plan { Plan }
import ./report
import ./response
import ./schedule

pub fn order_after(moves: [Move]) -> Order {
  var order = Order.initial()
  for move in moves { order.move(move.routine, move.to) }
  order
}

// Puts these routines in the two faster lanes, and all the others in the slow one.
pub fn order_with(fast: [Routine], medium: [Routine]) -> Order {
  var order = Order.initial()
  for routine in Routine.all { order.move(routine, Place { lane: :slow, position: 12 }) }
  for position, routine in fast { order.move(routine, Place { lane: :fast, position }) }
  for position, routine in medium { order.move(routine, Place { lane: :medium, position }) }
  order
}

// Most random orders are overloaded, and have no delays to compare. This skips the moves that would
// overload a lane.
pub fn workable_order_after(moves: [Move]) -> Order { order_sparing(Lane.all, moves) }

// Skips the moves that would overload one of these lanes.
fn order_sparing(lanes: [Lane], moves: [Move]) -> Order {
  var order = Order.initial()
  for move in moves {
    var moved = order
    moved.move(move.routine, move.to)
    if not lanes.any(lane => schedule.is_overloaded(moved, lane)) { order = moved }
  }

  order
}

// One order that may have any overloads, one that has them only in the slower lanes, if at all, and
// one in which every route has a delay.
pub fn orders_after(moves: [Move]) -> List<Order> {
  [order_after(moves), order_sparing([:fast], moves), workable_order_after(moves)]
}

// The built-in order, with its backward pair mended.
pub fn mended_order() -> Order {
  var order = Order.initial()
  order.move(:throttle_drive, Place { lane: :medium, position: 2 })
  order
}

pub fn slow_and_backward_order() -> Order {
  var order = Order.initial()
  for routine in Routine.all { order.move(routine, Place { lane: :slow, position: 0 }) }
  order.move(:injector_drive, Place { lane: :slow, position: 0 })
  order
}

// Random moves seldom reach these.
pub fn extreme_orders() -> List<Order> {
  [
    // This has the widest figures.
    slow_and_backward_order(),
    // The 1 ms lane is empty, and a route of four routines runs with no waits.
    order_with([], [:crank_decode, :air_model, :fuel_dose, :injector_drive]),
    // The 1 ms lane leaves just 95 µs in each turn, so the slowest runs are drawn out the most.
    order_with([:air_model, :throttle_drive, :spark_timing], []),
    // Only the route from the crank to the spark stays clear of the overloaded lanes.
    order_with([:spark_timing, :crank_decode, :air_model, :pedal_filter], [:lambda_control]),
    // Only the slowest lane is overloaded.
    order_with(
      [:crank_decode, :knock_detect, :spark_timing, :air_model],
      [:fuel_dose, :injector_drive],
    ),
  ]
}

// An order as three plain lists, for the models.
pub type Lanes = [List<Routine>; 3]

pub fn lanes_of(order: Order) -> Lanes {
  [copy order.routines(:fast), copy order.routines(:medium), copy order.routines(:slow)]
}

// What a save of that order writes.
pub fn file_of(order: Order, budgets: Budgets = no_budgets) -> Text {
  report.encode(Plan { order, budgets })
}

pub fn without_spaces(file: Str) -> Text { file.words().list().join("") }

// Takes each route by the number that it has on the screen.
pub fn budgets_of(numbered: [(Int, Budget)]) -> Budgets {
  var budgets = no_budgets
  for (number, budget) in numbered { budgets[number - 1] = budget }
  budgets
}

// Random budgets are seldom near a response time, so most of these are worked out from it.
pub type Aim = no_budget | just_missed | just_met | half | double | exactly(Budget)
pub type Aims = [Aim; route_count]

pub fn budgets_aimed_at(order: Order, aims: Aims) -> Budgets {
  var budgets = no_budgets
  for index, route in routes {
    time = response.time(order, route) else 50_000
    budgets[index] = match aims[index] {
      :no_budget => none
      :just_missed => Budget.of(time - 1)
      :just_met => Budget.of(time)
      :half => Budget.of(time / 2)
      :double => Budget.of(time * 2)
      :exactly(budget) => budget
    }
  }

  budgets
}
