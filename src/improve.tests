import ./budgets { no_budgets }
import ./samples { budgets_of, order_with }

test "an overload comes first, then a missed budget, and then the backward pairs" {
  overloaded = order_with([:heat_model], [])
  expect decide(overloaded, each(no_budgets, budgets_of([(4, 1)]))).finding is :overloaded
  expect decide(Order.initial(), budgets_of([(1, 1_250), (3, 1_295)])).finding is :nothing_qualifies
  expect decide(Order.initial(), each(no_budgets, budgets_of([(4, 20_445)]))).finding
    is :cleared(1, none)
}
