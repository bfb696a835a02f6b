// The limits that the engineer puts on the routes' response times, and whether an order meets them.
import ./controller { Route, route_count, routes }
import ./order { Order }
import ./response

pub const min_budget = 1
pub const max_budget = 1_000_000

pub type Budget = Int where min_budget <= it <= max_budget

// Each route's budget, in the order of the routes.
pub type Budgets = [Budget?; route_count]

pub const no_budgets: Budgets = [none; route_count]

// Takes digits alone, or grouped just as the screen writes them, with any spaces at either end.
pub fn parse_budget(text: Str) -> Budget? {
  claim every budget: Budget {
    (result == budget)
      == (text.trim_chars(" ").parse_digits(10) == some(budget)
        or text.trim_chars(" ") == budget.with_commas())
  }

  number = text.trim_chars(" ")
  proof replacing_drops_commas(number)
  prove every budget: Budget {
    if number == budget.with_commas() { number.replace(",", "").parse_digits(10) == some(budget) }
  } by {
    decimal_without_commas(budget)
  }

  budget = try Budget.of(try number.replace(",", "").parse_digits(10))
  if number.has(',') and number != budget.with_commas() { return none }
  budget
}

proof fn replacing_drops_commas(text: [u8]) {
  claim text.replace(",", "") == text.filter(byte => byte != ',')
  decreases text.size

  if text.find_bytes(",") is some(at) {
    replacing_drops_commas(text[at + 1..])
    prove text == text[..at] + [','] + text[at + 1..]
  }
}

// A route through an overloaded lane has no response time, and so misses its budget.
pub type Verdict = met | missed_by(Int) | overloaded

pub fn verdict(order: Order, route: Route, budget: Budget) -> Verdict {
  claim (result is :met) == is_within(order, route, budget)
  claim (result is :overloaded) == (response.time(order, route) is none)
  claim if result is :missed_by(excess) {
    response.time(order, route) is some(time) and time == budget + excess
  }

  claim never panics
  claim terminates

  time = response.time(order, route) else return :overloaded
  if time <= budget { :met } else { :missed_by(time - budget) }
}

pub spec fn is_within(order: Order, route: Route, budget: Int) -> Bool {
  response.time(order, route) is some(time) and time <= budget
}

// Whether every budget that was met before a change of order is still met after it.
pub spec fn keeps_met_budgets(before: Order, after: Order, budgets: Budgets) -> Bool {
  every index, route in routes {
    if budgets[index] is some(budget) and is_within(before, route, budget) {
      is_within(after, route, budget)
    }
  }
}

pub fn missed_count(order: Order, budgets: Budgets) -> Size {
  claim (result == 0) == every index, route in routes {
    if budgets[index] is some(budget) { is_within(order, route, budget) }
  }

  claim never panics
  claim terminates

  var missed: Size = 0
  for index, route in routes {
    if budgets[index] is some(budget) and verdict(order, route, budget) is not :met { missed += 1 }
  }

  missed
}
