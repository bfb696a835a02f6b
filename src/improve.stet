// Decides what f does. While a budget is missed it searches for a better order, and otherwise it
// clears the backward pairs. `App.improve_order` applies that, and improve_view.stet words it.
import ./backward { Pair }
import ./budgets { Budgets, keeps_met_budgets, missed_count }
import ./clearing { Slowdown }
import ./controller { Lane, RouteIndex, Routine }
import ./order { Move, Order }
import ./schedule
import ./search { is_workable, meets_all }

// What f does, or why it does nothing.
pub type Finding =
  | moved(List<Move>)
  | cleared(pair_count: Size, slowdown: Slowdown?)
  | overloaded
  | nothing_qualifies
  | nothing_to_do
  | breaks_budget(RouteIndex)

// If nothing moves, `order` is the one from before.
pub data Decision { order: Order, finding: Finding }

pub fn decide(order: Order, budgets: Budgets) -> Decision {
  spec is_for_search = is_workable(order) and not meets_all(order, budgets)
  spec is_for_clearing = is_workable(order) and meets_all(order, budgets)

  // Which job it does.
  claim (result.finding is :overloaded) == not is_workable(order)
  claim (result.finding is :moved(_) | :nothing_qualifies) == is_for_search
  claim result.order
    == if is_for_search and search.find_better(order, budgets) is some(better) {
      better.order
    } else if is_for_clearing and clearing.clear_pairs(order, budgets) is :cleared(cleared, _) {
      cleared
    } else {
      order
    }

  // What it finds is what happened.
  claim (result.order != order) == (result.finding is :moved(_) | :cleared(_, _))
  claim if result.finding is :cleared(count, slowdown) {
    count == backward.pairs(order).size
      and slowdown == clearing.greatest_slowdown(order, result.order)
  }

  claim if result.finding is :cleared(_, _) {
    (every pair: Pair { not backward.is_backward(result.order, pair) }) and every routine: Routine {
      result.order.place(routine).lane == order.place(routine).lane
    }
  }

  // Whichever job it does, no lane becomes overloaded and no budget that was met is broken.
  claim every lane: Lane {
    if schedule.is_overloaded(result.order, lane) { schedule.is_overloaded(order, lane) }
  }

  claim keeps_met_budgets(order, result.order, budgets)

  if Lane.all.any(lane => schedule.is_overloaded(order, lane)) {
    Decision { order, finding: :overloaded }
  } else if missed_count(order, budgets) > 0 {
    search_for_better(order, budgets)
  } else {
    clear_pairs(order, budgets)
  }
}

fn search_for_better(order: Order, budgets: Budgets) -> Decision {
  better = search.find_better(order, budgets)
    else return Decision { order, finding: :nothing_qualifies }
  Decision { order: better.order, finding: :moved(better.moves) }
}

fn clear_pairs(order: Order, budgets: Budgets) -> Decision {
  match clearing.clear_pairs(order, budgets) {
    :cleared(cleared, count) => {
      slowdown = clearing.greatest_slowdown(order, cleared)
      Decision { order: cleared, finding: :cleared(count, slowdown) }
    }
    :no_pairs => Decision { order, finding: :nothing_to_do }
    :breaks_budget(index) => Decision { order, finding: :breaks_budget(index) }
  }
}
