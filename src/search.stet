// Looks for an order, one or two moves away, that comes closer to meeting the budgets.
part search_rules

import ./budgets { Budgets, is_within, keeps_met_budgets }
import ./controller { Lane, Routine, route_count, routes }
import ./order { Move, Order, Place }
import ./response
import ./schedule

pub data Better { order: Order, moves: List<Move> }

// An order in which no lane is overloaded, with each route's response time.
type Timed { order: Order, times: [Size; route_count] }
  claim is_workable(@order)
  claim every index, route in routes { response.time(@order, route) == @times[index] }

// The excess, the number of moves and the sum of the response times. The least is the best.
type Rank = (Int, Int, Int)

data Candidate { order: Order, moves: List<Move>, rank: Rank }

// Returns none if no order qualifies. None does while a lane is overloaded or no budget is missed.
pub fn find_better(order: Order, budgets: Budgets) -> Better? {
  claim if result is some(better) {
    leads_to(order, better.moves, better.order) and is_qualified(better.order, order, budgets)
  }

  // If any order within two moves qualifies, one is found that's at least as good.
  claim every first: Move {
    if is_possible(order, first) { is_no_worse(result, after(order, first), 1, order, budgets) }
  }

  claim every first: Move {
    every second: Move {
      if is_possible(order, first) and is_possible(after(order, first), second) {
        is_no_worse(result, after(after(order, first), second), 2, order, budgets)
      }
    }
  }

  // Whatever it takes to qualify, no lane is overloaded and no budget that was met is broken.
  claim if result is some(better) {
    is_workable(better.order) and keeps_met_budgets(order, better.order, budgets)
  }

  claim never panics
  claim terminates

  now = try with_times(order)
  if excess(now, budgets) == 0 { return none }

  var best: Candidate? = none
  near = orders_near(order)
  for other, moves in near {
    invariant if best is some(kept) {
      leads_to(order, kept.moves, kept.order)
        and is_qualified(kept.order, order, budgets)
        and kept.rank.0 == excess_of(kept.order, budgets)
        and kept.rank.1 == kept.moves.size
        and kept.rank.2 == total_time(kept.order)
    }

    invariant every judged, way in near {
      if not _rest.has(judged) and is_qualified(judged, order, budgets) {
        best is some(kept) and ranks_as_well(kept.order, kept.moves.size, judged, way.size, budgets)
      }
    }

    next = with_times(other) else continue
    if not qualifies(next, now, budgets) { continue }
    rank = (excess(next, budgets), moves.size, next.total())
    if best is some(earlier) and earlier.rank <= rank { continue }
    best = Candidate { order: other, moves, rank }
  }

  chosen = try best
  Better { order: chosen.order, moves: chosen.moves }
}

// Each order within two moves, with the fewest moves that reach it. Most can be reached in several
// ways, and judging each just once makes the search about three times as fast.
fn orders_near(order: Order) -> Map<Order, List<Move>> {
  claim every other, moves in result { leads_to(order, moves, other) }
  claim every first: Move {
    if is_possible(order, first) { result.get(after(order, first)) is some([_]) }
  }

  claim every first: Move {
    every second: Move {
      if is_possible(order, first) and is_possible(after(order, first), second) {
        result.has(after(after(order, first), second))
      }
    }
  }

  var near = Map<Order, List<Move>>()
  add_neighbors(edit near, order, [])

  // That includes the overloaded ones, since a second move can put them right.
  neighbors = copy near
  for halfway, moves in neighbors {
    invariant every other, way in near { leads_to(order, way, other) }
    invariant every other, way in neighbors { near.get(other) == way }
    invariant every other, _ in neighbors {
      if not _rest.has(other) {
        every second: Move {
          if is_possible(other, second) { near.has(after(other, second)) }
        }
      }
    }

    add_neighbors(edit near, halfway, moves)
  }

  near
}

fn add_neighbors(edit near: Map<Order, List<Move>>, from: Order, earlier: [Move]) {
  claim every move: Move {
    if is_possible(from, move) { near.has(after(from, move)) }
  }

  claim every other, way in old near { near.get(other) == way }
  claim every other, way in near {
    (old near).has(other) or is_extension(way, earlier, from, other)
  }

  moves = possible_moves(from)
  for at, move in moves {
    invariant every tried in moves[..at] { near.has(after(from, tried)) }
    invariant every other, way in old near { near.get(other) == way }
    invariant every other, way in near {
      (old near).has(other) or is_extension(way, earlier, from, other)
    }

    next = after(copy from, move)
    if not near.has(next) { near[next] = earlier + [move] }
  }
}

spec fn is_extension(way: [Move], earlier: [Move], from: Order, to: Order) -> Bool {
  way.last() is some(move) and way == earlier + [move] and after(from, move) == to
}

fn after(take order: Order, move: Move) -> Order {
  claim never panics
  claim terminates

  order.move(move.routine, move.to)
  order
}

fn possible_moves(order: Order) -> List<Move> {
  claim every move: Move {
    if is_possible(order, move) { result.has(move) }
  }

  places = Lane.all.flat_map(lane => places_in(order, lane))
  prove every place: Place {
    if place.position <= order.routines(place.lane).size { places.has(place) }
  }

  var moves = List<Move>()
  for at, routine in Routine.all {
    invariant every move: Move {
      if Int(move.routine) < at and places.has(move.to) { moves.has(move) }
    }

    more = places.map(to => Move { routine, to })
    prove every to in places { more.has(Move { routine, to }) }
    moves.append(more)
  }

  moves
}

fn places_in(order: Order, lane: Lane) -> List<Place> {
  claim every position in 0..=order.routines(lane).size { result.has(Place { lane, position }) }

  List.filled_by(order.routines(lane).size + 1, position => Place { lane, position })
}

fn with_times(order: Order) -> Timed? {
  claim (result is not none) == is_workable(order)
  claim if result is some(timed) { timed.order == order }

  if Lane.all.any(lane => schedule.is_overloaded(order, lane)) { return none }

  var times: [Size; route_count] = [0; route_count]
  for index, route in routes { times[index] = response.time(order, route) else never }

  Timed { order, times }
}

fn Timed.total(self) -> Int {
  claim result == total_time(@order)

  @times.sum()
}

fn excess(timed: Timed, budgets: Budgets) -> Int {
  claim result == excess_of(timed.order, budgets)
  claim result >= 0
  claim (result == 0) == meets_all(timed.order, budgets)

  var total = 0
  for index, time in timed.times {
    if budgets[index] is some(budget) and time > budget { total += time - budget }
  }

  total
}

fn qualifies(next: Timed, now: Timed, budgets: Budgets) -> Bool {
  claim result == is_qualified(next.order, now.order, budgets)

  excess(next, budgets) < excess(now, budgets) and every index, time in next.times {
    match budgets[index] {
      some(budget) => now.times[index] > budget or time <= budget
      none => time <= 2 * now.times[index]
    }
  }
}
