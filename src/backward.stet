// Finds the backward pairs: two routines in one lane, where the one that reads a value runs ahead
// of the one that writes it, and so gets it a whole cycle late.
import ./controller { Lane, Route, Routine }
import ./order { Order }
import ./schedule
import ./tracing

pub data Pair { writer: Routine, reader: Routine }

pub fn Pair.has(self, routine: Routine) -> Bool { routine == @writer or routine == @reader }

pub fn Pair.is_on(self, route: Route) -> Bool {
  any step in 1..route.routines.size {
    route.routines[step - 1] == @writer and route.routines[step] == @reader
  }
}

pub fn is_backward(order: Order, pair: Pair) -> Bool {
  claim result
    == (pair.reader.reads.has(pair.writer.writes)
      and Lane.all.any(lane => is_ahead(order.routines(lane), pair.reader, pair.writer)))

  writer = order.place(pair.writer)
  reader = order.place(pair.reader)
  pair.writer.feeds(pair.reader)
    and writer.lane == reader.lane
    and reader.position < writer.position
}

spec fn is_ahead(routines: [Routine], first: Routine, second: Routine) -> Bool {
  routines.find(first) is some(earlier) and routines.find(second) is some(later) and earlier < later
}

// Whether the routine at that step of the route is ahead of the one that it reads from.
pub fn is_late_at(order: Order, route: Route, step: Size) -> Bool {
  step > 0
    and is_backward(order, Pair { writer: route.routines[step - 1], reader: route.routines[step] })
}

pub fn pairs(order: Order) -> List<Pair> {
  claim every pair: Pair { result.has(pair) == is_backward(order, pair) }
  claim never panics

  candidates = Routine.all.flat_map(writer => Routine.all.map(reader => Pair { writer, reader }))
  prove every pair: Pair { candidates.has(pair) }
  candidates.filter(pair => is_backward(order, pair))
}

// Within a lane, a reader gets the value of the turn before if the pair is backward, and otherwise
// that of its own turn. So each pair that's pointed out costs exactly one cycle, and none is
// missed.
pub proof fn a_backward_pair_costs_one_cycle(order: Order, pair: Pair, turn: Int) {
  require pair.writer.feeds(pair.reader)
  require order.place(pair.writer).lane == order.place(pair.reader).lane
  claim if schedule.timing(order, pair.writer) is some(writer)
      and schedule.timing(order, pair.reader) is some(reader) {
    tracing.turn_seen(writer, tracing.run_in(reader, turn).start)
      == if is_backward(order, pair) { turn - 1 } else { turn }
  }

  if is_backward(order, pair) {
    schedule.lanes_keep_their_order(order, pair.reader, pair.writer)
  } else {
    schedule.lanes_keep_their_order(order, pair.writer, pair.reader)
  }
}
