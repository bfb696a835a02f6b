// How long a change at a sensor can wait for a write of the output that takes account of it.
//
// The readings that get through a route are evenly spaced, one for each turn of its slowest lane.
// So it's enough to follow one of them, which is far quicker than tracing every write in the
// pattern.
import ./controller { Lane, Route, Routine, pattern_length }
import ./order { Order }
import ./schedule { Timing }
import ./tracing { Chain, end_in, sensor_read_at, start_in }

// No routine comes twice on a route.
const max_steps = Routine.all.size

// Each routine on a route and the wait before it take under a pattern each, and a change waits at
// most one more to be read. No route comes near this, but it shows that nothing overflows.
const time_bound = (2 * max_steps + 1) * pattern_length

// One of the readings that get through the routines so far, and when the last of those first writes
// it. The others are whole turns of the slowest lane earlier or later.
data Flow { read_at: Int, written_at: Int, slowest: Lane }

fn Flow.through(self, next: Timing) -> Flow {
  if next.lane.period <= @slowest.period {
    // This routine sees every reading, in its first run after that's written.
    turn = (@written_at - next.start).ceil_div(next.lane.period)
    return Flow { ..self, written_at: tracing.run_in(next, turn).end }
  }

  // A slower one passes on only the newest.
  shift = (next.start - @written_at).floor_div(@slowest.period) * @slowest.period
  Flow { read_at: @read_at + shift, written_at: next.end, slowest: next.lane }
}

// The response time that's shown and saved, or none if the route passes through an overloaded lane.
pub fn time(order: Order, route: Route) -> Int? {
  claim (result is none) == (tracing.chain(order, route) is none)
  claim if tracing.chain(order, route) is some(timings) and result is some(longest) {
    is_longest_wait(timings, longest) and 0 < longest < time_bound
  }

  claim never panics
  claim terminates

  longest_wait(try tracing.chain(order, route))
}

// Whether, within that time of a change at the sensor, a write ends that uses a later reading.
spec fn is_answered(timings: Chain, change: Int, time: Int) -> Bool {
  any turn: Int {
    sensor_read_at(timings, turn) > change
      and end_in(timings[timings.size - 1], turn) <= change + time
  }
}

// No change waits longer than that, and some change waits that long.
spec fn is_longest_wait(timings: Chain, time: Int) -> Bool {
  (every change: Int { is_answered(timings, change, time) })
    and any change: Int { not is_answered(timings, change, time - 1) }
}

fn longest_wait(timings: Chain) -> Int {
  claim is_longest_wait(timings, result)
  claim 0 < result < time_bound
  claim never panics

  first = timings[0]
  var flow = Flow { read_at: first.start, written_at: first.end, slowest: first.lane }
  for step in 1..timings.size {
    invariant describes(flow, timings[..step])
    invariant is_near_zero(flow, step)

    proof one_step(flow, timings[..step + 1])
    flow = flow.through(timings[step])
  }

  // A change at the very moment of one reading has to wait for the next.
  longest = flow.written_at + flow.slowest.period - flow.read_at
  prove every change: Int { is_answered(timings, change, longest) } by {
    is_answered_in_time(flow, timings, change)
  }

  proof a_change_at_a_reading_waits(flow, timings)
  longest
}

// Whether the flow gives the reading behind the last routine's value, at every moment.
spec fn describes(flow: Flow, timings: [Timing]) -> Bool {
  every moment: Instant {
    reading_in_use(timings, moment.at) == reading_in(flow, moment.at)
  }
}

// Unlike an Int, this isn't limited to 64 bits.
spec data Instant { at: Int }

spec fn last_turn_by(timing: Timing, moment: Int) -> Int {
  (moment - timing.end).floor_div(timing.lane.period)
}

spec fn reading_in_use(timings: [Timing], moment: Int) -> Int {
  last = timings.last() else return 0
  sensor_read_at(timings, last_turn_by(last, moment))
}

spec fn reading_in(flow: Flow, moment: Int) -> Int {
  flow.read_at + (moment - flow.written_at).floor_div(flow.slowest.period) * flow.slowest.period
}

// Each routine and the wait before it take under a pattern each, so nothing overflows.
spec fn is_near_zero(flow: Flow, steps: Int) -> Bool {
  limit = 2 * pattern_length * steps
  0 < flow.written_at < limit and 0 < flow.written_at - flow.read_at < limit
}

proof fn one_step(flow: Flow, timings: [Timing]) {
  spec last = timings[timings.size - 1]

  require 1 < timings.size <= max_steps and is_near_zero(flow, timings.size - 1)
  require describes(flow, timings[..timings.size - 1])

  claim describes(flow.through(last), timings)
  claim is_near_zero(flow.through(last), timings.size)

  prove every moment: Instant {
    reading_in_use(timings, moment.at) == reading_in(flow.through(last), moment.at)
  } by {
    passes_on(flow, last, moment.at)
  }
}

proof fn passes_on(flow: Flow, next: Timing, moment: Int) {
  require is_near_zero(flow, max_steps)
  claim reading_in(flow.through(next), moment)
    == reading_in(flow, start_in(next, last_turn_by(next, moment)))
}

proof fn is_answered_in_time(flow: Flow, timings: Chain, change: Int) {
  spec longest = flow.written_at + flow.slowest.period - flow.read_at

  require describes(flow, timings) and is_near_zero(flow, max_steps)
  require Int.min_value() <= change <= Int.max_value()

  claim is_answered(timings, change, longest)

  last = timings[timings.size - 1]
  due = Instant { at: change + longest }
  turn = last_turn_by(last, due.at)
  prove reading_in_use(timings, due.at) == reading_in(flow, due.at)
  prove sensor_read_at(timings, turn) > change and end_in(last, turn) <= due.at
}

proof fn a_change_at_a_reading_waits(flow: Flow, timings: Chain) {
  spec longest = flow.written_at + flow.slowest.period - flow.read_at

  require describes(flow, timings)

  claim not is_answered(timings, flow.read_at, longest - 1)

  last = timings[timings.size - 1]
  prove every turn: Int {
    sensor_read_at(timings, turn) == reading_in(flow, end_in(last, turn))
  }
}
