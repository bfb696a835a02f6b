// Plays out an order: when each routine runs, and whether each lane finishes in time.
//
// Each period divides the slower ones, so a lane meets the same interruptions in every turn, and
// playing out its first turn gives them all.
import ./controller { Lane, Routine, pattern_length }
import ./order { Order }

// A share of the processor's time. With the lanes' periods, three places are always exact.
pub type Percent = Decimal(3)

// A Percent counts thousandths, so all of the processor's time is this many of its units.
const units_in_whole = 100 * 1_000

fn total_cost(routines: [Routine]) -> Size {
  require routines.size <= Routine.all.size
  claim result == cost_of(routines)
  claim result < pattern_length

  routines.sum(routine => routine.cost)
}

spec fn cost_of(routines: [Routine]) -> Int { routines.sum(routine => routine.cost) }

// How long one turn of the lane would take if nothing interrupted it.
pub fn work(order: Order, lane: Lane) -> Size {
  claim result == cost_of(order.routines(lane))
  claim never panics

  total_cost(order.routines(lane))
}

pub fn load(order: Order, lane: Lane) -> Percent {
  // The load is the work over the period, times 100 for percent and 1,000 for three places.
  claim result.units * lane.period == work(order, lane) * 100 * 1_000
  claim never panics

  Percent.units(work(order, lane) * (units_in_whole / lane.period))
}

// The work that faster lanes bring in the first `elapsed` microseconds of one of this lane's turns.
fn interruptions(order: Order, lane: Lane, elapsed: Size) -> Size {
  require elapsed < lane.period

  var total = 0
  for faster in Lane.all {
    if faster.period < lane.period {
      total += work(order, faster) * elapsed.ceil_div(faster.period)
    }
  }

  total
}

// Whether that much time is enough for `needed` microseconds of the lane's own work, and for every
// turn that a faster lane begins meanwhile.
spec fn is_enough(order: Order, lane: Lane, needed: Int, elapsed: Int) -> Bool {
  fast = work(order, :fast) * ((elapsed + 999) / 1_000)
  medium = work(order, :medium) * ((elapsed + 9_999) / 10_000)
  match lane {
    :fast => needed <= elapsed
    :medium => needed + fast <= elapsed
    :slow => needed + fast + medium <= elapsed
  }
}

spec fn is_just_enough(order: Order, lane: Lane, needed: Int, elapsed: Int) -> Bool {
  is_enough(order, lane, needed, elapsed)
    and every sooner in 0..elapsed { not is_enough(order, lane, needed, sooner) }
}

// How far into its turn a lane is when it has done `needed` microseconds of its work. This is none
// if it doesn't get there before its next turn.
fn time_to_do(order: Order, lane: Lane, needed: Size) -> Size? {
  claim if result is some(time) { time < lane.period and is_enough(order, lane, needed, time) }
  claim every sooner in 0..(result else lane.period) { not is_enough(order, lane, needed, sooner) }

  // Each interruption puts the end off, which may let another in.
  var elapsed: Size = needed
  while elapsed < lane.period {
    invariant every sooner in 0..elapsed { not is_enough(order, lane, needed, sooner) }

    end = needed + interruptions(order, lane, elapsed)
    if end <= elapsed { return elapsed }
    elapsed = end
  }

  none
}

// How far into each turn the lane is done, or none if it's overloaded.
pub fn finish_time(order: Order, lane: Lane) -> Size? {
  claim (result is none) == is_overloaded(order, lane)
  claim if result is some(time) {
    time < lane.period and is_just_enough(order, lane, work(order, lane), time)
  }

  claim never panics
  claim terminates

  time_to_do(order, lane, work(order, lane))
}

pub fn is_overloaded(order: Order, lane: Lane) -> Bool {
  claim result
    == every elapsed in 0..lane.period { not is_enough(order, lane, work(order, lane), elapsed) }

  // The same from the engineer's side: a lane with work to do is marked just when it and the faster
  // lanes ask for all of the processor, or more.
  claim result == (work(order, lane) > 0 and asked_per_pattern(order, lane) >= pattern_length)
  claim never panics
  claim terminates

  finish = time_to_do(order, lane, work(order, lane))
  proof if finish is some(time) { finishing_leaves_time_to_spare(order, lane, time) }
  prove if work(order, lane) == 0 { is_enough(order, lane, 0, 0) }

  // With any time to spare, the lane is done by the last microsecond of its turn.
  prove if asked_per_pattern(order, lane) < pattern_length {
    is_enough(order, lane, work(order, lane), lane.period - 1)
  } by {
    cases lane
  }

  finish is none
}

proof fn finishing_leaves_time_to_spare(order: Order, lane: Lane, time: Int) {
  require 0 <= time < lane.period and is_enough(order, lane, work(order, lane), time)
  claim work(order, lane) == 0 or asked_per_pattern(order, lane) < pattern_length
}

// The work of this lane and the faster ones in a pattern, which has 100, 10 and 1 of their turns.
spec fn asked_per_pattern(order: Order, lane: Lane) -> Int {
  match lane {
    :fast => 100 * work(order, :fast)
    :medium => 100 * work(order, :fast) + 10 * work(order, :medium)
    :slow => 100 * work(order, :fast) + 10 * work(order, :medium) + work(order, :slow)
  }
}

// How long the lane has had the processor between time 0 and that moment. An overloaded lane takes
// all the time that's left for it.
pub fn time_used(order: Order, lane: Lane, moment: Size) -> Int {
  whole_turns = moment / lane.period
  whole_turns * min(work(order, lane), time_left(order, lane, lane.period))
    + min(work(order, lane), time_left(order, lane, moment % lane.period))
}

// The time that faster lanes leave in the first `elapsed` microseconds of a turn.
fn time_left(order: Order, lane: Lane, elapsed: Size) -> Int {
  var left = Int(elapsed)
  for faster in Lane.all {
    if faster.period < lane.period { left -= time_used(order, faster, elapsed) }
  }

  left
}

// When a routine starts and ends, counted from the beginning of each of its lane's turns. It may be
// interrupted in between.
pub data Timing { lane: Lane, start: Int, end: Int } where 0 <= start < end < lane.period

// This is none in an overloaded lane, which has no repeating schedule.
pub fn timing(order: Order, routine: Routine) -> Timing? {
  spec at = order.place(routine)
  spec due_first = cost_of(order.routines(at.lane)[..at.position])
  claim (result is none) == is_overloaded(order, at.lane)
  claim if result is some(times) {
    times.lane == at.lane
      and is_just_enough(order, at.lane, due_first + 1, times.start + 1)
      and is_just_enough(order, at.lane, due_first + routine.cost, times.end)
  }

  // Interruptions can only stretch a routine.
  claim if result is some(times) { times.end - times.start >= routine.cost }

  claim never panics
  claim terminates

  place = order.place(routine)
  if is_overloaded(order, place.lane) { return none }

  ahead = total_cost(order.routines(place.lane)[..place.position])
  spec routines = order.routines(place.lane)
  prove routines == routines[..place.position] + [routine] + routines[place.position + 1..]
  prove ahead + routine.cost <= work(order, place.lane)

  // It starts with its first microsecond of work, which may be well after the routine ahead ends.
  started = time_to_do(order, place.lane, ahead + 1) else never
  end = time_to_do(order, place.lane, ahead + routine.cost) else never
  prove is_enough(order, place.lane, ahead + 1, end - routine.cost + 1)
  Timing { lane: place.lane, start: started - 1, end }
}

// A lane runs its routines one at a time, in the order that the engineer gave.
pub proof fn lanes_keep_their_order(order: Order, first: Routine, second: Routine) {
  require order.place(first).lane == order.place(second).lane
  require order.place(first).position < order.place(second).position
  claim if timing(order, first) is some(earlier) and timing(order, second) is some(later) {
    earlier.end <= later.start
  }

  lane = order.place(first).lane
  routines = order.routines(lane)
  from = order.place(first).position
  to = order.place(second).position
  prove routines[..to] == routines[..from] + [first] + routines[from + 1..to]
  if timing(order, second) is some(later) {
    // By the time that the second starts, there has been time for all the work ahead of it.
    prove is_enough(order, lane, cost_of(routines[..to]), later.start)
  }
}
