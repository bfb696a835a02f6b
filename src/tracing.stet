// Traces a reading from its sensor to an output, and finds the longest that it takes.
//
// Turn 0 of every lane begins at time 0. The controller has always been running, so there are turns
// before that too.
import ./controller { Route, Routine, pattern_length }
import ./order { Order }
import ./schedule { Timing }

// One run of a routine. It reads at `start`, and what it writes can be seen from `end` on.
pub data Run { start: Int, end: Int }

pub fn run_in(timing: Timing, turn: Int) -> Run {
  Run {
    start: turn * timing.lane.period + timing.start,
    end: turn * timing.lane.period + timing.end,
  }
}

// The writer's turn whose value is seen by a routine that starts at that moment.
pub fn turn_seen(writer: Timing, moment: Int) -> Int {
  // That value has been written, and the next one hasn't.
  claim end_in(writer, result) <= moment < end_in(writer, result + 1)

  (moment - writer.end).floor_div(writer.lane.period)
}

pub spec fn start_in(timing: Timing, turn: Int) -> Int { turn * timing.lane.period + timing.start }
pub spec fn end_in(timing: Timing, turn: Int) -> Int { turn * timing.lane.period + timing.end }

// The timings of the routines along a route, from the sensor's reader to the output's writer.
pub type Chain = List<Timing> where 0 < it.size <= Routine.all.size

// This is none if the route passes through an overloaded lane.
pub fn chain(order: Order, route: Route) -> Chain? {
  claim (result is none) == route.routines.any(routine => schedule.timing(order, routine) is none)
  claim if result is some(timings) {
    timings.size == route.routines.size
      and every step, routine in route.routines { schedule.timing(order, routine) == timings[step] }
  }

  claim never panics

  var timings = List<Timing>()
  for routine in route.routines { timings.push(try schedule.timing(order, routine)) }
  timings
}

// The runs that carry one reading along a chain.
pub data Journey { runs: List<Run> } where runs.size > 0

pub fn Journey.read_at(self) -> Int { @runs[0].start }
pub fn Journey.written_at(self) -> Int { @runs[@runs.size - 1].end }
pub fn Journey.age(self) -> Int { @written_at() - @read_at() }

// The same journey, moved by whole patterns so that its reading is taken in the first.
fn Journey.in_first_pattern(self) -> Journey {
  shift = @read_at().floor_mod(pattern_length) - @read_at()
  Journey { runs: @runs.map(run => Run { start: run.start + shift, end: run.end + shift }) }
}

// Works back from the write of the output in that turn to the reading that it used.
pub fn journey(timings: Chain, turn: Int) -> Journey {
  require 0 <= turn < write_count(timings)

  claim carries_a_reading(timings, result.runs)
  claim result.runs[0].start == sensor_read_at(timings, turn)
  claim result.runs[timings.size - 1].start == start_in(timings[timings.size - 1], turn)
  claim result.runs[timings.size - 1].end == end_in(timings[timings.size - 1], turn)

  // Each routine and the wait before it take under a pattern each.
  claim every run in result.runs {
    -2 * pattern_length * timings.size < run.start < run.end < pattern_length
  }

  claim never panics

  last = timings.size - 1
  var runs: List<Run> = [run_in(timings[last], turn)], carrier = turn
  for step in reverse 0..last {
    invariant runs.size == timings.size - step
    invariant runs[0].start == start_in(timings[step], carrier)
    invariant runs[runs.size - 1].start == start_in(timings[last], turn)
    invariant sensor_read_at(timings[..step + 1], carrier) == sensor_read_at(timings, turn)
    invariant every at, run in runs { is_run_of(timings[step + at], run) }
    invariant every at in 1..runs.size {
      runs[at - 1].end <= runs[at].start < runs[at - 1].end + timings[step + at - 1].lane.period
    }

    invariant every run in runs {
      -2 * pattern_length * runs.size < run.start < run.end < pattern_length
    }

    carrier = turn_seen(timings[step], runs[0].start)
    runs.insert(0, run_in(timings[step], carrier))
  }

  Journey { runs }
}

// Each run is one that its routine really makes. It starts once its input is written, and before
// the next turn has written over it.
spec fn carries_a_reading(timings: [Timing], runs: [Run]) -> Bool {
  runs.size == timings.size
    and (every step, run in runs { is_run_of(timings[step], run) })
    and every step in 1..timings.size {
      runs[step - 1].end <= runs[step].start < runs[step - 1].end + timings[step - 1].lane.period
    }
}

spec fn is_run_of(timing: Timing, run: Run) -> Bool {
  turn = run.start.floor_div(timing.lane.period)
  run.start == start_in(timing, turn) and run.end == end_in(timing, turn)
}

// When the reading behind that turn's output was taken.
pub spec fn sensor_read_at(timings: [Timing], turn: Int) -> Int {
  last = timings.last() else return 0
  start = start_in(last, turn)
  if timings.size == 1 { return start }
  writer = timings[timings.size - 2]
  sensor_read_at(timings[..timings.size - 1], (start - writer.end).floor_div(writer.lane.period))
}

spec fn age_in(timings: [Timing], turn: Int) -> Int {
  last = timings.last() else return 0
  end_in(last, turn) - sensor_read_at(timings, turn)
}

// How many times the chain writes its output in one repeating pattern.
pub fn write_count(timings: Chain) -> Size {
  pattern_length / timings[timings.size - 1].lane.period
}

// The first turn of the pattern in which the output uses the oldest reading.
pub fn slowest_turn(timings: Chain) -> Size {
  claim result < write_count(timings)
  claim every turn in 0..write_count(timings) { age_in(timings, turn) <= age_in(timings, result) }
  claim never panics

  var slowest: Size = 0, longest = journey(timings, 0).age()
  for turn in 1..write_count(timings) {
    invariant slowest < turn and longest == age_in(timings, slowest)

    // This is why the last one to be kept is the slowest of them all.
    invariant every earlier in 0..turn { age_in(timings, earlier) <= longest }

    age = journey(timings, turn).age()
    if age > longest { (slowest, longest) = (turn, age) }
  }

  slowest
}

pub fn longest_journey(timings: Chain) -> Journey {
  claim result.age() == age_in(timings, slowest_turn(timings))

  // However long the engine runs, no output uses an older reading.
  claim every turn: Int { age_in(timings, turn) <= result.age() } by { age_repeats(timings, turn) }
  claim never panics

  journey(timings, slowest_turn(timings))
}

// The journey to the write of the output that's this many after the slowest, or before it. Its
// reading is taken in the first pattern.
pub fn journey_from_slowest(timings: Chain, writes: Int) -> Journey {
  claim carries_a_reading(timings, result.runs)
  claim 0 <= result.runs[0].start < pattern_length
  claim result.age() == age_in(timings, slowest_turn(timings) + writes) by {
    age_repeats(timings, slowest_turn(timings) + writes)
  }

  claim never panics
  claim terminates

  count = write_count(timings)
  turn = (slowest_turn(timings) + writes.floor_mod(count)).floor_mod(count)
  journey(timings, turn).in_first_pattern()
}

// The delay that's shown and saved, or none if the route passes through an overloaded lane.
pub fn delay(order: Order, route: Route) -> Int? {
  claim (result is none) == (chain(order, route) is none)
  claim if chain(order, route) is some(timings) and result is some(longest) {
    longest == age_in(timings, slowest_turn(timings))
      and every turn: Int { age_in(timings, turn) <= longest }
  }

  claim never panics
  claim terminates

  longest_journey(try chain(order, route)).age()
}

proof fn age_repeats(timings: Chain, turn: Int) {
  claim age_in(timings, turn) == age_in(timings, turn.floor_mod(write_count(timings)))

  count = write_count(timings)
  reading_repeats(timings, turn.floor_mod(count), turn.floor_div(count))
}

// A whole number of patterns later, the reading is later by just as much.
proof fn reading_repeats(timings: [Timing], turn: Int, patterns: Int) {
  require timings.size > 0
  claim sensor_read_at(timings, turn + patterns * turns_per_pattern(timings[timings.size - 1]))
    == sensor_read_at(timings, turn) + patterns * pattern_length

  if timings.size > 1 {
    writer = timings[timings.size - 2]
    start = start_in(timings[timings.size - 1], turn)
    seen = (start - writer.end).floor_div(writer.lane.period)
    reading_repeats(timings[..timings.size - 1], seen, patterns)
  }
}

spec fn turns_per_pattern(timing: Timing) -> Int {
  match timing.lane {
    :fast => 100
    :medium => 10
    :slow => 1
  }
}
