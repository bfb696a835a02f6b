// A slow, plain model of the processor, written from the spec. It steps through every microsecond,
// and calls nothing of the schedule's.
import ./controller { Lane, Routine }
import ./order { Order }

pub data Execution { routine: Routine, start: Int, end: Int }

pub data Recording {
  // The runs that were completed, in the order that they ended.
  executions: List<Execution> = [],
  // The lanes that were still working when a turn fell due, or had only just then finished.
  late_lanes: List<Lane> = [],
  // The lane that had the processor in each microsecond.
  owners: List<Lane?> = [],
}

type Progress {
  due: Int = 0,
  finished: Int = 0,
  start: Int = 0,
  spent: Int = 0,
  last_end: Int = -1,
}

pub fn record(order: Order, length: Int) -> Recording {
  var recording = Recording {}, progress = [Progress {}; 3]
  for now in 0..=length {
    recording.owners.push(none)
    for lane in [Lane.fast, Lane.medium, Lane.slow] {
      edit state = progress[Int(lane)]
      routines = order.routines(lane)
      if now % lane.period == 0 {
        if state.finished < state.due or state.last_end == now {
          recording.late_lanes.push_unique(lane)
        }

        state.due += routines.size
      }

      if recording.owners[now] is not none or state.finished == state.due { continue }
      recording.owners[now] = lane
      routine = routines[state.finished % routines.size]
      if state.spent == 0 { state.start = now }
      state.spent += 1
      if state.spent == routine.cost {
        recording.executions.push(Execution { routine, start: state.start, end: now + 1 })
        state = Progress { due: state.due, finished: state.finished + 1, last_end: now + 1 }
      }
    }
  }

  recording
}

// The runs that carried one reading from its sensor to a write of the output.
pub data Trail { runs: List<Execution> }

pub fn Trail.read_at(self) -> Int { @runs[0].start }
pub fn Trail.written_at(self) -> Int { @runs[@runs.size - 1].end }
pub fn Trail.age(self) -> Int { @written_at() - @read_at() }

// Whether the run at that step got its input from its own lane, but from an earlier turn.
pub fn Trail.is_late_at(self, order: Order, step: Int) -> Bool {
  if step == 0 { return false }
  (writer, reader) = (@runs[step - 1], @runs[step])
  lane = order.place(reader.routine).lane
  order.routines(lane).has(writer.routine)
    and writer.start / lane.period < reader.start / lane.period
}

// Passes each reading along a route, as its routines start and end. Returns the trail behind each
// write of the output that has one, in order.
pub fn Recording.trails(self, route: [Routine]) -> List<Trail> {
  // For each routine of the route, the trail behind each of the values that it wrote.
  var written = List.filled(route.size, List<Trail>())
  for run in @executions {
    step = route.find(run.routine) else continue
    if step == 0 {
      written[0].push(Trail { runs: [run] })
    } else if written[step - 1].last_where(trail => trail.written_at() <= run.start) is some(seen) {
      written[step].push(Trail { runs: seen.runs + [run] })
    }
  }

  written[route.size - 1]
}

// The age of the reading at each write of the output that has one.
pub fn Recording.ages(self, route: [Routine]) -> List<Int> {
  @trails(route).map(trail => trail.age())
}

// The longest wait from a change at the sensor, in any microsecond of one pattern, to the end of
// the first write whose reading was taken after it. The recording has to be 600 ms long.
pub fn Recording.response_time(self, order: Order, route: [Routine]) -> Int? {
  if @is_late_on(order, route) { return none }

  trails = @trails(route)
  var longest = 0, first = 0
  for change in 100_000..200_000 {
    while trails[first].read_at() <= change { first += 1 }
    longest = max(longest, trails[first].written_at() - change)
  }

  longest
}

pub fn Recording.is_late_on(self, order: Order, route: [Routine]) -> Bool {
  route.any(routine => @late_lanes.has(order.place(routine).lane))
}
