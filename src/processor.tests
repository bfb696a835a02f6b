// A slow, plain model of the processor, written from the spec. It steps through every microsecond,
// and calls nothing of the schedule's.
import ./controller { Lane, Routine }
import ./order { Order }

pub data Execution { routine: Routine, start: Int, end: Int }

pub data Recording {
  // The runs that were completed, in the order that they ended.
  executions: List<Execution> = [],
  // The lanes that were still working when a turn fell due, or had only just then finished.
  late_lanes: List<Lane> = [],
  // The lane that had the processor in each microsecond.
  owners: List<Lane?> = [],
}

type Progress {
  due: Int = 0,
  finished: Int = 0,
  start: Int = 0,
  spent: Int = 0,
  last_end: Int = -1,
}

pub fn record(order: Order, length: Int) -> Recording {
  var recording = Recording {}, progress = [Progress {}; 3]
  for now in 0..=length {
    recording.owners.push(none)
    for lane in [Lane.fast, Lane.medium, Lane.slow] {
      edit state = progress[Int(lane)]
      routines = order.routines(lane)
      if now % lane.period == 0 {
        if state.finished < state.due or state.last_end == now {
          recording.late_lanes.push_unique(lane)
        }

        state.due += routines.size
      }

      if recording.owners[now] is not none or state.finished == state.due { continue }
      recording.owners[now] = lane
      routine = routines[state.finished % routines.size]
      if state.spent == 0 { state.start = now }
      state.spent += 1
      if state.spent == routine.cost {
        recording.executions.push(Execution { routine, start: state.start, end: now + 1 })
        state = Progress { due: state.due, finished: state.finished + 1, last_end: now + 1 }
      }
    }
  }

  recording
}

// Passes the time of each reading along a route, as its routines start and end. Returns the age of
// the reading at each write of the output that has one.
pub fn Recording.ages(self, route: [Routine]) -> List<Int> {
  // For each routine of the route, when each of its values was written, and when it was sensed.
  var written = List.filled(route.size, List<(Int, Int)>())
  for run in @executions {
    step = route.find(run.routine) else continue
    if step == 0 {
      written[0].push((run.end, run.start))
    } else if written[step - 1].last_where(value => value.0 <= run.start) is some((_, sensed)) {
      written[step].push((run.end, sensed))
    }
  }

  written[route.size - 1].map(((end, sensed)) => end - sensed)
}
