// Splits a route's longest delay into the waits and runs that it's made of.
import ./controller { Lane, Route, Routine }
import ./order { Order }
import ./tracing

// The reading waits for the routine to start, and then the routine runs, with any interruptions.
pub data Leg { routine: Routine, lane: Lane, wait: Int, run: Int }

// This is none if the route passes through an overloaded lane.
pub fn legs(order: Order, route: Route) -> List<Leg>? {
  // The waits and runs add up to the delay.
  claim (result is none) == (tracing.delay(order, route) is none)
  claim if result is some(found) and tracing.delay(order, route) is some(delay) {
    found.sum(leg => leg.wait + leg.run) == delay
  }

  // Each routine is listed in its turn, with its own lane, and runs for no less than it costs.
  claim if result is some(found) {
    found.size == route.routines.size and every step, leg in found {
      leg.routine == route.routines[step]
        and leg.lane == order.place(leg.routine).lane
        and leg.run >= leg.routine.cost
    }
  }

  // The sensor is read at once, and a value is never left waiting until it has been written over.
  claim if result is some(found) {
    found[0].wait == 0
      and every step in 1..found.size { 0 <= found[step].wait < found[step - 1].lane.period }
  }

  claim never panics
  claim terminates

  timings = try tracing.chain(order, route)
  runs = tracing.longest_journey(timings).runs

  // These steps say where the claims on each leg come from, which shortens the search.
  prove runs.size == timings.size == route.routines.size
  prove every step, routine in route.routines {
    timings[step].lane == order.place(routine).lane
      and runs[step].end - runs[step].start >= routine.cost
  }

  var found = List<Leg>()
  for step, run in runs {
    invariant found.size == step
    invariant step == 0
      or found.sum(leg => leg.wait + leg.run) == runs[step - 1].end - runs[0].start
    invariant every at, leg in found {
      leg.routine == route.routines[at]
        and leg.lane == timings[at].lane
        and leg.run == runs[at].end - runs[at].start
        and leg.wait == if at == 0 { 0 } else { runs[at].start - runs[at - 1].end }
    }

    found.push(Leg {
      routine: route.routines[step],
      lane: timings[step].lane,
      wait: if step == 0 { 0 } else { run.start - runs[step - 1].end },
      run: run.end - run.start,
    })
  }

  found
}
