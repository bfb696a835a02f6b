// The file that's saved: the order, with each lane's load and delays.
import json { Json }
import ./backward
import ./controller { Lane, Route, Routine, Value, routes }
import ./order { Order }
import ./response
import ./schedule { Percent }
import ./tracing

data Report { lanes: [LaneReport; 3] }

Report is Json { is_saved = true }

data LaneReport {
  period_us: Int,
  routines: List<Routine>,
  load_percent: Percent,
  is_overloaded: Bool,
  ends_us: Int?,
  backward_pairs: List<backward.Pair>,
  // These are for the routes whose output this lane writes.
  delays: List<Delay>,
}

data Delay {
  sensor: Value,
  output: Value,
  longest_us: Int?,
  // Older files lack this. They're out of date even if it would be null, so that's kept apart.
  response_us: Int??,
}

// A time that an overload has spoiled is written as null.
LaneReport is Json { writes_null = true }
Delay is Json { writes_null = true }

// Whether the saved lane has that lane's own routines and figures, and no others.
spec fn describes(saved: LaneReport, order: Order, lane: Lane) -> Bool {
  ending_here = routes_ending_in(order, lane)
  saved.period_us == lane.period
    and saved.routines == order.routines(lane)
    and saved.load_percent == schedule.load(order, lane)
    and saved.is_overloaded == schedule.is_overloaded(order, lane)
    and saved.ends_us == schedule.finish_time(order, lane)
    and (every pair: backward.Pair {
      saved.backward_pairs.has(pair)
        == (backward.is_backward(order, pair) and order.place(pair.writer).lane == lane)
    })
    and saved.delays.size == ending_here.size
    and every at, route in ending_here {
      saved.delays[at].sensor == route.sensor
        and saved.delays[at].output == last_routine(route).writes
        and saved.delays[at].longest_us == tracing.delay(order, route)
        and saved.delays[at].response_us == some(response.time(order, route))
    }
}

spec fn routes_ending_in(order: Order, lane: Lane) -> [Route] {
  routes.filter(route => order.routines(lane).has(last_routine(route)))
}

spec fn last_routine(route: Route) -> Routine { route.routines[route.routines.size - 1] }

fn Report.new(order: Order) -> Report {
  claim every lane: Lane { describes(result.lanes[Int(lane)], order, lane) }
  claim never panics
  claim terminates

  Report { lanes: [LaneReport(order, :fast), LaneReport(order, :medium), LaneReport(order, :slow)] }
}

fn LaneReport.new(order: Order, lane: Lane) -> LaneReport {
  claim describes(result, order, lane)

  routines = order.routines(lane)
  ending_here = routes.filter(route => routines.any(routine => routine.writes == route.output()))
  prove every route in routes {
    routines.any(routine => routine.writes == route.output()) == routines.has(last_routine(route))
  }

  prove ending_here == routes_ending_in(order, lane)
  LaneReport {
    period_us: lane.period,
    routines,
    load_percent: schedule.load(order, lane),
    is_overloaded: schedule.is_overloaded(order, lane),
    ends_us: schedule.finish_time(order, lane),
    backward_pairs: backward.pairs(order).filter(pair => routines.has(pair.reader)),
    delays: ending_here.map(route => Delay(order, route)),
  }
}

fn Delay.new(order: Order, route: Route) -> Delay {
  Delay {
    sensor: route.sensor,
    output: route.output(),
    longest_us: tracing.delay(order, route),
    response_us: some(response.time(order, route)),
  }
}

pub fn encode(order: Order) -> Text {
  claim json.means_as_saved(result, Report(order))
  claim never panics

  json.pretty(json.encode(Report(order))) + "\n"
}

pub data WrongLanes {}

WrongLanes is Shown {
  fn text(self) -> LogLine {
    "the lanes' periods have to be 1000, 10000 and 100000, in that order"
  }
}

// The file may have been edited by hand, so only its order is used, and the figures are worked out
// again. An unknown field is refused, because the next save would drop it.
pub fn decode(bytes: [u8]) -> Order {
  claim never panics

  lanes = json.decode_saved<Report>(bytes).lanes
  if Lane.all.any(lane => lanes[Int(lane)].period_us != lane.period) { fail WrongLanes {} }
  Order.from_lanes([lanes[0].routines, lanes[1].routines, lanes[2].routines])
}

// Whether the file says just what a save of that order would, however it's laid out.
pub fn is_up_to_date(bytes: [u8], order: Order) -> Bool {
  claim if succeeds and result { json.means_as_saved(json.unmarked(bytes), Report(order)) }
  claim never panics

  json.decode_saved<Report>(bytes) == Report(order)
}

pub proof fn a_saved_order_opens_as_it_was(order: Order) {
  claim decode(encode(order)) == order
  claim is_up_to_date(encode(order), order)
}
