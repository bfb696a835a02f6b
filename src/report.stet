// The file that's saved: the order, with each lane's load and delays.
import json { Json }
import ./backward
import ./controller { Lane, Route, Routine, Value, routes }
import ./order { Order }
import ./schedule { Percent }
import ./tracing

data Report { lanes: [LaneReport; 3] }

Report is Json { is_saved = true }

data LaneReport {
  period_us: Int,
  routines: List<Routine>,
  load_percent: Percent,
  is_overloaded: Bool,
  ends_us: Int?,
  backward_pairs: List<backward.Pair>,
  // These are for the routes whose output this lane writes.
  delays: List<Delay>,
}

data Delay { sensor: Value, output: Value, longest_us: Int? }

// A time that an overload has spoiled is written as null.
LaneReport is Json { writes_null = true }
Delay is Json { writes_null = true }

fn Report.new(order: Order) -> Report {
  claim every lane: Lane {
    saved = result.lanes[Int(lane)]
    saved.routines == order.routines(lane)
      and saved.is_overloaded == schedule.is_overloaded(order, lane)
  }

  Report { lanes: [LaneReport(order, :fast), LaneReport(order, :medium), LaneReport(order, :slow)] }
}

fn LaneReport.new(order: Order, lane: Lane) -> LaneReport {
  routines = order.routines(lane)
  ending_here = routes.filter(route => routines.any(routine => routine.writes == route.output()))
  LaneReport {
    period_us: lane.period,
    routines,
    load_percent: schedule.load(order, lane),
    is_overloaded: schedule.is_overloaded(order, lane),
    ends_us: schedule.finish_time(order, lane),
    backward_pairs: backward.pairs(order).filter(pair => routines.has(pair.reader)),
    delays: ending_here.map(route => Delay(order, route)),
  }
}

fn Delay.new(order: Order, route: Route) -> Delay {
  Delay { sensor: route.sensor, output: route.output(), longest_us: tracing.delay(order, route) }
}

pub fn encode(order: Order) -> Text { json.pretty(json.encode(Report(order))) + "\n" }

pub data WrongLanes {}

WrongLanes is Shown {
  fn text(self) -> LogLine {
    "the lanes' periods have to be 1000, 10000 and 100000, in that order"
  }
}

// The file may have been edited by hand, so only its order is used, and the figures are worked out
// again. An unknown field is refused, because the next save would drop it.
pub fn decode(bytes: [u8]) -> Order {
  lanes = json.decode_saved<Report>(bytes).lanes
  if Lane.all.any(lane => lanes[Int(lane)].period_us != lane.period) { fail WrongLanes {} }
  Order.from_lanes([lanes[0].routines, lanes[1].routines, lanes[2].routines])
}
