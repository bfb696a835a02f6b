// Which lane each routine is in, and in what order each lane runs its routines.
import ./controller { Lane, Routine }

pub type Order { lanes: [List<Routine>; 3] }
  claim every routine in Routine.all { times_placed(@lanes, routine) == 1 }

spec fn times_placed(lanes: [List<Routine>; 3], routine: Routine) -> Int {
  lanes[0].count_of(routine) + lanes[1].count_of(routine) + lanes[2].count_of(routine)
}

// The order that a new file begins with. Its 10 ms lane has one backward pair to find.
pub fn Order.initial() -> Order {
  claim never panics

  Order {
    lanes: [
      [:crank_decode, :knock_detect, :spark_timing, :injector_drive],
      [:pedal_filter, :throttle_drive, :torque_demand, :air_model, :fuel_dose],
      [:lambda_control, :heat_model, :fan_control],
    ],
  }
}

pub data Misplaced { routine: Routine }

Misplaced is Shown {
  fn text(self) -> LogLine { "{@routine.name} has to be listed exactly once" }
}

// Takes the routines of each lane, fastest first.
pub fn Order.from_lanes(take lanes: [List<Routine>; 3]) -> Order {
  claim succeeds == every routine in Routine.all { times_placed(old lanes, routine) == 1 }
  claim if succeeds { result.lanes == old lanes }
  claim never panics

  for routine in Routine.all {
    times = lanes.sum(lane => lane.count(listed => listed == routine))
    prove times == times_placed(lanes, routine)
    if times != 1 { fail Misplaced { routine } }
  }

  Order { lanes }
}

pub fn Order.routines(self, lane: Lane) -> [Routine] {
  claim result.size <= Routine.all.size

  routines = @lanes[Int(lane)]
  prove every later in 0..routines.size {
    every earlier in 0..later { routines[earlier] != routines[later] }
  } by {
    is_not_repeated(self, lane, earlier, later)
  }

  proof pigeonhole(routines, routine => routine, Routine.all)
  routines
}

proof fn is_not_repeated(order: Order, lane: Lane, earlier: Int, later: Int) {
  spec routines = order.lanes[Int(lane)]

  require 0 <= earlier < later < routines.size

  claim routines[earlier] != routines[later]

  prove times_placed(order.lanes, routines[earlier]) == 1
  prove routines.count_of(routines[earlier]) <= 1 by { cases lane }
}

// A lane can hold every routine, and the last position is just past them all.
pub type Position = Int where 0 <= it <= Routine.all.size

pub data Place { lane: Lane, position: Position }

pub data Move { routine: Routine, to: Place }

pub fn Order.place(self, routine: Routine) -> Place {
  claim @routines(result.lane).get(result.position) == some(routine)
  claim every lane: Lane { @routines(lane).has(routine) == (lane == result.lane) }
  claim never panics

  prove times_placed(@lanes, routine) == 1
  prove every lane: Lane {
    @routines(lane).has(routine) == (@routines(lane).count_of(routine) > 0)
  }

  for lane in Lane.all {
    if @routines(lane).find(routine) is some(position) { return Place { lane, position } }
  }

  never
}

// A position past the end of the lane puts the routine last.
pub fn Order.move(edit self, routine: Routine, to: Place) {
  claim @routines(to.lane)[min(to.position, @routines(to.lane).size - 1)] == routine
  claim every lane: Lane {
    without(@routines(lane), routine) == without((old self).routines(lane), routine)
  }

  claim never panics

  from = @place(routine)
  proof removal_keeps_others(@routines(from.lane), from.position)
  @lanes[Int(from.lane)].remove(from.position)

  edit target = @lanes[Int(to.lane)]
  position = min(to.position, target.size)
  spec shorter = target
  target.insert(position, routine)
  prove shorter == target[..position] + target[position + 1..]
}

spec fn without(routines: [Routine], left_out: Routine) -> [Routine] {
  routines.filter(routine => routine != left_out)
}

proof fn removal_keeps_others(routines: [Routine], at: Int) {
  require 0 <= at < routines.size
  claim without(routines[..at] + routines[at + 1..], routines[at])
    == without(routines, routines[at])
}
