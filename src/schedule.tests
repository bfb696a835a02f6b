import ./order { Move }
import ./processor
import ./samples { order_after, order_with, workable_order_after }

fn overloaded_lanes(order: Order) -> List<Lane> {
  Lane.all.filter(lane => is_overloaded(order, lane))
}

fn expect_same_as_processor(order: Order) {
  recording = processor.record(order, 200_000)
  for lane in Lane.all {
    expect is_overloaded(order, lane) == recording.late_lanes.has(lane)
  }

  for routine in Routine.all {
    lane = order.place(routine).lane
    expect (timing(order, routine) is none) == recording.late_lanes.has(lane)
    times = timing(order, routine) else continue
    runs = recording.executions.filter(run => run.routine == routine)
    expect runs.size == 200_000 / lane.period
    for turn, run in runs {
      expect run.start == turn * lane.period + times.start
      expect run.end == turn * lane.period + times.end
    }

    if order.routines(lane).last() == routine { expect finish_time(order, lane) == runs[0].end }
  }
}

test "the initial order's loads and finishing times" {
  order = Order.initial()
  expect Lane.all.map(lane => load(order, lane).text()) == ["49.500", "17.550", "4.770"]
  expect Lane.all.map(lane => finish_time(order, lane)) == [some(495), some(3_735), some(16_695)]
}

test "a faster lane stretches the routine that it interrupts" {
  // This has 60 µs before the second turn of the 1 ms lane, and the other 365 µs after it.
  expect timing(Order.initial(), :torque_demand) == Timing { lane: :medium, start: 940, end: 1_860 }
}

test "a routine doesn't start until an interruption that's due at the same moment is over" {
  order = order_with([:crank_decode, :fuel_dose], [:air_model, :pedal_filter])
  expect timing(order, :air_model) == Timing { lane: :medium, start: 495, end: 1_000 }
  expect timing(order, :pedal_filter) == Timing { lane: :medium, start: 1_495, end: 1_675 }
  expect_same_as_processor(order)
}

test "a lane that ends just as its next turn begins is overloaded" {
  order = order_with([:crank_decode, :fuel_dose, :air_model], [])
  expect work(order, :fast) == 1_000
  expect overloaded_lanes(order) == [:fast, :slow]  // The empty lane has nothing to finish.
  expect_same_as_processor(order)
}

test "interruptions can overload a lane whose own load is small" {
  medium = order_with([:air_model, :fuel_dose], [:lambda_control])
  expect load(medium, :medium) == 14.5 and overloaded_lanes(medium) == [:medium, :slow]
  expect_same_as_processor(medium)

  slow = order_with([:air_model, :fuel_dose, :injector_drive], [])
  expect overloaded_lanes(slow) == [:slow]
  expect_same_as_processor(slow)
}

test "the extreme orders run as they do on the processor" {
  expect_same_as_processor(each(samples.extreme_orders()))
}

test "any order runs as it does on a processor that's stepped by microseconds" (moves: List<Move>) {
  expect_same_as_processor(order_after(moves))
  expect_same_as_processor(workable_order_after(moves))
}

test "the time that a lane has used is the same as on the processor" (moves: List<Move>) {
  for order in [order_after(moves), workable_order_after(moves)] {
    var used = [0; 3]
    for now, owner in processor.record(order, 120_000).owners {
      if now % 97 == 0 {
        expect Lane.all.map(lane => time_used(order, lane, now)) == used
      }

      if owner is some(lane) { used[Int(lane)] += 1 }
    }
  }
}
