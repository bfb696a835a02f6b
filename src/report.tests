import ./order { Misplaced }
import ./samples { Move, order_after, order_with, workable_order_after }

test "a lane is saved with its order, load, backward pairs and delays" {
  expected = `{"period_us":10000,`
    + `"routines":["pedal_filter","throttle_drive","torque_demand","air_model","fuel_dose"],`
    + `"load_percent":17.550,"is_overloaded":false,"ends_us":3735,`
    + `"backward_pairs":[{"writer":"torque_demand","reader":"throttle_drive"}],`
    + `"delays":[{"sensor":"pedal","output":"throttle","longest_us":10445,"response_us":20445}]}`
  expect encode(Order.initial()).words().list().join("").contains(expected)
}

test "an overloaded lane is saved as one, with no delays" {
  saved = encode(order_with([:heat_model, :fan_control], []))
  expect saved.contains(`"is_overloaded": true`) and saved.count(`"longest_us": null`) == 8
  expect saved.count(`"response_us": null`) == 8
}

test "a delay is saved under the lane that writes its output, and a pair under its own" {
  order = order_with([:spark_timing, :crank_decode], [:injector_drive, :fuel_dose])
  lanes = json.decode<Report>(encode(order)).lanes
  expect lanes.map(lane => lane.delays.map(delay => delay.output))
    == [[:spark, :spark], [:injector, :injector, :injector, :injector], [:throttle, :fan]]
  expect lanes.map(lane => lane.backward_pairs.map(pair => pair.reader))
    == [[:spark_timing], [:injector_drive], []]

  // The 100 ms lane has 6,305 µs of work, and gives way to ten turns of 250 µs and one of 465.
  expect lanes.map(lane => lane.ends_us) == [some(250), some(715), some(6_305 + 2_500 + 465)]
}

test "any order reads back, and is saved with its own figures" (moves: List<Move>) {
  for order in [order_after(moves), workable_order_after(moves)] {
    expect decode(encode(order)) == order

    lanes = json.decode<Report>(encode(order)).lanes
    for lane in Lane.all {
      expect lanes[Int(lane)].load_percent == schedule.load(order, lane)
    }

    delays = lanes.flat_map(lane => lane.delays)
    expect delays.size == routes.size
    for route in routes {
      longest_us = tracing.delay(order, route)
      response_us = some(response.time(order, route))
      expect delays.has(Delay {
        sensor: route.sensor,
        output: route.output(),
        longest_us,
        response_us,
      })
    }
  }
}

test "a file's figures aren't believed" {
  saved = encode(Order.initial())
  expect encode(decode(saved.replace("10445", "1"))) == saved
}

test "a file is refused unless it has the three lanes and each routine once" {
  saved = encode(Order.initial())
  expect decode(saved.replace(`"fuel_dose"`, `"air_model"`)) fails Misplaced { routine: :air_model }
  expect decode(saved.replace(`"heat_model",`, "")) fails Misplaced { routine: :heat_model }
  expect decode(saved.replace(`"period_us": 1000,`, `"period_us": 500,`)) fails WrongLanes {}
  expect decode(saved.replace("fuel_dose", "turbo")) fails json.Error { .. }
  expect decode(saved.replace(`"ends_us"`, `"note"`)) fails json.Error { .. }
  expect decode("") fails json.Error { .. }
}

test "a response time that's left out is out of date, even if it would be null" {
  (order, field) = each(
    (Order.initial(), `,"response_us":20445`),
    (order_with([:heat_model, :fan_control], []), `,"response_us":null`),
  )
  saved = encode(order).words().list().join("")
  expect is_up_to_date(saved, order)
  expect decode(saved.replace(field, "")) == order
  expect not is_up_to_date(saved.replace(field, ""), order)
}

test "a figure of the wrong kind is refused" {
  (figure, wrong) = each(("10445", "10445.5"), ("20445", "20445.5"), ("20445", `"20445"`))
  expect decode(encode(Order.initial()).replace(figure, wrong)) fails json.Error { .. }
}
