test "each value but a sensor has one writer, and each but an output has a reader" {
  value = each(Value.all)
  writers = Routine.all.count(routine => routine.writes == value)
  expect writers == if value.role is :sensor { 0 } else { 1 }
  expect Routine.all.any(routine => routine.reads.has(value)) == (value.role is not :output)
}

// No title may appear twice, since a delay is known by its sensor and its output.
test "every way from a sensor to an output is found" {
  expect routes.map(route => route.title()) == [
    "Crank → Spark",
    "Crank → Injector",
    "Knock → Spark",
    "Pedal → Throttle",
    "Airflow → Injector",
    "Oxygen → Injector",
    "Coolant → Injector",
    "Coolant → Fan",
  ]
  expect routes[1].routines == [:crank_decode, :air_model, :fuel_dose, :injector_drive]
}

test "each routine on a route reads what the one before it wrote" {
  route = routes[each(0..routes.size)]
  expect route.routines[0].reads.has(route.sensor)
  for step in 1..route.routines.size { expect route.routines[step - 1].feeds(route.routines[step]) }
}
