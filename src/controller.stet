// The invented engine controller: its lanes, its routines and the values that pass between them.
// Every time in this program is a whole number of microseconds.

// The lanes are listed fastest first, and each interrupts those below it.
pub table Lane | period: Int | title: Str {
  fast         | 1_000       | "1 ms"
  medium       | 10_000      | "10 ms"
  slow         | 100_000     | "100 ms"
}

// After this long, every lane begins a turn together again, and the schedule repeats.
pub const pattern_length = 100_000

claim every lane: Lane { pattern_length % lane.period == 0 }

pub type Role = sensor | internal | output

pub table Value | role: Role | title: Str {
  crank         | :sensor    | "Crank"
  knock         | :sensor    | "Knock"
  pedal         | :sensor    | "Pedal"
  airflow       | :sensor    | "Airflow"
  oxygen        | :sensor    | "Oxygen"
  coolant       | :sensor    | "Coolant"
  engine_speed  | :internal  | "engine speed"
  knock_level   | :internal  | "knock level"
  pedal_travel  | :internal  | "pedal travel"
  torque_target | :internal  | "torque target"
  air_mass      | :internal  | "air mass"
  fuel_trim     | :internal  | "fuel trim"
  engine_heat   | :internal  | "engine heat"
  fuel_mass     | :internal  | "fuel mass"
  spark         | :output    | "Spark"
  injector      | :output    | "Injector"
  throttle      | :output    | "Throttle"
  fan           | :output    | "Fan"
}

// How a sentence refers to the value.
pub fn Value.phrase(self) -> Text {
  match @role {
    :sensor => "the {@title} sensor"
    :internal => @title
    :output => "the {@title} output"
  }
}

// `cost` is how long the routine runs if nothing interrupts it.
pub table Routine | title: Str       | cost: Int | writes: Value  | reads: List<Value> {
  crank_decode    | "Crank decode"   | 115       | :engine_speed  | [:crank]
  knock_detect    | "Knock detect"   | 160       | :knock_level   | [:knock]
  spark_timing    | "Spark timing"   | 135       | :spark         | [:engine_speed, :knock_level]
  injector_drive  | "Injector drive" | 85        | :injector      | [:fuel_mass]
  pedal_filter    | "Pedal filter"   | 180       | :pedal_travel  | [:pedal]
  torque_demand   | "Torque demand"  | 425       | :torque_target | [:pedal_travel]
  throttle_drive  | "Throttle drive" | 265       | :throttle      | [:torque_target]
  air_model       | "Air model"      | 505       | :air_mass      | [:airflow, :engine_speed]
  fuel_dose       | "Fuel dose"      | 380       | :fuel_mass     | [:air_mass, :fuel_trim, :engine_heat]
  lambda_control  | "Lambda control" | 1_450     | :fuel_trim     | [:oxygen]
  heat_model      | "Heat model"     | 2_600     | :engine_heat   | [:coolant]
  fan_control     | "Fan control"    | 720       | :fan           | [:engine_heat]
}

pub fn Routine.feeds(self, reader: Routine) -> Bool { reader.reads.has(@writes) }

// A way from a sensor to an output. Each routine reads what the one before it wrote, and
// none comes twice.
pub data Route { sensor: Value, routines: List<Routine> }
  where 0 < routines.size <= Routine.all.size

pub fn Route.output(self) -> Value { @routines[@routines.size - 1].writes }

pub fn Route.title(self) -> Text { "{@sensor.title} → {@output().title}" }

pub const routes: List<Route> = find_routes()

// An array's size has to be written out.
pub const route_count = 8

claim routes.size == route_count

// The screen numbers the routes from 1, so it shows one more than this.
pub type RouteIndex = Int where 0 <= it < route_count

fn find_routes() -> List<Route> {
  sensors = Value.all.filter(value => value.role is :sensor)
  sensors.flat_map(sensor => ways_to_outputs(sensor).map(routines => Route { sensor, routines }))
}

// This ends because no value feeds back into itself.
fn ways_to_outputs(value: Value) -> List<List<Routine>> {
  if value.role is :output { return [[]] }

  var ways = List<List<Routine>>()
  for reader in Routine.all {
    if not reader.reads.has(value) { continue }
    for rest in ways_to_outputs(reader.writes) { ways.push([reader] + rest) }
  }

  ways
}
