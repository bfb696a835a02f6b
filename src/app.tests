// Presses keys on the real screen, and compares what they do with three plain lists and the
// budgets.
import ./backward
import ./budgets { Budget }
import ./clearing
import ./response
import ./samples
import ./schedule
import ./search
import ./sitting { Sitting, budget_keys, down, last_line, left, right, up }

type Press =
  | arrow(Direction)
  | space
  | escape
  | find
  | undo
  | save
  | quit_and_go_back
  | look_around(Look)
  | budget(RouteIndex, Typed)

// These are few, so that a budget is often set to what it is, or to what it was.
table Typed | digits: Str | budget: Budget? {
  nothing   | ""          | none
  tight     | "1"         | 1
  loose     | "1000000"   | 1_000_000
}

type Look = next_route | timeline | responses | play | later_write

type Lanes = [List<Routine>; 3]

data Model {
  lanes: Lanes,
  budgets: Budgets = [none; 8],
  saved: (Lanes, Budgets),
  selected: Routine,
  is_holding: Bool = false,
  past: List<(Lanes, Budgets, Routine?)> = [],
}

fn Model.is_saved(self) -> Bool { (@lanes, @budgets) == @saved }

fn lanes_of(order: Order) -> Lanes {
  [copy order.routines(:fast), copy order.routines(:medium), copy order.routines(:slow)]
}

fn Model.arrow(edit self, direction: Direction) {
  lane = @lanes.find_where(routines => routines.has(@selected)) else panic("it's in no lane")
  row = @lanes[lane].find(@selected) else panic("it's in that lane")
  (across, along) = match direction {
    :up => (0, -1)
    :down => (0, 1)
    :left => (-1, 0)
    :right => (1, 0)
  }

  // The selection skips an empty lane, but a routine that's held goes into it.
  var to = lane + across
  while not @is_holding and 0 <= to < 3 and @lanes[to].is_empty() { to += across }
  if not (0 <= to < 3 and 0 <= row + along < @lanes[lane].size) { return }

  if @is_holding {
    @past.push((@lanes, @budgets, @selected))
    @lanes[lane].remove(row)
    @lanes[to].insert(min(row + along, @lanes[to].size), @selected)
  } else {
    @selected = @lanes[to][min(row + along, @lanes[to].size - 1)]
  }
}

// The order that f changes to, if any. search.tests and clearing.tests check which that is.
fn Model.improved(self) -> Order? {
  order = Order.from_lanes(@lanes) catch _ { panic("a routine was lost") }
  if search.find_better(order, @budgets) is some(better) { return better.order }
  if Lane.all.any(lane => schedule.is_overloaded(order, lane)) { return none }
  for index, route in routes {
    if @budgets[index] is some(budget)
        and response.time(order, route) is some(time)
        and time > budget {
      return none
    }
  }

  if clearing.clear_pairs(order, @budgets) is :cleared(cleared, _) { cleared } else { none }
}

fn Model.take_press(edit self, press: Press) {
  match press {
    :arrow(direction) => @arrow(direction)
    :space => @is_holding = not @is_holding
    :escape => @is_holding = false
    :undo => if @past.pop() is some((lanes, budgets, moved)) {
      if moved is some(routine) and routine != @selected { @is_holding = false }
      (@lanes, @budgets, @selected) = (lanes, budgets, moved else @selected)
    }
    :find => if @improved() is some(next) {
      @past.push((@lanes, @budgets, none))
      @lanes = lanes_of(next)
    }
    :save => @saved = (@lanes, @budgets)
    :budget(index, typed) => if @budgets[index] != typed.budget {
      @past.push((@lanes, @budgets, none))
      @budgets[index] = typed.budget
    }
    :quit_and_go_back | :look_around(_) => {}
  }
}

table key_for(press: Press) -> Text {
  :arrow(:up)                => up
  :arrow(:down)              => down
  :arrow(:left)              => left
  :arrow(:right)             => right
  :space                     => " "
  :escape                    => "\x1b"
  :find                      => "f"
  :undo                      => "u"
  :save                      => "s"
  :quit_and_go_back          => "q"
  :look_around(:next_route)  => "\t"
  :look_around(:timeline)    => "t"
  :look_around(:responses)   => "v"
  :look_around(:play)        => "p"
  :look_around(:later_write) => "."
  :budget(index, typed)      => "{index + 1}b{typed.digits}\r"
}

type Presses = List<Press> where it.size <= 64

test "any keys select, move, budget, find, undo, save and quit as they do in a plain model" (
  moves: List<samples.Move>,
  presses: Presses,
) {
  set_time_limit(120s)
  order = samples.order_after(moves)
  var sitting = Sitting(order)
  var model = Model {
    lanes: lanes_of(order),
    saved: (lanes_of(order), [none; 8]),
    selected: :throttle_drive,
  }

  for press in presses {
    // With nothing to lose, q would end the sitting, so that's left until last.
    if press is :quit_and_go_back and model.is_saved() { continue }

    var screen = sitting.press(key_for(press))
    if press is :quit_and_go_back {
      expect screen.contains("Save the new order before quitting?")
      screen = sitting.press("\x1b")
    }

    model.take_press(press)
    expect lanes_of(sitting.state.order) == model.lanes and sitting.state.budgets == model.budgets
    expect sitting.selection().contains(model.selected.title)
    expect screen.contains("»") == model.is_holding
    expect screen.contains(if model.is_saved() { "· saved" } else { "· changed" })
    expect not sitting.session.has_quit()
  }

  _ = sitting.press("q")
  expect sitting.session.has_quit() == model.is_saved()
}

fn without(routine: Routine, order: Order) -> List<List<Routine>> {
  lanes_of(order).map(routines => routines.filter(other => other != routine))
}

// Single keys seldom move one routine, grab another and undo, so most of these are several.
type Gesture = press(Press) | grab_and_move(Direction) | grab_neighbor(Direction) | undo
type Gestures = List<Gesture> where it.size <= 16

table presses_for(gesture: Gesture) -> List<Press> {
  :press(:quit_and_go_back) => []
  :press(press)             => [press]
  :grab_and_move(direction) => [:escape, :space, :arrow(direction)]
  :grab_neighbor(direction) => [:escape, :arrow(direction), :space]
  :undo                     => [:undo]
}

// This uses no model. It only remembers what was selected when Space grabbed it.
test "after any keys, only a routine that was grabbed is held, or moved by the arrows" (
  gestures: Gestures,
) {
  set_time_limit(120s)
  var sitting = Sitting(), grabbed: Routine? = none
  for press in gestures.flat_map(presses_for) {
    before = copy sitting.state
    _ = sitting.press(key_for(press))
    if press is :space and not before.is_holding { grabbed = before.selected }
    if not sitting.state.is_holding { grabbed = none }

    expect not sitting.state.is_holding or grabbed == sitting.state.selected
    if press is :arrow(_) and sitting.state.order != before.order {
      moved = grabbed else panic("nothing was grabbed")
      expect without(moved, sitting.state.order) == without(moved, before.order)
    }
  }
}

fn response_times(sitting: Sitting) -> List<Int> {
  routes.filter_map(route => response.time(sitting.state.order, route))
}

const nothing_to_do = "Nothing moved: no budget is missed, and there's no backward pair."

test "f mends the pair with one move, and then says why it does nothing" {
  var sitting = Sitting(size: (80, 20))
  screen = sitting.press(budget_keys(4, 12_000) + "vf")
  expect screen.contains("Moved Torque demand.") and screen.contains("11,365   -9,080")
  expect screen.contains("12,000  met") and screen.contains("all budgets met")
  mended =
    samples.order_after([samples.Move { routine: :throttle_drive, lane: :medium, position: 2 }])
  expect sitting.state.order == mended

  expect sitting.press("f").contains(nothing_to_do)
  expect sitting.state.order == mended

  // This moves Air model to the 1 ms lane.
  overloaded = sitting.press(down + " " + left)
  expect overloaded.contains("1 budget missed") and overloaded.contains("q quit")
  expect overloaded.contains("4 Pedal → Throttle     overloaded")
  before = copy sitting.state.order
  expect sitting.press("f").contains("Nothing moved: a lane is overloaded.")
  expect sitting.state.order == before
}

test "f makes two moves at a time, and one u takes both back" {
  var sitting = Sitting(size: (80, 20))
  screen = sitting.press(budget_keys(8, 30_000) + "vf")
  expect screen.contains("Moved Injector drive and Lambda control. Press u to take that back.")
  expect screen.contains("30,000  missed by 75,370")
  medium = copy Order.initial().routines(:medium)
  expect sitting.state.order.routines(:medium) == medium + [:injector_drive]
  expect sitting.state.order.routines(:slow) == [:heat_model, :fan_control, :lambda_control]

  expect sitting.press("f").contains("Moved Heat model and Fan control.")
  expect sitting.state.order.routines(:medium)
    == medium + [:injector_drive, :heat_model, :fan_control]
  expect response_times(sitting) == [1_410, 12_480, 1_295, 20_445, 11_790, 114_630, 20_000, 15_370]

  _ = sitting.press("uu")
  expect sitting.state.plan()
    == Plan { order: Order.initial(), budgets: samples.budgets_of([(8, 30_000)]) }
}

test "f lets a route without a budget grow, but doesn't break a budget that's met" {
  var sitting = Sitting(size: (80, 20))
  expect sitting.press(budget_keys(1, 1_250) + "f").contains("all budgets met")
  expect sitting.state.order.routines(:fast)
    == [:knock_detect, :crank_decode, :spark_timing, :injector_drive]
  expect response_times(sitting)[0] == 1_250 and response_times(sitting)[2] == 1_410

  expect sitting.press("u" + budget_keys(3, 1_295) + "f")
    .contains("Nothing moved: no order within two moves qualifies. One further away might.")
  expect sitting.state.order == Order.initial()
}

test "a new order from f stops the playback, and so does taking it back" {
  var sitting = Sitting()
  _ = sitting.press(each(budget_keys(4, 12_000), "") + each("pf", "fpu"))
  expect sitting.state.playback is :stopped
}

// Presses f, and expects just this on the last line, and no change to the order or to what u does.
fn expect_refusal(edit sitting: Sitting, reason: Str) {
  before = copy sitting.state
  expect last_line(sitting.press("f")) == reason
  expect sitting.state.plan() == before.plan() and sitting.state.history == before.history
}

test "a press that meets the last budget stops there, and the next clears the pairs" {
  var sitting = Sitting(size: (80, 20))
  expect sitting.press(budget_keys(8, 30_000) + "ff").contains("all budgets met")
  expect response_times(sitting)[7] == 15_370 and backward.pairs(sitting.state.order).size == 2

  // Routes 2 and 6 grow by just as much, but from longer times.
  expect last_line(sitting.press("f"))
    == "Cleared 2 backward pairs. Route 5 slowed 11,790→16,030 µs. u takes it back."
  expect sitting.state.order.routines(:medium) == [
    :pedal_filter,
    :torque_demand,
    :throttle_drive,
    :air_model,
    :heat_model,
    :fuel_dose,
    :injector_drive,
    :fan_control,
  ]
  expect response_times(sitting) == [1_410, 16_720, 1_295, 11_280, 16_030, 118_870, 15_115, 16_245]
  expect sitting.press("").contains("Coolant → Fan at its slowest")

  _ = sitting.press("uuu")
  expect sitting.state.plan()
    == Plan { order: Order.initial(), budgets: samples.budgets_of([(8, 30_000)]) }
}

test "f names the route that clearing slows by the greatest factor" {
  order = Order.from_lanes([
    [:fuel_dose, :crank_decode],
    [:fan_control, :throttle_drive, :heat_model],
    [
      :lambda_control,
      :spark_timing,
      :air_model,
      :torque_demand,
      :injector_drive,
      :knock_detect,
      :pedal_filter,
    ],
  ])
  var sitting = Sitting(order, (80, 20))
  expect response_times(sitting)[4] == 102_005
  expect last_line(sitting.press("f"))
    == "Cleared 3 backward pairs. Route 2 slowed 102,290→209,235 µs. u takes it back."
  expect response_times(sitting)[4] == 208_630

  _ = sitting.press("u")
  expect sitting.state.order == order
}

test "of two routes that clearing slows by just the same factor, f names the first" {
  order = samples.order_with(
    [:spark_timing, :injector_drive, :crank_decode],
    [:torque_demand, :air_model, :fuel_dose, :lambda_control],
  )
  var sitting = Sitting(order, (80, 20))
  expect response_times(sitting)[4] == 11_460
  expect last_line(sitting.press("f")).contains("Route 2 slowed 12,000→15,000 µs.")
  expect response_times(sitting)[4] == 14_325
}

test "f names no route if clearing slows none" {
  var sitting = Sitting(size: (80, 20))
  expect last_line(sitting.press("f")) == "Cleared 1 backward pair. Press u to take that back."
}

test "f leaves the pairs if clearing them would break a budget, even by a microsecond" {
  var sitting = Sitting(size: (80, 20))
  _ = sitting.press(budget_keys(8, 30_000) + "ff" + budget_keys(8, each(15_370, 16_244)))
  expect_refusal(
    edit sitting,
    "Nothing moved: clearing the backward pairs would break route 8's budget.",
  )

  _ = sitting.press(budget_keys(2, 12_480))
  expect_refusal(
    edit sitting,
    "Nothing moved: clearing the backward pairs would break route 2's budget.",
  )

  screen = sitting.press(budget_keys(2, 16_720) + budget_keys(8, 16_245) + "f")
  expect screen.contains("Cleared 2 backward pairs.") and screen.contains("all budgets met")
}

test "f leaves the pairs while a budget is missed" {
  var sitting = Sitting(size: (80, 20))
  _ = sitting.press(budget_keys(1, 1_250) + budget_keys(3, 1_295))
  expect_refusal(
    edit sitting,
    "Nothing moved: no order within two moves qualifies. One further away might.",
  )
  expect sitting.press("").contains("Backward pair 1 of 1")
}

test "f leaves the pairs while a lane is overloaded" {
  var sitting = Sitting(size: (80, 20))
  _ = sitting.press(down + down + " " + left)
  expect sitting.state.order.routines(:fast).has(:air_model)
  expect_refusal(edit sitting, "Nothing moved: a lane is overloaded.")
  expect backward.pairs(sitting.state.order)
    .has(backward.Pair { writer: :torque_demand, reader: :throttle_drive })
}

test "f leaves a wait between lanes alone" {
  var sitting = Sitting(size: (80, 20))
  _ = sitting.press(" " + left + down.repeat(3))
  expect sitting.state.order.routines(:fast).last() == :throttle_drive
  expect_refusal(edit sitting, nothing_to_do)
  expect response_times(sitting)[3] == 13_000
}

// The numbers of all the routes that share the greatest factor of growth, if any grew.
fn most_slowed(before: [Int], after: [Int]) -> List<Int> {
  numbers: List<Int> = [1, 2, 3, 4, 5, 6, 7, 8]
  grown = numbers.filter(number => after[number - 1] > before[number - 1])
  grown.filter(number => grown.all(other => {
    after[number - 1] * before[other - 1] >= after[other - 1] * before[number - 1]
  }))
}

// What f has to say when it has cleared that many pairs, given the response times.
fn words_for_clearing(count: Int, before: [Int], after: [Int]) -> Text {
  cleared = "Cleared {count} backward {if count == 1 { "pair" } else { "pairs" }}."
  number = most_slowed(before, after).min() else return "{cleared} Press u to take that back."
  times = "{before[number - 1].with_commas()}→{after[number - 1].with_commas()} µs"
  "{cleared} Route {number} slowed {times}. u takes it back."
}

test "f tells the truth about any order's pairs and times, keeps met budgets, and is undone by u" (
  moves: List<samples.Move>,
  is_tight: [Bool; 8],
  selected: Routine,
  traced: RouteIndex,
) {
  order = samples.workable_order_after(moves)
  var tight = budgets.no_budgets
  for index, route in routes {
    if is_tight[index] {
      tight[index] = response.time(order, route).map(time => Budget(time))
    }
  }

  for limits in [budgets.no_budgets, tight] {
    var sitting = Sitting(order, (80, 20))
    (sitting.state.budgets, sitting.state.selected, sitting.state.route_index) =
      (limits, selected, traced)
    times_before = response_times(sitting)
    said = last_line(sitting.press("f"))
    count = backward.pairs(order).size
    expect budgets.missed_count(sitting.state.order, limits) == 0
    expect (said == nothing_to_do) == (count == 0)
    if said.starts_with("Cleared {count} backward pair") {
      expect said == words_for_clearing(count, times_before, response_times(sitting))
      expect backward.pairs(sitting.state.order).is_empty()
      for routine in Routine.all {
        expect sitting.state.order.place(routine).lane == order.place(routine).lane
      }
    } else {
      expect count == 0 or (limits != budgets.no_budgets and said.ends_with("'s budget."))
      expect sitting.state.order == order and sitting.state.history.is_empty()
    }

    expect sitting.state.selected == selected and sitting.state.route_index == traced
    _ = sitting.press("u")
    expect sitting.state.plan() == Plan { order, budgets: limits }
    expect sitting.state.selected == selected and sitting.state.route_index == traced
  }
}
