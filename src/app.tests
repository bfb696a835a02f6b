// Selecting, moving and undoing, by keys on the real screen. After some examples, any keys are
// compared with a model that has three plain lists and the budgets.
import ./budgets { Budget }
import ./clearing
import ./order { Move }
import ./response
import ./samples { Lanes, lanes_of, order_with }
import ./schedule
import ./search
import ./sitting { Sitting, budget_keys, down, left, listed_figures, right, up }

test "the selection stops at the edges, and skips an empty lane" {
  var sitting = Sitting(order_with([:crank_decode], []))
  _ = sitting.press(left + left + up + down)
  expect sitting.state.selected == :crank_decode
  _ = sitting.press(right + right)
  expect sitting.state.selected == :knock_detect
}

test "a routine that's grabbed moves with the arrows until it's dropped" {
  var sitting = Sitting()
  _ = sitting.press(" " + right + up + up + " " + down)
  expect sitting.state.order.routines(:slow)
    == [:throttle_drive, :lambda_control, :heat_model, :fan_control]
  expect sitting.state.selected == :lambda_control
}

test "Enter grabs and drops, as Space does" {
  var sitting = Sitting()
  screen = sitting.press("\r" + down + "\r" + down)
  expect sitting.state.order.routines(:medium)
    == [:pedal_filter, :torque_demand, :throttle_drive, :air_model, :fuel_dose]
  expect sitting.selection().contains("Air model") and not screen.contains("»")
  expect listed_figures(screen, "Longest delay")[3] == "1,365 -9,080"
}

test "a routine can be moved into an empty lane" {
  var sitting = Sitting(order_with([], []))
  _ = sitting.press(" " + left)
  expect sitting.state.order.routines(:medium) == [:throttle_drive]
}

test "u takes back one move at a time, and a move that went nowhere doesn't count" {
  var sitting = Sitting()
  _ = sitting.press(" " + left + left + up + up + " " + right + "u")
  expect sitting.state.order.routines(:fast)[1] == :throttle_drive
  expect sitting.state.selected == :throttle_drive
  _ = sitting.press("u")
  expect sitting.state.order == Order.initial()
  _ = sitting.press("u")
  expect sitting.state.order == Order.initial()
}

test "undoing another routine's move drops the one that's held" {
  var sitting = Sitting()
  expect sitting.press(" " + down + " " + right + " ").contains("» Fan control")
  undone = sitting.press("u")
  expect sitting.state.order == Order.initial() and sitting.state.selected == :throttle_drive

  _ = sitting.press(left)
  expect sitting.state.order == Order.initial() and sitting.state.selected == :knock_detect
  expect not undone.contains("»")
  _ = sitting.press("q")
  expect sitting.session.has_quit()
}

test "undoing the held routine's own move, a budget or an f leaves it held" {
  var sitting = Sitting()
  expect sitting.press(" " + down + down + "u").contains("» Throttle drive")
  expect sitting.state.order.routines(:medium)[2] == :throttle_drive
  _ = sitting.press(up)
  expect sitting.state.order == Order.initial()
  expect sitting.press(each(budget_keys(8, 30_000), "f") + "u").contains("»▼Throttle drive")
}

type Press =
  | arrow(Direction)
  | space
  | escape
  | find
  | undo
  | save
  | quit_and_go_back
  | look_around(Look)
  | budget(RouteIndex, Typed)

// These are few, so that a budget is often set to what it is, or to what it was.
table Typed | digits: Str | budget: Budget? {
  nothing   | ""          | none
  tight     | "1"         | 1
  loose     | "1000000"   | 1_000_000
}

type Look = next_route | timeline | responses | play | later_write

data Model {
  lanes: Lanes,
  budgets: Budgets = [none; 8],
  saved: (Lanes, Budgets),
  selected: Routine,
  is_holding: Bool = false,
  past: List<(Lanes, Budgets, Routine?)> = [],
}

fn Model.is_saved(self) -> Bool { (@lanes, @budgets) == @saved }

fn Model.arrow(edit self, direction: Direction) {
  lane = @lanes.find_where(routines => routines.has(@selected)) else panic("it's in no lane")
  row = @lanes[lane].find(@selected) else panic("it's in that lane")
  (across, along) = match direction {
    :up => (0, -1)
    :down => (0, 1)
    :left => (-1, 0)
    :right => (1, 0)
  }

  // The selection skips an empty lane, but a routine that's held goes into it.
  var to = lane + across
  while not @is_holding and 0 <= to < 3 and @lanes[to].is_empty() { to += across }
  if not (0 <= to < 3 and 0 <= row + along < @lanes[lane].size) { return }

  if @is_holding {
    @past.push((@lanes, @budgets, @selected))
    @lanes[lane].remove(row)
    @lanes[to].insert(min(row + along, @lanes[to].size), @selected)
  } else {
    @selected = @lanes[to][min(row + along, @lanes[to].size - 1)]
  }
}

// The order that f changes to, if any. search.tests and clearing.tests check which that is.
fn Model.improved(self) -> Order? {
  order = Order.from_lanes(@lanes) catch _ { panic("a routine was lost") }
  if search.find_better(order, @budgets) is some(better) { return better.order }
  if Lane.all.any(lane => schedule.is_overloaded(order, lane)) { return none }
  for index, route in routes {
    if @budgets[index] is some(budget)
        and response.time(order, route) is some(time)
        and time > budget {
      return none
    }
  }

  if clearing.clear_pairs(order, @budgets) is :cleared(cleared, _) { cleared } else { none }
}

fn Model.take_press(edit self, press: Press) {
  match press {
    :arrow(direction) => @arrow(direction)
    :space => @is_holding = not @is_holding
    :escape => @is_holding = false
    :undo => if @past.pop() is some((lanes, budgets, moved)) {
      if moved is some(routine) and routine != @selected { @is_holding = false }
      (@lanes, @budgets, @selected) = (lanes, budgets, moved else @selected)
    }
    :find => if @improved() is some(next) {
      @past.push((@lanes, @budgets, none))
      @lanes = lanes_of(next)
    }
    :save => @saved = (@lanes, @budgets)
    :budget(index, typed) => if @budgets[index] != typed.budget {
      @past.push((@lanes, @budgets, none))
      @budgets[index] = typed.budget
    }
    :quit_and_go_back | :look_around(_) => {}
  }
}

table key_for(press: Press) -> Text {
  :arrow(:up)                => up
  :arrow(:down)              => down
  :arrow(:left)              => left
  :arrow(:right)             => right
  :space                     => " "
  :escape                    => "\x1b"
  :find                      => "f"
  :undo                      => "u"
  :save                      => "s"
  :quit_and_go_back          => "q"
  :look_around(:next_route)  => "\t"
  :look_around(:timeline)    => "t"
  :look_around(:responses)   => "v"
  :look_around(:play)        => "p"
  :look_around(:later_write) => "."
  :budget(index, typed)      => "{index + 1}b{typed.digits}\r"
}

type Presses = List<Press> where it.size <= 64

test "any keys select, move, budget, find, undo, save and quit as they do in a plain model" (
  moves: List<Move>,
  presses: Presses,
) {
  set_time_limit(120s)
  order = samples.order_after(moves)
  var sitting = Sitting(order)
  var model = Model {
    lanes: lanes_of(order),
    saved: (lanes_of(order), [none; 8]),
    selected: :throttle_drive,
  }

  for press in presses {
    // With nothing to lose, q would end the sitting, so that's left until last.
    if press is :quit_and_go_back and model.is_saved() { continue }

    var screen = sitting.press(key_for(press))
    if press is :quit_and_go_back {
      expect screen.contains("Save the new order before quitting?")
      screen = sitting.press("\x1b")
    }

    model.take_press(press)
    expect lanes_of(sitting.state.order) == model.lanes and sitting.state.budgets == model.budgets
    expect sitting.selection().contains(model.selected.title)
    expect screen.contains("»") == model.is_holding
    expect screen.contains(if model.is_saved() { "· saved" } else { "· changed" })
    expect not sitting.session.has_quit()
  }

  _ = sitting.press("q")
  expect sitting.session.has_quit() == model.is_saved()
}

fn without(routine: Routine, order: Order) -> List<List<Routine>> {
  lanes_of(order).map(routines => routines.filter(other => other != routine))
}

// Single keys seldom move one routine, grab another and undo, so most of these are several.
type Gesture = press(Press) | grab_and_move(Direction) | grab_neighbor(Direction) | undo
type Gestures = List<Gesture> where it.size <= 16

table presses_for(gesture: Gesture) -> List<Press> {
  :press(:quit_and_go_back) => []
  :press(press)             => [press]
  :grab_and_move(direction) => [:escape, :space, :arrow(direction)]
  :grab_neighbor(direction) => [:escape, :arrow(direction), :space]
  :undo                     => [:undo]
}

// This uses no model. It only remembers what was selected when Space grabbed it.
test "after any keys, only a routine that was grabbed is held, or moved by the arrows" (
  gestures: Gestures,
) {
  set_time_limit(120s)
  var sitting = Sitting(), grabbed: Routine? = none
  for press in gestures.flat_map(presses_for) {
    before = copy sitting.state
    _ = sitting.press(key_for(press))
    if press is :space and not before.is_holding { grabbed = before.selected }
    if not sitting.state.is_holding { grabbed = none }

    expect not sitting.state.is_holding or grabbed == sitting.state.selected
    if press is :arrow(_) and sitting.state.order != before.order {
      moved = grabbed else panic("nothing was grabbed")
      expect without(moved, sitting.state.order) == without(moved, before.order)
    }
  }
}
