// Presses keys on the real screen, and compares what they do with three plain lists and the
// budgets.
import ./samples
import ./sitting { Sitting, down, left, right, up }

type Press =
  | arrow(Direction)
  | space
  | escape
  | undo
  | save
  | quit_and_go_back
  | look_around(Look)
  | budget(RouteIndex, Typed)

// These are few, so that a budget is often set to what it is, or to what it was.
table Typed | digits: Str | budget: Budget? {
  nothing   | ""          | none
  tight     | "1"         | 1
  loose     | "1000000"   | 1_000_000
}

type Look = next_route | timeline | responses | play | later_write

type Lanes = [List<Routine>; 3]

data Model {
  lanes: Lanes,
  budgets: Budgets = [none; 8],
  saved: (Lanes, Budgets),
  selected: Routine,
  is_holding: Bool = false,
  past: List<(Lanes, Budgets, Routine?)> = [],
}

fn Model.is_saved(self) -> Bool { (@lanes, @budgets) == @saved }

fn lanes_of(order: Order) -> Lanes {
  [copy order.routines(:fast), copy order.routines(:medium), copy order.routines(:slow)]
}

fn Model.arrow(edit self, direction: Direction) {
  lane = @lanes.find_where(routines => routines.has(@selected)) else panic("it's in no lane")
  row = @lanes[lane].find(@selected) else panic("it's in that lane")
  (across, along) = match direction {
    :up => (0, -1)
    :down => (0, 1)
    :left => (-1, 0)
    :right => (1, 0)
  }

  // The selection skips an empty lane, but a routine that's held goes into it.
  var to = lane + across
  while not @is_holding and 0 <= to < 3 and @lanes[to].is_empty() { to += across }
  if not (0 <= to < 3 and 0 <= row + along < @lanes[lane].size) { return }

  if @is_holding {
    @past.push((@lanes, @budgets, @selected))
    @lanes[lane].remove(row)
    @lanes[to].insert(min(row + along, @lanes[to].size), @selected)
  } else {
    @selected = @lanes[to][min(row + along, @lanes[to].size - 1)]
  }
}

fn Model.take_press(edit self, press: Press) {
  match press {
    :arrow(direction) => @arrow(direction)
    :space => @is_holding = not @is_holding
    :escape => @is_holding = false
    :undo => if @past.pop() is some((lanes, budgets, moved)) {
      (@lanes, @budgets, @selected) = (lanes, budgets, moved else @selected)
    }
    :save => @saved = (@lanes, @budgets)
    :budget(index, typed) => if @budgets[index] != typed.budget {
      @past.push((@lanes, @budgets, none))
      @budgets[index] = typed.budget
    }
    :quit_and_go_back | :look_around(_) => {}
  }
}

table key_for(press: Press) -> Text {
  :arrow(:up)                => up
  :arrow(:down)              => down
  :arrow(:left)              => left
  :arrow(:right)             => right
  :space                     => " "
  :escape                    => "\x1b"
  :undo                      => "u"
  :save                      => "s"
  :quit_and_go_back          => "q"
  :look_around(:next_route)  => "\t"
  :look_around(:timeline)    => "t"
  :look_around(:responses)   => "v"
  :look_around(:play)        => "p"
  :look_around(:later_write) => "."
  :budget(index, typed)      => "{index + 1}b{typed.digits}\r"
}

type Presses = List<Press> where it.size <= 64

test "any keys select, move, budget, undo, save and quit as they do in a plain model" (
  moves: List<samples.Move>,
  presses: Presses,
) {
  set_time_limit(120s)
  order = samples.order_after(moves)
  var sitting = Sitting(order)
  var model = Model {
    lanes: lanes_of(order),
    saved: (lanes_of(order), [none; 8]),
    selected: :throttle_drive,
  }

  for press in presses {
    // With nothing to lose, q would end the sitting, so that's left until last.
    if press is :quit_and_go_back and model.is_saved() { continue }

    var screen = sitting.press(key_for(press))
    if press is :quit_and_go_back {
      expect screen.contains("Save the new order before quitting?")
      screen = sitting.press("\x1b")
    }

    model.take_press(press)
    expect lanes_of(sitting.state.order) == model.lanes and sitting.state.budgets == model.budgets
    expect sitting.selection().contains(model.selected.title)
    expect screen.contains("»") == model.is_holding
    expect screen.contains(if model.is_saved() { "· saved" } else { "· changed" })
    expect not sitting.session.has_quit()
  }

  _ = sitting.press("q")
  expect sitting.session.has_quit() == model.is_saved()
}
