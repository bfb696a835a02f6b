// The state of the interface, and what the engineer can do to it. It knows nothing of the screen.
import ./budgets { Budgets, parse_budget }
import ./controller { Lane, Route, RouteIndex, Routine, routes }
import ./file_state { FileState, Status }
import ./improve { Finding }
import ./order { Order, Place }
import ./plan { Plan }
import ./playback { Playhead }
import ./tracing { Journey }

pub type Direction = up | down | left | right

pub type Playback = stopped | playing(ticks: Size) | paused(ticks: Size)

// Which of the routes' times are listed. The hints on the screen use these names.
pub type Listing = delays | responses

// What's in view below the lanes.
pub type Panels = list_alone(Listing) | timeline_alone(covered: Listing) | both(Listing)

// What v lists next. Response times that the timeline has covered count as hidden.
pub table Panels.next_listing(self) -> Listing {
  :list_alone(:responses) or :both(:responses) => :delays
  _ => :responses
}

// What a key asks of the file. Only `replace` may write over what something else wrote.
pub type Request = look | save | replace

// One step for undo, with what it replaced.
pub type Change =
  | move(before: Order, moved: Routine)
  | reorder(before: Order)
  | budget(before: Budgets)

// What has been typed for the traced route's budget, and whether Enter has just refused it.
pub data BudgetField { text: Text = "", is_refused: Bool = false }

pub data App {
  order: Order,
  budgets: Budgets,
  file_name: Text,
  file: FileState,
  selected: Routine = :throttle_drive,
  // While the selected routine is held, the arrows move it, and not the selection.
  is_holding: Bool = false,
  // The route that's being traced. At first it's the one with the initial backward pair.
  route_index: RouteIndex = 3,
  listing: Listing = :delays,
  // On a short screen, the timeline takes the place of the list.
  prefers_timeline: Bool = false,
  // Which write of the output the timeline shows, counted from the slowest.
  write_offset: Int = 0,
  playback: Playback = :stopped,
  // The oldest change is first.
  history: List<Change> = [],
  // This is none while the field is closed.
  budget_field: BudgetField? = none,
  is_confirming_quit: Bool = false,
  // This is shown until the next key.
  warning: Text = "",
  // What f did, or why it did nothing. This too is shown until the next key.
  finding: Finding? = none,
}

pub fn App.new(file_name: Str, file: FileState) -> App {
  opened = file.baseline()
  App { order: opened.order, budgets: opened.budgets, file_name, file }
}

pub fn App.plan(self) -> Plan { Plan { order: @order, budgets: @budgets } }

pub fn App.file_status(self) -> Status { @file.status(@plan()) }

pub fn App.needs_saving(self) -> Bool { @file_status().needs_saving() }

pub fn App.route(self) -> read Route { routes[@route_index] }

pub fn App.choose_route(edit self, index: RouteIndex) {
  @route_index = index
  @rewind()
}

// Goes round from the last route to the first, or back.
pub fn App.step_route(edit self, steps: Int) {
  @choose_route((@route_index + steps).floor_mod(routes.size))
}

pub fn App.panels(self, has_room_for_both: Bool) -> Panels {
  if has_room_for_both { return :both(@listing) }
  if @prefers_timeline { :timeline_alone(@listing) } else { :list_alone(@listing) }
}

pub fn App.switch_listing(edit self, in_view: Panels) {
  @listing = in_view.next_listing()
  if @listing is :responses { @prefers_timeline = false }
}

// The journey that the timeline shows, or none if the route passes through an overloaded lane.
pub fn App.journey(self) -> Journey? {
  tracing.journey_from_slowest(try tracing.chain(@order, @route()), @write_offset)
}

pub fn App.step_write(edit self, steps: Int) {
  @prefers_timeline = true
  @write_offset += steps
  @playback = :stopped
}

pub fn App.playhead(self) -> Playhead? {
  match @playback {
    :stopped => none
    :playing(ticks) | :paused(ticks) => playback.playhead(try @journey(), ticks)
  }
}

pub fn App.play_or_pause(edit self) {
  @prefers_timeline = true
  @playback = match @playback {
    :stopped => :playing(0)
    :playing(ticks) => :paused(ticks)
    :paused(ticks) => :playing(ticks)
  }
}

pub fn App.advance_playback(edit self) {
  if @playback is :playing(ticks) { @playback = :playing(ticks + 1) }
  if @playhead() is none { @playback = :stopped }
}

// Goes back to the slowest write, as the timeline does for a new route or a new order.
fn App.rewind(edit self) { (@write_offset, @playback) = (0, :stopped) }

pub fn App.go(edit self, direction: Direction) {
  if @is_holding { @move_selected(direction) } else { @select_next(direction) }
}

// The lanes on that side of this one, nearest first.
fn lanes_toward(lane: Lane, direction: Direction) -> List<Lane> {
  match direction {
    :left => Lane.all.filter(other => other.period < lane.period).reversed()
    :right => Lane.all.filter(other => other.period > lane.period)
    :up | :down => []
  }
}

// The next place up or down in the same lane, if there is one.
fn App.place_toward(self, from: Place, direction: Direction) -> Place? {
  position = match direction {
    :up => from.position - 1
    :down => from.position + 1
    :left | :right => return none
  }

  if 0 <= position < @order.routines(from.lane).size { Place { ..from, position } } else { none }
}

fn App.select_next(edit self, direction: Direction) {
  from = @order.place(@selected)
  if @place_toward(from, direction) is some(to) {
    @selected = @order.routines(to.lane)[to.position]
    return
  }

  lanes = lanes_toward(from.lane, direction)
  lane = lanes.first_where(other => not @order.routines(other).is_empty()) else return
  routines = @order.routines(lane)
  @selected = routines[min(from.position, routines.size - 1)]
}

fn App.move_selected(edit self, direction: Direction) {
  from = @order.place(@selected)
  beside = lanes_toward(from.lane, direction).first().map(lane => Place { ..from, lane })
  to = @place_toward(from, direction) else beside else return
  @history.push(:move(@order, @selected))
  @order.move(@selected, to)
  @rewind()
}

// This is one step for undo, however many routines it moves.
pub fn App.improve_order(edit self) {
  spec decided = improve.decide(old @order, old @budgets)

  claim @order == decided.order and @finding == decided.finding
  claim @history
    == if @order == old @order { old @history } else { old @history + [:reorder(old @order)] }
  claim @budgets == old @budgets
  claim @selected == old @selected and @route_index == old @route_index

  decision = improve.decide(@order, @budgets)
  @finding = decision.finding
  if decision.order == @order { return }
  @history.push(:reorder(@order))
  @order = decision.order
  @rewind()
}

// Sets the budget that's in the field, or removes it if that's empty.
pub fn App.enter_budget(edit self) {
  claim if old @budget_field is some(typed) {
    if typed.text.is_empty() or parse_budget(typed.text) is not none {
      @budgets[@route_index] == parse_budget(typed.text) and @budget_field is none
    } else {
      @budgets == old @budgets
        and @history == old @history
        and @budget_field == BudgetField { ..typed, is_refused: true }
    }
  }

  claim @order == old @order and @route_index == old @route_index
  claim every index in 0..routes.size {
    index == @route_index or @budgets[index] == (old @budgets)[index]
  }

  edit field = @budget_field else return
  budget = parse_budget(field.text)
  if budget is none and not field.text.is_empty() {
    field.is_refused = true
    return
  }

  @budget_field = none
  if budget == @budgets[@route_index] { return }
  @history.push(:budget(@budgets))
  @budgets[@route_index] = budget
}

pub fn App.undo(edit self) {
  claim if (old @history).last() is some(:reorder(before)) {
    @order == before and @budgets == old @budgets and @history + [:reorder(before)] == old @history
  }

  // It never passes the grab to another routine, and drops it for no other reason.
  claim @is_holding == (old @is_holding and @selected == old @selected)
  claim @selected
    == if (old @history).last() is some(:move(_, moved)) { moved } else { old @selected }

  change = @history.pop() else return
  match change {
    :move(order, moved) => {
      if moved != @selected { @is_holding = false }
      (@order, @selected) = (order, moved)
      @rewind()
    }
    :reorder(order) => {
      @order = order
      @rewind()
    }
    :budget(budgets) => @budgets = budgets
  }
}
