// These tests run the real main on a fake terminal. Time is simulated, so waiting takes no time.
import file_details
import sockets { FakeSignals }
import system { FakeDisk, FakeEnv, FakeLog, FakeStdin, FakeStdout }
import unix { FakeTerminal }
import ./budgets { Budgets, no_budgets }
import ./order { Move, Order }
import ./plan { Plan }
import ./report
import ./samples { file_of, order_with, orders_after, without_spaces }
import ./sitting { down, up }

with Env = FakeEnv.new(),
  Fs, Disk, FileInfo, FileControl = FakeDisk.new(),
  Log = FakeLog.new(),
  Signals = FakeSignals.new(),
  Stdin = FakeStdin { input: [], stays_open: true },
  Stdout, Console = FakeStdout.new(),
  Terminal = FakeTerminal.new()

test "q quits, and the terminal is put back" {
  // If the q were lost, the program would rightly keep running.
  run_as_written()
  Stdin.after(2s, "q")
  expect main() == 0 and Terminal.mode is :normal
  expect Stdout.out.contains("Crank decode")
}

test "Ctrl-C isn't a success" {
  run_as_written()
  Stdin.after(1s, "\x03")
  expect main() == 130
}

test "Ctrl-C works while a budget is being typed" {
  run_as_written()
  Stdin.after(1s, "b12\x03")
  expect main() == 130
}

test "the terminal is put back after SIGTERM" {
  run_as_written()  // If the signal were lost, the program would rightly keep running.
  Signals.after(1s, :term)
  _ = main()
  expect Terminal.mode is :normal and Signals.exit_signal == :term
}

test "it says so if there's no terminal" {
  Terminal.attached = false
  expect main() == 1 and Log.lines.any(line => line.contains("can't use the terminal"))
}

// The real view with the real save, on a file that something else may change too.
data Desk {
  state: State,
  session: ui.Session,
  // What this copy last opened or put in the file, as the test saw it on the disk.
  ours: List<u8>?,
  writes_elsewhere: Size = 0,
}

fn Desk.new() -> Desk {
  state = State("lanes.json", Document.open("lanes.json"))
  Desk { state, session: ui.Session.new((80, 24)), ours: file_now() }
}

fn file_now() -> List<u8>? { Fs.files.get("lanes.json") }

// What the file holds, if something else wrote that.
fn Desk.theirs(self) -> List<u8>? {
  if file_now() == @ours { none } else { file_now() }
}

// Returns the text on the screen after these keys, with no screen drawn between them.
fn Desk.press(edit self, keys: Str) -> Text {
  before = file_now()
  @session.advance(1ms)
  @session.send_keys(keys, uses_alt: false)
  frame = @session.render((edit provider) => with ui.View = edit provider {
    view.show(
      edit @state.app,
      (edit current, request) => look_or_save(edit current, edit @state.document, request),
    )
  })

  if file_now() != before { @ours = file_now() }
  frame.text()
}

table Key | text: Str {
  save    | "s"
  replace | "R"
  quit    | "q"
  escape  | "\x1b"
}

// How many changes the disk makes before it fails one. A whole save takes fewer than the most.
type FailingChange = Int where 0 <= it <= 9

type Step =
  | move_down
  | move_up
  | set_budget(is_tight: Bool)
  | find
  | undo
  | press(Key)
  | burst(Key, Key, Key?)
  | press_on_bad_disk(Key, FailingChange)
  | press_while_denied(Key)
  | resize(is_small: Bool)
  | write_elsewhere(is_an_order: Bool)
  | remove_elsewhere
  | put_back_elsewhere

type Steps = List<Step> where it.size <= 32

fn Step.keys(self) -> List<Key> {
  match self {
    :press(key) | :press_on_bad_disk(key, _) | :press_while_denied(key) => [key]
    :burst(first, second, none) => [first, second]
    :burst(first, second, some(third)) => [first, second, third]
    else => []
  }
}

fn Step.is_elsewhere(self) -> Bool {
  self is :write_elsewhere(_) | :remove_elsewhere | :put_back_elsewhere
}

fn Desk.take_step(edit self, step: Step) -> Text {
  match step {
    :move_down => return @press(" " + down + " ")
    :move_up => return @press(" " + up + " ")
    :set_budget(is_tight) =>
      return @press(sitting.budget_keys(4, if is_tight { 12_000 } else { 25_000 }))
    :find => return @press("f")
    :undo => return @press("u")
    :press(_) | :burst(_, _, _) => {}
    :press_on_bad_disk(_, change) => Fs.failing_changes = [change]
    :press_while_denied(_) => Fs.denied = ["lanes.json"]
    :resize(is_small) => @session.resize(if is_small { (60, 15) } else { (80, 24) })
    :write_elsewhere(is_an_order) => {
      text = if is_an_order { file_of(order_with([], [])) } else { "shopping list" }
      @writes_elsewhere += 1
      io.save("lanes.json", text + "\n".repeat(@writes_elsewhere))  // So no two are the same.
    }
    :remove_elsewhere => io.remove("lanes.json")
    :put_back_elsewhere => if @ours is some(bytes) { io.save("lanes.json", bytes) }
  }

  screen = @press(step.keys().map(key => key.text).join(""))
  Fs.failing_changes = []
  Fs.denied = []
  screen
}

// The order and budgets that the next start would show, or none if it would refuse the file.
fn plan_at_next_start() -> Plan? {
  file = Document.open("lanes.json")
  (file.plan() catch _ { return none }) else Plan.initial()
}

table other_value(field: Str, value: Str) -> Text? {
  `"load_percent"`                | _      => value[..value.size - 1] + "1"
  `"is_overloaded"` or `"is_met"` | "true" => "false"
  `"is_overloaded"` or `"is_met"` | _      => "true"
  `"ends_us"` or `"longest_us"`   | "null" => "0"
  `"ends_us"` or `"longest_us"`   | _      => value[..value.size - 1] + "1"
  `"response_us"`                 | "null" => "0"
  `"response_us"`                 | _      => value[..value.size - 1] + "1"
  `"writer"` or `"reader"`        | _      => `"fan_control"`
  `"sensor"` or `"output"`        | _      => `"fuel_trim"`
  `"backward_pairs"`              | "[]"   => `[{"writer": "heat_model", "reader": "fan_control"}]`
  `"delays"`                      | "[]"   => `[{"sensor": "coolant", "output": "fan"}]`
  _                               | _      => none
}

// The order's file with one figure wrong, for each figure in turn.
fn spoiled_files(order: Order, budgets: Budgets = no_budgets) -> List<Text> {
  saved = file_of(order, budgets)
  lines = saved.lines()
  var files = List<Text>()
  for at, line in lines {
    (field, some(rest)) = line.trim().cut_text(": ") else continue
    value = rest.trim_suffix(",")

    // A budget's route isn't a figure.
    if lines[..at].any(above => above.contains(`"budgets"`)) and field != `"is_met"` { continue }
    spoiled = "{field}: {other_value(field, value) else continue}{rest[value.size..]}"
    files.push([lines[..at].join("\n"), spoiled, lines[at + 1..].join("\n")].join("\n"))
  }

  files.filter(file => without_spaces(file) != without_spaces(saved))
}

fn expect_to_be_out_of_date(file: Str) {
  io.save("lanes.json", file)
  var desk = Desk()
  expect desk.press("").contains("lanes.json · figures out of date")
  expect desk.press("q").contains("The file has figures out of date.")
}

test "every figure in a file is checked" {
  run_as_written()
  budgets = samples.budgets_of([(1, 1_410), (4, 12_000)])
  files = spoiled_files(each(Order.initial(), order_with([:heat_model], [])), budgets)

  // A lane has at least three, a delay four and a budget one.
  expect files.size >= 3 * 3 + 8 * 4 + 2
  for file in files { expect_to_be_out_of_date(file) }
}

test "any order's own file is called saved, and isn't once a figure is wrong" (
  moves: List<Move>,
  aims: samples.Aims,
  choice: Size,
) {
  run_as_written()
  for order in orders_after(moves) {
    budgets = samples.budgets_aimed_at(order, aims)
    io.save("lanes.json", file_of(order, budgets))
    var desk = Desk()
    expect desk.press("").contains("· saved") and desk.state.app.budgets == budgets

    files = spoiled_files(order, budgets)
    expect_to_be_out_of_date(files[choice % files.size])
  }
}

fn has_title(screen: Str) -> Bool { screen.contains("Control Loop Lanes") }

fn is_asking(screen: Str) -> Bool { screen.contains("before quitting?") }

test "an order is called saved, and q doesn't ask, only if the file has it and its own figures" (
  has_file: Bool,
  spoiled_figure: Size?,
  steps: Steps,
) {
  run_as_written()  // The steps choose the disk's faults, and the test's own reads have to work.
  if has_file {
    spoiled = spoiled_files(Order.initial())
    text = spoiled_figure.map(at => copy spoiled[at % spoiled.size])
    io.save("lanes.json", text else file_of(Order.initial()))
  }

  var desk = Desk(), screen = desk.press("")

  // Nothing watches the file, so the title can't know of a change until the next s or q.
  var has_unseen_change = false
  for step in steps + [:press(:escape), :press(:quit)] {
    if step.keys() is [:quit, ..] and not is_asking(screen) { has_unseen_change = false }
    screen = desk.take_step(step)
    if step.is_elsewhere() { has_unseen_change = true }
    if step.keys() is [:save, ..] and has_title(screen) { has_unseen_change = false }
    if desk.session.has_quit() or (screen.contains("· saved") and not has_unseen_change) {
      plan = desk.state.app.plan()
      expect plan_at_next_start() == plan
      if file_now() is some(bytes) { expect bytes == report.encode(plan).into_bytes() }
    }

    if desk.session.has_quit() { return }
  }
}

test "q says just what has become of the file, and asks only for a reason" (
  has_file: Bool,
  steps: Steps,
  is_denied: Bool,
) {
  run_as_written()  // As above.
  if has_file { io.save("lanes.json", file_of(Order.initial())) }
  var desk = Desk()
  for step in steps + [:press(:escape), :resize(false)] {
    _ = desk.take_step(step)
    if desk.session.has_quit() { return }
  }

  is_changed = not is_denied and desk.theirs() is not none
  is_removed = not is_denied and file_now() is none and desk.ours is not none
  screen = desk.take_step(if is_denied { :press_while_denied(:quit) } else { :press(:quit) })
  file = desk.state.app.file
  is_unsaved = desk.state.app.plan() != file.baseline() or file.has_failed_save
  expect desk.session.has_quit() == not (is_changed or is_removed or is_denied or is_unsaved)
  if desk.session.has_quit() { return }

  expect screen.contains("│ Something else changed the file.") == is_changed
  expect screen.contains("R replaces") == is_changed
  expect screen.contains("The file was removed.") == is_removed
  expect screen.contains("The file can't be read") == is_denied
  expect not desk.press("\x1b").contains("· saved")
}

test "q doesn't wait on a pipe that has taken the file's place" {
  run_as_written()
  var desk = Desk()
  file_details.make_pipe("lanes.json", 0o600)
  expect desk.press("q").contains("The file can't be read: it's a pipe")
}

test "a save keeps a symbolic link, and separates hard links" {
  run_as_written()
  io.save("real.json", file_of(Order.initial()))
  file_details.make_hard_link("real.json", "hard.json")
  file_details.make_symlink("real.json", "lanes.json")
  var desk = Desk()
  _ = desk.press("fsq")
  expect desk.session.has_quit() and file_details.link_target("lanes.json") == "real.json".bytes
  expect io.read_text("real.json") == file_of(samples.mended_order())
  expect io.read_text("hard.json") == file_of(Order.initial())
}

test "only s and R write, and only R, from a screen that offers it, replaces another's file" (
  has_file: Bool,
  steps: Steps,
) {
  run_as_written()  // As above.
  if has_file { io.save("lanes.json", file_of(Order.initial())) }
  var desk = Desk(), screen = desk.press(""), warned_of: List<u8>? = none
  for step in steps + [:press(:quit), :press(:save), :press(:replace)] {
    (before, theirs, was_offered) = (file_now(), desk.theirs(), screen.contains("R replaces"))
    screen = desk.take_step(step)
    if file_now() != before and not step.is_elsewhere() {
      is_replacing = was_offered and step.keys().has(:replace)
      expect is_replacing or step.keys().has(:save)
      if theirs is not none { expect is_replacing and theirs == warned_of }
    }

    if desk.session.has_quit() { return }
    if screen.contains("R replaces") and not step.keys().is_empty() { warned_of = file_now() }
  }
}

test "on a good disk, s saves unless the file is someone else's, and then R does" (steps: Steps) {
  run_as_written()  // As above.
  var desk = Desk()
  for step in steps + [:resize(false), :press(:save)] {
    is_theirs = desk.theirs() is not none
    screen = desk.take_step(step)
    if desk.session.has_quit() { return }
    if step is :press(:save) and has_title(screen) {
      expect screen.contains(if is_theirs { "R replaces" } else { "· saved" })
    }
  }

  expect desk.press("R").contains("· saved")
  expect file_now() == report.encode(desk.state.app.plan()).into_bytes()
}
