// These tests run the real main on a fake terminal. Time is simulated, so waiting takes no time.
import sockets { FakeSignals }
import system { FakeDisk, FakeEnv, FakeLog, FakeStdin, FakeStdout }
import unix { FakeTerminal }
import ./order { Order }
import ./report
import ./samples { order_with }
import ./sitting { down, up }

with Env = FakeEnv.new(),
  Fs, Disk, FileInfo, FileControl = FakeDisk.new(),
  Log = FakeLog.new(),
  Signals = FakeSignals.new(),
  Stdin = FakeStdin { input: [], stays_open: true },
  Stdout, Console = FakeStdout.new(),
  Terminal = FakeTerminal.new()

test "q quits, and the terminal is put back" {
  // If the q were lost, the program would rightly keep running.
  run_as_written()
  Stdin.after(2s, "q")
  expect main() == 0 and Terminal.mode is :normal
  expect Stdout.out.contains("Crank decode")
}

test "Ctrl-C isn't a success" {
  run_as_written()
  Stdin.after(1s, "\x03")
  expect main() == 130
}

test "the terminal is put back after SIGTERM" {
  run_as_written()  // If the signal were lost, the program would rightly keep running.
  Signals.after(1s, :term)
  _ = main()
  expect Terminal.mode is :normal and Signals.exit_signal == :term
}

test "it says so if there's no terminal" {
  Terminal.attached = false
  expect main() == 1 and Log.lines.any(line => line.contains("can't use the terminal"))
}

// The real view with the real save, on a file that something else may change too.
data Desk { state: State, session: ui.Session }

fn Desk.new() -> Desk {
  file = Document.open("lanes.json")
  state = State { app: App.new("lanes.json", file.order()), document: file }
  Desk { state, session: ui.Session.new((80, 24)) }
}

// Returns the text on the screen after these keys.
fn Desk.press(edit self, keys: Str) -> Text {
  @session.send_keys(keys)
  frame = @session.render((edit provider) => with ui.View = edit provider {
    view.show(edit @state.app, (edit current) => save(edit current, edit @state.document))
  })

  frame.text()
}

// How many changes the disk makes before it fails one. A whole save takes fewer than the most.
type FailingChange = Int where 0 <= it <= 9

type Step =
  | move_down
  | move_up
  | undo
  | save
  | save_on_bad_disk(FailingChange)
  | write_elsewhere(is_an_order: Bool)

type Steps = List<Step> where it.size <= 24

fn Desk.take_step(edit self, step: Step) -> Text {
  match step {
    :move_down => @press(" " + down + " ")
    :move_up => @press(" " + up + " ")
    :undo => @press("u")
    :save => @press("s")
    :save_on_bad_disk(change) => {
      Fs.failing_changes = [change]
      screen = @press("s")
      Fs.failing_changes = []
      screen
    }
    :write_elsewhere(is_an_order) => {
      text = if is_an_order { report.encode(order_with([], [])) } else { "shopping list" }
      io.save("lanes.json", text)
      @press("")
    }
  }
}

// The order that the next start would show, or none if it would refuse the file.
fn order_at_next_start() -> Order? {
  file = Document.open("lanes.json")
  (file.order() catch _ { return none }) else Order.initial()
}

test "an order is called saved, and q doesn't ask, only if the next start would show it" (
  has_file: Bool,
  steps: Steps,
) {
  run_as_written()  // The steps choose the disk's faults, and the test's own reads have to work.
  if has_file { io.save("lanes.json", report.encode(Order.initial())) }
  var desk = Desk()

  // The program looks at the file only when it saves, so until then it can't know of a change.
  var has_unseen_change = false
  for step in steps {
    screen = desk.take_step(step)
    if step is :write_elsewhere(_) { has_unseen_change = true }
    if step is :save | :save_on_bad_disk(_) { has_unseen_change = false }
    if screen.contains("· saved") and not has_unseen_change {
      expect order_at_next_start() == desk.state.app.order
    }
  }

  _ = desk.press("q")
  if desk.session.has_quit() and not has_unseen_change {
    expect order_at_next_start() == desk.state.app.order
  }
}

test "what something else wrote is replaced only from a screen that warns of it" (
  steps: Steps,
  is_small_at_the_end: Bool,
) {
  run_as_written()  // As above.
  var desk = Desk(), screen = desk.press(""), theirs: List<u8>? = none
  for step in steps {
    is_warned = screen.contains("replace")
    screen = desk.take_step(step)
    if step is :write_elsewhere(_) {
      theirs = io.read("lanes.json")
    } else if theirs is not none and theirs != io.read("lanes.json") {
      expect is_warned
      theirs = none
    }
  }

  if is_small_at_the_end { desk.session.resize((60, 15)) }
  question = desk.press("q")
  if desk.session.has_quit() { return }
  _ = desk.press("s")
  if theirs is not none and theirs != io.read("lanes.json") {
    expect question.contains("Saving replaces it")
  }
}

test "a save on a good disk succeeds unless something else has written since the last" (
  steps: Steps,
) {
  run_as_written()  // As above.
  var desk = Desk(), may_be_refused = false
  for step in steps + [:save] {
    screen = desk.take_step(step)
    if step is :write_elsewhere(_) { may_be_refused = true }
    if step is :save {
      expect may_be_refused or screen.contains("· saved")
      may_be_refused = false
    }
  }
}
