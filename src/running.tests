// Runs the real main on a simulated machine, with its own disk and terminals. These helpers are for
// tests that call `scenarios.run`.
import tasks
import extra/tui
import server/scenarios { HostProcess, becomes_true, start_command, write_file }
import ./order { Order }
import ./samples { file_of }
import ./sitting { down }

pub const mend_the_pair = " " + down + " "

pub fn screen(program: HostProcess) -> Text {
  var pane = tui.Pane.new(80, 24, 0)
  _ = pane.push(program.terminal_output().bytes)
  pane.frame(0).text()
}

// Types the keys, and waits for the screen to show the text.
pub fn press(program: HostProcess, keys: Str, expected: Str) {
  program.type_text(keys)
  expect becomes_true(5s, () => screen(program).contains(expected))
}

// For keys that may leave the screen as it is. Returns the screen once they've had time to act.
pub fn press_and_wait(program: HostProcess, keys: Str) -> Text {
  program.type_text(keys)
  _ = tasks.sleep(1s)
  screen(program)
}

pub fn start(arguments: Str = "") -> HostProcess {
  program = start_command(arguments, has_terminal: true)
  press(program, "", "Control Loop Lanes")
  program
}

pub fn quit(program: HostProcess, keys: Str = "q") {
  program.type_text(keys)
  expect program.wait_for_exit(5s) == 0
}

pub fn built_in_file() -> Text { file_of(Order.initial()) }

pub fn open_built_in_file() -> HostProcess {
  write_file("lanes.json", built_in_file())
  start()
}

pub fn title(program: HostProcess) -> Text { screen(program).lines()[0] }
