// Types into the built program, PROGRAM, on a terminal of its own, and checks what it draws.
// Each panel is tested in full beside its own file, as in src/lanes_view.tests.
import exec
import io
import net
import settings
import tasks
import extra/tui

// Plays the program's output on `screen`, which is a terminal emulator, until that shows `text`.
fn wait_for(terminal: net.Conn, edit screen: tui.Pane, text: Str) {
  while not screen.frame(0).text().contains(text) {
    output = tasks.limit_waits(10s, () => terminal.next()) catch _ { none }
    _ = screen.push(output else panic("it didn't show {text}, but {screen.frame(0).text()}"))
  }
}

// Waits for each text in turn and types its keys, the last of which have to end the program.
// Any `theirs` is written to lanes.json once the program has opened it.
fn converse(command: exec.Command, steps: [(Str, Str)], theirs: Str? = none) {
  options = exec.Start {
    input: :terminal,
    output: :terminal,
    rows: 24,
    columns: 80,
    input_permit: exec.any_input(),
  }

  :started(child) = exec.start(command, options) else panic("it didn't start")
  terminal = Exec.stream(child, :input) else panic("it has no terminal")
  var screen = tui.Pane.new(80, 24, 0)
  for at, (text, keys) in steps {
    wait_for(terminal, edit screen, text)
    if at == 0 and theirs is some(contents) { io.save("lanes.json", contents) }
    terminal.add(keys.bytes)
  }

  // Read to the end, since it can't end while the terminal's buffer is full.
  while tasks.limit_waits(10s, () => terminal.next()) is not none {}
  if not exec.wait_for_end(child) is :exited(0) { panic("it didn't end cleanly") }
}

fn expect_saved(path: Path, text: Str) {
  if not io.read_text(path).contains(text) { panic("the file doesn't have {text}") }
}

fn main() {
  program = settings.program("PROGRAM") else panic("PROGRAM isn't set")

  // Mend the backward pair, save, and find it mended at the next start.
  converse(program, [("Backward pair 1 of 1", " \x1b[B"), ("-9,080", "s"), ("· saved", "q")])
  expect_saved("lanes.json", `"longest_us": 1365`)
  converse(program, [("No backward pairs.", "pp"), ("Pedal filter is working out", "q")])

  // Overload the fastest lane, and save to a file that's named on the command line.
  io.make_folders("orders")
  converse("{program} orders/hot.json", [
    ("load 17.55%", " \x1b[D"),
    ("load 76%", " \x1b[C \x1b[D"),
    ("OVERLOADED", "qs"),
  ])
  expect_saved("orders/hot.json", `"is_overloaded": true`)

  // Mend a wrong figure, in the largest file that can be opened.
  io.save("lanes.json", io.read_text("lanes.json").replace("1365", "1364").pad_end(1 << 20))
  converse(program, [("· figures out of date", "q"), ("The file has figures out of date.", "s")])
  expect_saved("lanes.json", `"longest_us": 1365`)

  // On a real terminal too, R counts only once its offer has been drawn.
  theirs = io.read_text("orders/hot.json").pad_end(1 << 20)
  converse(program, [("· saved", "sssRqR"), ("R replaces the file.", "d")], theirs)
  expect_saved("lanes.json", theirs)
  converse(program, [("· saved", "q"), ("R replaces the file.", "R")], "hello")
  expect_saved("lanes.json", `"is_overloaded": true`)

  // Meet a budget with f. Then search with every budget as tight as it can be.
  tightest = ["1", "2", "3", "4", "5", "6", "7", "8"].map(route => "{route}b1\r").join("")
  converse("{program} orders/budgets.json", [
    ("b budget", "8b30000\r"),
    ("1 budget missed", "ff"),
    ("all budgets met", tightest + "f".repeat(20) + "qs"),
  ])
  converse("{program} orders/budgets.json", [
    ("8 budgets missed", "f"),
    ("no order within two moves qualifies", "q"),
  ])

  // Paste a budget over another, behind a megabyte of spaces, on a real terminal.
  paste = "\x1b[200~{" ".repeat(1 << 20)}25,000\r\x1b[201~"
  converse("{program} orders/pasted.json", [
    ("b budget", "8b30000\rvb" + paste),
    ("25,000   µs", "\r"),
    ("missed by 85,025", "qs"),
  ])
  expect_saved("orders/pasted.json", `"budget_us": 25000`)

  // Clear the backward pairs with f, once it has met a budget.
  converse("{program} orders/cleared.json", [
    ("b budget", "8b30000\rfff"),
    ("Cleared 2 backward pairs.", "qs"),
  ])
  converse("{program} orders/cleared.json", [
    ("No backward pairs.", "f"),
    ("there's no backward pair", "q"),
  ])
}
