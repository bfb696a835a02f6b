import ./file_state { FileState }
import ./sitting { Sitting, budget_keys, down }

test "q asks first only if the order has changed, and Esc goes back" {
  var sitting = Sitting()
  expect sitting.press(" " + down + "q").contains("Save the new order before quitting?")
  expect not sitting.press("\x1b").contains("before quitting?") and not sitting.session.has_quit()
  _ = sitting.press("uq")
  expect sitting.session.has_quit()
}

test "a long file name is cut short, and the rest of the title isn't" {
  var sitting = Sitting(size: (80, 20))
  sitting.state = App("x".repeat(100) + ".json", FileState(none))
  title = sitting.press(budget_keys(8, 30_000)).lines()[0]
  for text in ["Control Loop Lanes", "1 budget missed", "x…", "changed"] {
    expect title.contains(text)
  }
}
