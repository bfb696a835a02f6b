import ./sitting { Sitting }

// Returns whether R worked, which it may only if the screen said so.
fn try_to_replace(size: (Int, Int), is_asked: Bool) -> Bool {
  var sitting = Sitting(size: size)
  sitting.state.file.note_difference(:changed(copy "hello".bytes))
  screen = sitting.press(if is_asked { "q" } else { "" })
  _ = sitting.wait(1s)
  _ = sitting.press("R")
  is_replaced = not sitting.state.needs_saving()
  expect is_replaced == screen.contains("R replaces")
  expect sitting.session.has_quit() == (is_replaced and is_asked)
  is_replaced
}

test "on a screen of any size, R works just when it's offered" (
  columns: u8,
  rows: u8,
  is_asked: Bool,
) {
  _ = try_to_replace((Int(columns), Int(rows)), is_asked)
}

test "the question offers R on a screen that's too small for the title" {
  expect try_to_replace((80, 20), is_asked: false) and not try_to_replace((79, 20), is_asked: false)
  expect try_to_replace(each((79, 20), (36, 8)), is_asked: true)
  expect not try_to_replace(each((35, 8), (36, 7), (10, 3)), is_asked: true)
}

test "an offer that has left the screen has to be drawn again before R works" {
  var sitting = Sitting()
  sitting.state.file.note_difference(:changed(copy "hello".bytes))
  expect sitting.wait(1s).contains("R replaces")
  sitting.session.resize((60, 15))
  expect not sitting.press("").contains("R replaces")
  expect sitting.press("qR").contains("R replaces") and sitting.state.needs_saving()

  _ = sitting.wait(1s)
  _ = sitting.press("R")
  expect sitting.session.has_quit() and not sitting.state.needs_saving()
}
