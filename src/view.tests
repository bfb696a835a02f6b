// Which route and which panels are in view, and screens of every size. What's inside a panel is
// tested beside that panel's own file.
import ./order { Order }
import ./samples { order_with }
import ./sitting { Sitting, down, left }

test "Tab, Shift-Tab and the digits choose a route" {
  var sitting = Sitting()
  expect sitting.press("\t").contains("Airflow → Injector at its slowest")
  expect sitting.press("8\t").contains("Crank → Spark at its slowest")
  expect sitting.press("\x1b[Z").contains("Coolant → Fan at its slowest")
}

test "a tall screen shows the delays and the timeline together" {
  var sitting = Sitting(size: (80, 36))
  screen = sitting.press("")
  expect screen.contains("Longest delay") and screen.contains("on the timeline")
  expect screen.contains("Fuel dose") and screen.contains("q quit")
}

test "v works from the timeline, and t goes back to what the timeline covered" {
  var sitting = Sitting()
  expect sitting.press("tv").contains("Response time")
  expect sitting.press("t").contains("t responses")
  expect sitting.press("t").contains("Response time")
  expect sitting.press("pv").contains("Response time")
  expect sitting.press("v").contains("Longest delay")
}

test "on a tall screen, v leaves the timeline where it is" {
  var sitting = Sitting(size: (80, 36))
  for title in ["Response time", "Longest delay"] {
    screen = sitting.press("pv")
    expect screen.contains(title) and screen.contains("on the timeline")
  }
}

test "every view has the hints on its border, once" {
  order = each(Order.initial(), order_with([:heat_model], []))
  var sitting = Sitting(order, each((80, 20), (80, 35), (80, 36), (200, 60)))
  screen = sitting.press(each("", "t", "v", "vt"))
  hint = if screen.contains("Response time") { "╰ v delays " } else { "╰ v responses " }
  expect screen.count("{hint} b budget  f find order ") == 1 and screen.contains("q quit")
}

test "a screen that's too small says so, and only quits" {
  var sitting = Sitting(size: each((79, 24), (80, 19)))
  expect sitting.press(" " + down).contains("This needs a terminal of 80 by 20.")
  expect sitting.state.order == Order.initial()
  _ = sitting.press("q")
  expect sitting.session.has_quit()
}

test "the smallest screen shows the selection, the overloads and the keys" {
  var sitting = Sitting(size: (80, 20))
  screen = sitting.press(down + down + " " + left)
  expect screen.count("OVERLOADED") == 3 and screen.contains("» Air model")
  expect screen.contains("q quit")
}

test "any keys work on a screen of any size" (choices: List<u8>, columns: u8, rows: u8) {
  set_time_limit(120s)
  var sitting = Sitting(size: (Int(columns), Int(rows)))
  _ = sitting.frame()
  for choice in choices {
    events = sitting.session.active_events()
    sitting.session.send_event(events[choice % events.size])
    sitting.session.advance(playback.tick)
    _ = sitting.frame()
  }
}
