import extra/tui { Color }
import ./file_state { FileState }
import ./order { Move }
import ./plan { Plan }
import ./processor
import ./samples { Aims, budgets_aimed_at, budgets_of, orders_after }
import ./sitting { Sitting, down, left, listed_figures, panel, single_spaced }

fn text_in(edit sitting: Sitting, color: Color) -> List<Text> {
  runs = sitting.frame().runs().flat_map(row => row.filter(run => run.style.color == color))
  runs.map(run => single_spaced(run.text))
}

test "v shows the response times in place of the delays, each with its change" {
  var sitting = Sitting(size: (80, each(20, 24, 36)))
  screen = sitting.press("v")
  expect listed_figures(screen, "Response time")
    == ["1,410", "13,495", "1,295", "20,445", "12,635", "110,760", "117,825", "110,025"]
  expect not screen.contains("Longest delay") and screen.contains("Backward pair 1 of 1")

  expect listed_figures(sitting.press(" " + down), "Response time")[3] == "11,365 -9,080"
  expect text_in(edit sitting, :green).has("-9,080")
  expect listed_figures(sitting.press("su"), "Response time")[3] == "20,445 +9,080"
  expect text_in(edit sitting, :red).has("+9,080")

  hidden = sitting.press("v")
  expect hidden.contains("Longest delay") and not hidden.contains("Response time")
}

fn budget_rows(screen: Str) -> List<Text> {
  panel(screen, "Budget in µs").map(row => single_spaced(row))
}

test "a budget is met at its response time, and missed just below it or by an overload" {
  var sitting = Sitting(size: (80, 20))
  sitting.state.budgets = budgets_of([(1, 1_410), (4, 20_444), (8, 1_000_000)])
  rows = budget_rows(sitting.press("v"))
  expect rows[..4] == ["1,410 met", "none", "none", "20,444 missed by 1"]
  expect rows[7] == "1,000,000 met"
  expect text_in(edit sitting, :green).has("met") and text_in(edit sitting, :red).has("missed by 1")

  screen = sitting.press(down + down + " " + left)
  expect budget_rows(screen)[7] == "1,000,000 missed: overloaded"
  expect screen.contains("3 budgets missed")
}

test "every view says how many budgets are missed, once there is one" {
  var sitting = Sitting(size: (80, each(20, 36)))
  expect not sitting.press(each("", "t", "v")).lines()[0].contains("budget")

  sitting.state.budgets = budgets_of([(4, 20_445)])
  expect sitting.press("").contains("all budgets met")
  sitting.state.budgets = budgets_of([(4, 20_444)])
  expect sitting.press("").contains("1 budget missed")
}

test "the title has room for both the missed budgets and the longest news of the file" {
  var sitting = Sitting(size: (80, 20))
  sitting.state.budgets = [1; 8]
  sitting.state.file = FileState(Plan.initial(), has_stale_figures: true)
  expect sitting.press(" " + down).contains("missed lanes.json · changed · figures out of date")

  sitting.state.file.note_difference(:changed(copy "hello".bytes))
  screen = sitting.press("")
  expect screen.contains("8 budgets missed")
  expect screen.contains("R replaces what something else wrote")
}

test "any budgets are called met just when they are on the processor" (
  moves: List<Move>,
  aims: Aims,
) {
  set_time_limit(120s)
  for order in orders_after(moves) {
    recording = processor.record(order, 600_000)
    var sitting = Sitting(order, (80, 20))
    sitting.state.budgets = budgets_aimed_at(order, aims)
    expected = List.filled_by(routes.size, index => {
      budget = sitting.state.budgets[index] else return "none"
      budget.with_commas() + match recording.response_time(order, routes[index].routines) {
        none => " missed: overloaded"
        some(time) if time > budget => " missed by {(time - budget).with_commas()}"
        some(_) => " met"
      }
    })

    screen = sitting.press("v")
    expect budget_rows(screen) == expected

    summary = match expected.count(row => row.contains("missed")) {
      0 if expected.all(row => row == "none") => ""
      0 => " all budgets met"
      1 => " 1 budget missed"
      missed => " {missed} budgets missed"
    }

    expect single_spaced(screen.lines()[0]).starts_with("Control Loop Lanes{summary} lanes.json")
  }
}
