import ./controller { Routine, routes }
import ./order { Move, Place }
import ./sitting { Sitting, last_line }

test "the longest thing that f could say fits on one line" {
  var sitting = Sitting(size: (80, 20))
  longest = Finding.cleared(10, Slowdown { route_index: 7, before: 999_998, after: 999_999 })
  sitting.state.finding = longest
  expect last_line(sitting.press("")) == describe(longest)
}

test "of all that f can find, only clearing is worded as clearing" {
  var others: List<Finding> = [:overloaded, :nothing_qualifies, :nothing_to_do]
  for index in 0..routes.size { others.push(:breaks_budget(index)) }

  // The words don't give the place that a routine went to.
  moves = Routine.all.map(routine => Move { routine, to: Place { lane: :fast, position: 0 } })
  for first in moves {
    others.push(:moved([first]))
    for second in moves { others.push(:moved([first, second])) }
  }

  for finding in others { expect not describe(finding).contains("Cleared") }
  expect describe(:cleared(2, none)).starts_with("Cleared")
}
