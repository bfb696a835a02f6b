// The words in which f answers.
import ./clearing { Slowdown }
import ./improve { Finding }

pub fn describe(finding: Finding) -> Text {
  match finding {
    :moved(moves) =>
      "Moved {moves.map(move => move.routine.title).join(" and ")}. Press u to take that back."
    :cleared(pair_count, slowdown) => describe_clearing(pair_count, slowdown)
    :overloaded => "Nothing moved: a lane is overloaded."
    :nothing_qualifies =>
      "Nothing moved: no order within two moves qualifies. One further away might."
    :nothing_to_do => "Nothing moved: no budget is missed, and there's no backward pair."
    :breaks_budget(index) =>
      "Nothing moved: clearing the backward pairs would break route {index + 1}'s budget."
  }
}

// This is terse so that it fits in 80 columns, even with ten pairs and times of six digits.
fn describe_clearing(pair_count: Size, slowdown: Slowdown?) -> Text {
  cleared = "Cleared {pair_count.with_noun("backward pair", "backward pairs")}."
  slowed = slowdown else return "{cleared} Press u to take that back."
  times = "{slowed.before.with_commas()}→{slowed.after.with_commas()} µs"
  "{cleared} Route {slowed.route_index + 1} slowed {times}. u takes it back."
}
