// How the whole program refuses a file that has a misspelled field.
import json
import server/scenarios { read_file, run_command, write_file }
import ./main
import ./order { Order }
import ./samples { budgets_of, file_of }

// Starts the program on that file, which has to be refused for an unknown field and left alone.
fn expect_unknown_field(file: Str, name_and_place: Str) {
  write_file("lanes.json", file)
  result = run_command("")
  expect result.stderr
    == "lanes: lanes.json doesn't hold a saved order: the field {name_and_place} is unknown. "
      + "It may be misspelled, or from a newer version.\n"
  expect result.exit_code == 1 and read_file("lanes.json") == file
}

// Renames the first field of that name. The new name is given as it's written in JSON.
fn renamed(file: Str, name: Str, written: Str) -> Text {
  (before, some(after)) = file.cut_text(json.quote(name)) else panic("there's no such field")
  before + written + after
}

fn file_with_a_budget() -> Text { file_of(Order.initial(), budgets_of([(8, 30_000)])) }

test "a misspelled field is named, with where it is" with scenarios {
  scenarios.run(main.main, autostart: false, () => {
    for (name, typo, place) in [
      ("budgets", `"budget"`, "at the top level"),
      ("budget_us", `"budget_ms"`, "in budgets[0]"),
      ("response_us", `"response"`, "in lanes[0].delays[0]"),
    ] {
      expect_unknown_field(renamed(file_with_a_budget(), name, typo), "{typo} {place}")
    }
  })
}

// Each field's name and the path of the object that it's in, in the order of the file.
fn fields_in(node: json.Node, path: Str) -> List<(Text, Text)> {
  var fields = List<(Text, Text)>()
  match node.value() {
    :object(members) => for member in members {
      fields.push((member.name, path))
      fields.append(fields_in(member.value, "{path}.{member.name}".trim_prefix(".")))
    }
    :list(items) => for at, item in items.list() { fields.append(fields_in(item, "{path}[{at}]")) }
    else => {}
  }

  fields
}

test "whichever field is misspelled, at any depth, it's named with where it is" with scenarios {
  scenarios.run(main.main, autostart: false, () => {
    saved = file_with_a_budget()
    var fields = fields_in(json.parse(saved).root(), "")
    lines = saved.lines()
    for at, line in lines {
      if not line.contains(`": `) { continue }
      (name, path) = fields.remove(0)
      var edited = lines.map(each => copy each)
      edited[at] = renamed(line, name, json.quote("{name}x"))
      place = if path.is_empty() { "at the top level" } else { "in {path}" }
      expect_unknown_field(edited.join("\n"), "\"{name}x\" {place}")
    }

    expect fields.is_empty()
  })
}

test "an odd name is shown safely, and isn't taken for part of the place" with scenarios {
  scenarios.run(main.main, autostart: false, () => {
    for (written, shown) in [
      ("", ""),
      ("*", "*"),
      ("lanes[0].x", "lanes[0].x"),
      ("budget_µs", "budget_µs"),
      (`budget_\u00b5s`, "budget_µs"),
      (`\u001b[2J\n`, `\x1b[2J\x0a`),
      (`a\tb`, `a\x09b`),
      ("a\u{9b}b", `a\xc2\x9bb`),
      ("x".repeat(100_000), "x".repeat(100) + "..."),
    ] {
      for (name, place) in [("budgets", "at the top level"), ("is_met", "in budgets[0]")] {
        file = renamed(file_with_a_budget(), name, "\"{written}\"")
        expect_unknown_field(file, "\"{shown}\" {place}")
      }
    }
  })
}

test "any unknown name is refused in one line, with no control characters" (
  name: Text,
  is_escaped: Bool,
) with scenarios {
  scenarios.run(main.main, autostart: false, () => {
    written = if is_escaped { json.quote("?{name}") } else { "\"?{name}\"" }
    write_file("lanes.json", renamed(file_with_a_budget(), "budget_us", written))
    result = run_command("")
    expect result.exit_code == 1
    expect not result.stderr.trim_suffix("\n").chars.any(char => char.is_unsafe_to_print())
    if is_escaped { expect result.stderr.contains(" in budgets[0] is unknown.") }
  })
}
