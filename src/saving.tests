// These tests run the real main on a simulated machine, with its own disk and terminals.
import json
import tasks
import extra/tui
import server/scenarios {
  HostProcess, becomes_true, main_host, read_file, remove_file, run_command, start_command,
  write_file,
}
import ./main
import ./controller { Lane, routes }
import ./order { Order }
import ./response
import ./samples { budgets_of, file_of, mended_order }
import ./sitting

const down = "\x1b[B"
const mend_the_pair = " " + down + " "

fn screen(program: HostProcess) -> Text {
  var pane = tui.Pane.new(80, 24, 0)
  _ = pane.push(program.terminal_output().bytes)
  pane.frame(0).text()
}

// Types the keys, and waits for the screen to show the text.
fn press(program: HostProcess, keys: Str, expected: Str) {
  program.type_text(keys)
  expect becomes_true(5s, () => screen(program).contains(expected))
}

// For keys that may leave the screen as it is. Returns the screen once they've had time to act.
fn press_and_wait(program: HostProcess, keys: Str) -> Text {
  program.type_text(keys)
  _ = tasks.sleep(1s)
  screen(program)
}

fn start(arguments: Str = "") -> HostProcess {
  program = start_command(arguments, has_terminal: true)
  press(program, "", "Control Loop Lanes")
  program
}

fn quit(program: HostProcess, keys: Str = "q") {
  program.type_text(keys)
  expect program.wait_for_exit(5s) == 0
}

fn built_in_file() -> Text { file_of(Order.initial()) }

// What another copy saves after it has mended the pair.
fn their_file() -> Text { file_of(mended_order()) }

fn open_built_in_file() -> HostProcess {
  write_file("lanes.json", built_in_file())
  start()
}

fn title(program: HostProcess) -> Text { screen(program).lines()[0] }

test "an order that's saved is there at the next start" with scenarios {
  scenarios.run(main.main, autostart: false, () => {
    first = start()
    press(first, "", "lanes.json · not saved yet")
    press(first, mend_the_pair, "lanes.json · changed")
    press(first, "s", "lanes.json · saved")
    quit(first)
    expect read_file("lanes.json") == file_of(mended_order())

    second = start()
    press(second, "", "No backward pairs.")
    quit(second)
  })
}

test "quitting saves to the file that was named, but only if asked to" with scenarios {
  scenarios.run(main.main, autostart: false, () => {
    quit(start("mine.json"))
    quit(start("mine.json"), mend_the_pair + "qd")
    expect read_file("mine.json") is none

    quit(start("mine.json"), mend_the_pair + "qs")
    expect read_file("mine.json") == file_of(mended_order())
    expect read_file("lanes.json") is none
  })
}

test "one copy doesn't replace what another has saved without a warning" with scenarios {
  scenarios.run(main.main, autostart: false, () => {
    first = start()
    second = start()
    press(first, mend_the_pair + "s", "· saved")
    press(second, "s", "something else changed the file")
    expect read_file("lanes.json") == file_of(mended_order())

    press(second, "R", "· saved")
    expect read_file("lanes.json") == file_of(Order.initial())
    press(first, "q", "Something else changed the file.")
    quit(first, "d")
    quit(second)
  })
}

test "once a save is refused, the order isn't called saved, and q asks" with scenarios {
  scenarios.run(main.main, autostart: false, () => {
    program = start()
    press(program, mend_the_pair + "s", "· saved")
    write_file("lanes.json", file_of(Order.initial()))
    press(program, "s", "something else changed the file")
    expect not screen(program).contains("· saved")

    press(program, "q", "before quitting?")
    quit(program, "R")
    expect read_file("lanes.json") == file_of(mended_order())
  })
}

test "the question at q warns that R would replace someone else's file" with scenarios {
  scenarios.run(main.main, autostart: false, () => {
    program = start()
    write_file("lanes.json", "shopping list")

    // These are typed together, so no screen shows the refusal before the question.
    press(program, mend_the_pair + "sq", "before quitting?")
    expect screen(program).contains("R replaces the file.")
    quit(program, "d")
    expect read_file("lanes.json") == "shopping list"
  })
}

test "s never replaces someone else's file, however often it's pressed, and R does" with scenarios {
  scenarios.run(main.main, autostart: false, () => {
    program = open_built_in_file()
    write_file("lanes.json", their_file())
    _ = press_and_wait(program, "sss")
    expect read_file("lanes.json") == their_file()
    expect title(program).contains("R replaces")

    press(program, "q", "R replaces the file.")
    press(program, "s", "Not saved")
    expect read_file("lanes.json") == their_file()

    press(program, "R", "· saved")
    expect read_file("lanes.json") == built_in_file()
    quit(program)
  })
}

test "R does nothing until the screen has offered it" with scenarios {
  scenarios.run(main.main, autostart: false, () => {
    program = open_built_in_file()
    held = each(built_in_file(), their_file())
    write_file("lanes.json", held)
    expect press_and_wait(program, mend_the_pair + "R").contains("· changed")
    expect read_file("lanes.json") == held
  })
}

test "R does nothing if it's typed before the warning is drawn" with scenarios {
  scenarios.run(main.main, autostart: false, () => {
    program = open_built_in_file()
    write_file("lanes.json", their_file())
    expect press_and_wait(program, each("sR", "sqR")).contains("R replaces")
    expect read_file("lanes.json") == their_file()
  })
}

test "R is refused, and warns afresh, if the file has changed since the warning" with scenarios {
  scenarios.run(main.main, autostart: false, () => {
    program = open_built_in_file()
    write_file("lanes.json", their_file())
    press(program, "s", "something else changed the file")
    if each(false, true) { press(program, "q", "before quitting?") }
    write_file("lanes.json", "hello")
    expect press_and_wait(program, each("R", "RR")).contains("changed the file again")
    expect read_file("lanes.json") == "hello"

    press(program, "R", "· saved")
    expect read_file("lanes.json") == built_in_file()
  })
}

test "after a refusal, s and R save once the file is put back, and R if it's removed"
    with scenarios {
  scenarios.run(main.main, autostart: false, () => {
    program = open_built_in_file()
    write_file("lanes.json", "hello")
    _ = press_and_wait(program, "fs")
    expect title(program).contains("R replaces") and read_file("lanes.json") == "hello"

    (key, is_put_back) = each(("s", true), ("R", true), ("R", false))
    if is_put_back { write_file("lanes.json", built_in_file()) } else { remove_file("lanes.json") }
    press(program, key, "· saved")
    expect read_file("lanes.json") == file_of(mended_order())
    quit(program)
  })
}

test "an R that's typed with q doesn't replace what q has only just found" with scenarios {
  scenarios.run(main.main, autostart: false, () => {
    program = open_built_in_file()
    write_file("lanes.json", their_file())
    press(program, "s", "R replaces")
    write_file("lanes.json", "hello")
    expect press_and_wait(program, "qR").contains("Something else changed the file.")
    expect read_file("lanes.json") == "hello"

    quit(program, "R")
    expect read_file("lanes.json") == built_in_file()
  })
}

test "a failed save doesn't let s replace the same order from someone else" with scenarios {
  scenarios.run(main.main, autostart: false, () => {
    program = open_built_in_file()
    main_host().edit_disk(disk => disk.syncs_before_failure = 0)
    press(program, mend_the_pair + "s", "Not saved")
    main_host().edit_disk(disk => disk.syncs_before_failure = none)
    expect read_file("lanes.json") == built_in_file()

    write_file("lanes.json", their_file())
    _ = press_and_wait(program, "us")
    expect read_file("lanes.json") == their_file()
  })
}

test "q asks if the file was changed, and then d leaves it and R replaces it" with scenarios {
  scenarios.run(main.main, autostart: false, () => {
    program = open_built_in_file()
    write_file("lanes.json", their_file())
    press(program, "q", "Something else changed the file.")
    expect screen(program).contains("R replaces the file.")

    (key, left_behind) = each(("d", their_file()), ("R", built_in_file()))
    quit(program, key)
    expect read_file("lanes.json") == left_behind
  })
}

test "q asks if the file was removed, and s writes it again" with scenarios {
  scenarios.run(main.main, autostart: false, () => {
    program = start()
    press(program, mend_the_pair + "s", "· saved")
    remove_file("lanes.json")
    press(program, "q", "The file was removed.")
    expect not press_and_wait(program, "\x1b").contains("before quitting?")
    expect title(program).contains("· file removed")

    press(program, "q", "The file was removed.")
    expect press_and_wait(program, "R").contains("before quitting?")
    expect read_file("lanes.json") is none
    quit(program, "s")
    expect (read_file("lanes.json") else "").contains(`"longest_us": 1365`)
  })
}

test "q asks if the file can't be read, and says why" with scenarios {
  scenarios.run(main.main, autostart: false, () => {
    program = open_built_in_file()
    remove_file("lanes.json")
    (path, contents, reason) = each(
      ("lanes.json/inside", built_in_file(), "folder"),
      ("lanes.json", built_in_file().pad_end((1 << 20) + 1), "too large"),
    )
    write_file(path, contents)
    press(program, "q", "The file can't be read:")
    expect screen(program).contains(reason) and not screen(program).contains("R replaces")
    press(program, "s", "Not saved")
    expect title(program).contains("· file can't be read") and read_file(path) == contents
  })
}

test "a file that appears counts as changed, even if R is typed with the q" with scenarios {
  scenarios.run(main.main, autostart: false, () => {
    program = start()
    write_file("lanes.json", their_file())
    expect press_and_wait(program, "qR").contains("Something else changed the file.")
    expect not press_and_wait(program, "\x1b").contains("before quitting?")
    expect title(program).contains("R replaces") and read_file("lanes.json") == their_file()

    // Once it's gone again, there's nothing to ask about.
    remove_file("lanes.json")
    quit(program)
    expect read_file("lanes.json") is none
  })
}

test "a file whose order was edited has its figures mended by one s" with scenarios {
  scenarios.run(main.main, autostart: false, () => {
    edited = built_in_file()
      .replace(`"air_model",`, "")
      .replace(`"injector_drive"`, `"injector_drive", "air_model"`)
    write_file("lanes.json", edited)
    program = start()
    expect title(program).contains("· figures out of date")
    press(program, "q", "The file has figures out of date.")
    expect read_file("lanes.json") == edited

    quit(program, "s")
    mended = read_file("lanes.json") else panic("it was saved")
    for load in ["100.000", "12.500", "4.770"] { expect mended.contains(`"load_percent": ` + load) }
    expect mended.count(`"is_overloaded": true`) == 3 and mended.count(`"longest_us": null`) == 8
    expect title(start()).contains("· saved")
  })
}

// The mended order, as it was saved before there were response times and budgets, but for spacing.
const older_file = `{"lanes": [{"period_us": 1000,`
  + `"routines": ["crank_decode", "knock_detect", "spark_timing", "injector_drive"],`
  + `"load_percent": 49.500, "is_overloaded": false, "ends_us": 495, "backward_pairs": [],`
  + `"delays": [{"sensor": "crank", "output": "spark", "longest_us": 410},`
  + `{"sensor": "crank", "output": "injector", "longest_us": 12495},`
  + `{"sensor": "knock", "output": "spark", "longest_us": 295},`
  + `{"sensor": "airflow", "output": "injector", "longest_us": 11635},`
  + `{"sensor": "oxygen", "output": "injector", "longest_us": 109760},`
  + `{"sensor": "coolant", "output": "injector", "longest_us": 116825}]},`
  + `{"period_us": 10000,`
  + `"routines": ["pedal_filter", "torque_demand", "throttle_drive", "air_model", "fuel_dose"],`
  + `"load_percent": 17.550, "is_overloaded": false, "ends_us": 3735, "backward_pairs": [],`
  + `"delays": [{"sensor": "pedal", "output": "throttle", "longest_us": 1365}]},`
  + `{"period_us": 100000, "routines": ["lambda_control", "heat_model", "fan_control"],`
  + `"load_percent": 4.770, "is_overloaded": false, "ends_us": 16695, "backward_pairs": [],`
  + `"delays": [{"sensor": "coolant", "output": "fan", "longest_us": 10025}]}]}`

test "an older file opens to its order, and is out of date until it's saved" with scenarios {
  scenarios.run(main.main, autostart: false, () => {
    write_file("lanes.json", older_file)
    program = start()
    press(program, "", "No backward pairs.")
    expect title(program).contains("lanes.json · figures out of date")

    press(program, "s", "· saved")
    saved = read_file("lanes.json") else panic("it was saved")
    expect saved.count(`"response_us": `) == 8 and saved.contains(`"response_us": 11365`)
    expect saved.contains(`"budgets": []`) and not title(program).contains("budget")
    quit(program)
  })
}

test "one wrong figure is out of date until a save succeeds" with scenarios {
  scenarios.run(main.main, autostart: false, () => {
    write_file("lanes.json", built_in_file().replace("10445", "10444"))
    program = start()
    expect title(program).contains("· figures out of date")
    press(program, mend_the_pair, "· changed · figures out of date")
    press(program, "u", "lanes.json · figures out of date")
    press(program, "s", "· saved")
    expect read_file("lanes.json") == built_in_file()
    quit(program)
  })
}

test "spacing, the order of fields and trailing zeros don't put a file out of date" with scenarios {
  scenarios.run(main.main, autostart: false, () => {
    one_line = built_in_file().words().list().join("").replace("49.500", "49.5")
    reordered = one_line.replace(
      `"load_percent":49.5,"is_overloaded":false`,
      `"is_overloaded":false,"load_percent":49.5`,
    )
    expect reordered != one_line

    text = each(one_line, reordered)
    write_file("lanes.json", text)
    program = start()
    expect title(program).contains("· saved")
    quit(program)
    expect read_file("lanes.json") == text
  })
}

test "delays that are listed in another order are out of date, until s puts them back"
    with scenarios {
  scenarios.run(main.main, autostart: false, () => {
    // The first two entries of the 1 ms lane's delays.
    entries = built_in_file().cut_text(`"delays": [`).1 else panic("it has delays")
    [first, second, ..] = entries.split_text("},").list() else panic("the lane has six")
    swap = "{second}\},{first}"
    write_file("lanes.json", built_in_file().replace("{first}\},{second}", swap))
    program = start()
    expect title(program).contains("· figures out of date")

    press(program, "s", "· saved")
    expect read_file("lanes.json") == built_in_file()
  })
}

test "a file may leave out its null ends and delays, and its budgets, but not a load"
    with scenarios {
  scenarios.run(main.main, autostart: false, () => {
    quit(start(), down + down + " " + sitting.left + "sq")
    saved = read_file("lanes.json") else panic("it was saved")
    expect saved.count(`"is_overloaded": true`) == 3

    shortened = saved
      .replace(`"ends_us": null,`, "")
      .replace(`"longest_us": null,`, "")
      .replace(",\n  \"budgets\": []", "")
    for field in ["ends_us", "longest_us", "budgets"] { expect not shortened.contains(field) }
    write_file("lanes.json", shortened)
    program = start()
    expect title(program).contains("· saved")
    quit(program)

    write_file("lanes.json", shortened.replace(`"load_percent": 100.000,`, ""))
    result = run_command("")
    expect result.exit_code == 1 and result.stderr.contains("lanes[0].load_percent")
  })
}

test "of two copies that save at the same time, just one succeeds" with scenarios {
  scenarios.run(main.main, autostart: false, () => {
    copies = [start(), start()]
    copies[0].type_text(mend_the_pair + "s")
    copies[1].type_text("s")
    expect becomes_true(5s, () => copies.any(program => screen(program).contains("Not saved")))
    expect becomes_true(5s, () => copies.count(program => screen(program).contains("· saved")) == 1)

    winner = if screen(copies[0]).contains("· saved") { mended_order() } else { Order.initial() }
    expect read_file("lanes.json") == file_of(winner)
  })
}

test "a save that fails says why, and doesn't quit" with scenarios {
  scenarios.run(main.main, autostart: false, () => {
    program = start("nowhere/lanes.json")
    press(program, mend_the_pair + "qs", "Not saved")
    press(program, "u", "Backward pair 1 of 1")
    expect not screen(program).contains("Not saved")
    press(program, "q", "before quitting?")
    quit(program, "d")
  })
}

test "a save that fails says why, however long the file's path is" with scenarios {
  scenarios.run(main.main, autostart: false, () => {
    program = start("folder/".repeat(100) + "lanes.json")
    press(program, "s", "no such file or folder")
    expect screen(program).contains("Fuel dose")
  })
}

// The new file takes the old one's place, and then the disk can't sync its folder.
fn fail_to_save_at_the_last_step(program: HostProcess) {
  main_host().edit_disk(disk => disk.syncs_before_failure = 1)
  press(program, "s", "Not saved")
  main_host().edit_disk(disk => disk.syncs_before_failure = none)
}

test "once a save has failed, the earlier order isn't called saved, and q asks" with scenarios {
  scenarios.run(main.main, autostart: false, () => {
    program = start()
    press(program, "s", "· saved")
    press(program, mend_the_pair, "· changed")
    fail_to_save_at_the_last_step(program)
    expect read_file("lanes.json") == file_of(mended_order())

    press(program, "u", "Backward pair 1 of 1")
    expect not screen(program).contains("· saved")
    press(program, "q", "before quitting?")
  })
}

test "what a failed save left in the file isn't blamed on something else" with scenarios {
  scenarios.run(main.main, autostart: false, () => {
    program = start()
    press(program, mend_the_pair, "· changed")
    fail_to_save_at_the_last_step(program)
    press(program, "s", "· saved")
    quit(program)
  })
}

test "a file that isn't a saved order is refused, and left alone" with scenarios {
  scenarios.run(main.main, autostart: false, () => {
    write_file("lanes.json", "shopping list")
    result = run_command("")
    expect result.exit_code == 1 and result.stderr.contains("doesn't hold a saved order")
    expect read_file("lanes.json") == "shopping list"
  })
}

test "a budget is saved and reopened, and one that's edited by hand is honored" with scenarios {
  scenarios.run(main.main, autostart: false, () => {
    first = start()
    press(first, "4b12000\r", "· changed")
    press(first, "s", "· saved")
    quit(first)
    saved = read_file("lanes.json") else panic("it was saved")
    packed = saved.words().list().join("")
    expect packed.contains(`"output":"throttle","longest_us":10445,"response_us":20445}`)
    expect packed.contains(
      `"budgets":[{"sensor":"pedal","output":"throttle","budget_us":12000,"is_met":false}]`
    )

    second = start()
    press(second, "v", "12,000  missed by 8,445")
    expect title(second).contains("· saved")
    quit(second)

    write_file("lanes.json", saved.replace("12000", "25000"))
    third = start()
    press(third, "v", "25,000  met")
    expect title(third).contains("· figures out of date")
    press(third, "s", "· saved")
    expect read_file("lanes.json")
      == saved.replace("12000", "25000").replace(`"is_met": false`, `"is_met": true`)
  })
}

test "keys in the budget's field write nothing, and q guards the new budget" with scenarios {
  scenarios.run(main.main, autostart: false, () => {
    program = start()
    press(program, "b12sq3\x7f\x7f\x7f000\r", "1 budget missed")
    expect read_file("lanes.json") is none

    press(program, "q", "The budgets have changed.")
    quit(program, "s")
    expect read_file("lanes.json") == file_of(Order.initial(), budgets_of([(4, 12_000)]))
  })
}

test "a file with a wrong budget is refused with the reason" with scenarios {
  scenarios.run(main.main, autostart: false, () => {
    saved = file_of(Order.initial(), budgets_of([(1, 1_500), (4, 12_000)]))
    (lanes, some(budgets)) = saved.cut_text(`"budgets"`) else panic("it has budgets")
    for (edited, reason) in [
      (budgets.replace("12000", "0"), "must be 1 to 1000000"),
      (budgets.replace("throttle", "fan"), "no route from pedal to fan"),
      (budgets.replace("crank", "pedal").replace("spark", "throttle"), "has two budgets"),
    ] {
      write_file("lanes.json", lanes + `"budgets"` + edited)
      result = run_command("")
      expect result.exit_code == 1 and result.stderr.contains(reason)
    }
  })
}

test "a file that was edited wrongly is refused with the reason" with scenarios {
  scenarios.run(main.main, autostart: false, () => {
    saved = file_of(Order.initial())
    for (edited, reason) in [
      (saved.replace(`"heat_model",`, ""), `"heat_model" has to be listed exactly once`),
      (saved.replace(`"period_us": 1000,`, `"period_us": 500,`), "periods have to be 1000, 10000"),
    ] {
      write_file("lanes.json", edited)
      result = run_command("")
      expect result.exit_code == 1 and result.stderr.contains(reason)
      expect read_file("lanes.json") == edited
    }
  })
}

// Starts the program on that file, which has to be refused for an unknown field and left alone.
fn expect_unknown_field(file: Str, name_and_place: Str) {
  write_file("lanes.json", file)
  result = run_command("")
  expect result.stderr
    == "lanes: lanes.json doesn't hold a saved order: the field {name_and_place} is unknown. "
      + "It may be misspelled, or from a newer version.\n"
  expect result.exit_code == 1 and read_file("lanes.json") == file
}

// Renames the first field of that name. The new name is given as it's written in JSON.
fn renamed(file: Str, name: Str, written: Str) -> Text {
  (before, some(after)) = file.cut_text(json.quote(name)) else panic("there's no such field")
  before + written + after
}

fn file_with_a_budget() -> Text { file_of(Order.initial(), budgets_of([(8, 30_000)])) }

test "a misspelled field is named, with where it is" with scenarios {
  scenarios.run(main.main, autostart: false, () => {
    for (name, typo, place) in [
      ("budgets", `"budget"`, "at the top level"),
      ("budget_us", `"budget_ms"`, "in budgets[0]"),
      ("response_us", `"response"`, "in lanes[0].delays[0]"),
    ] {
      expect_unknown_field(renamed(file_with_a_budget(), name, typo), "{typo} {place}")
    }
  })
}

// Each field's name and the path of the object that it's in, in the order of the file.
fn fields_in(node: json.Node, path: Str) -> List<(Text, Text)> {
  var fields = List<(Text, Text)>()
  match node.value() {
    :object(members) => for member in members {
      fields.push((member.name, path))
      fields.append(fields_in(member.value, "{path}.{member.name}".trim_prefix(".")))
    }
    :list(items) => for at, item in items.list() { fields.append(fields_in(item, "{path}[{at}]")) }
    else => {}
  }

  fields
}

test "whichever field is misspelled, at any depth, it's named with where it is" with scenarios {
  scenarios.run(main.main, autostart: false, () => {
    saved = file_with_a_budget()
    var fields = fields_in(json.parse(saved).root(), "")
    lines = saved.lines()
    for at, line in lines {
      if not line.contains(`": `) { continue }
      (name, path) = fields.remove(0)
      var edited = lines.map(each => copy each)
      edited[at] = renamed(line, name, json.quote("{name}x"))
      place = if path.is_empty() { "at the top level" } else { "in {path}" }
      expect_unknown_field(edited.join("\n"), "\"{name}x\" {place}")
    }

    expect fields.is_empty()
  })
}

test "an odd name is shown safely, and isn't taken for part of the place" with scenarios {
  scenarios.run(main.main, autostart: false, () => {
    for (written, shown) in [
      ("", ""),
      ("*", "*"),
      ("lanes[0].x", "lanes[0].x"),
      ("budget_µs", "budget_µs"),
      (`budget_\u00b5s`, "budget_µs"),
      (`\u001b[2J\n`, `\x1b[2J\x0a`),
      (`a\tb`, `a\x09b`),
      ("a\u{9b}b", `a\xc2\x9bb`),
      ("x".repeat(100_000), "x".repeat(100) + "..."),
    ] {
      for (name, place) in [("budgets", "at the top level"), ("is_met", "in budgets[0]")] {
        file = renamed(file_with_a_budget(), name, "\"{written}\"")
        expect_unknown_field(file, "\"{shown}\" {place}")
      }
    }
  })
}

test "any unknown name is refused in one line, with no control characters" (
  name: Text,
  is_escaped: Bool,
) with scenarios {
  scenarios.run(main.main, autostart: false, () => {
    written = if is_escaped { json.quote("?{name}") } else { "\"?{name}\"" }
    write_file("lanes.json", renamed(file_with_a_budget(), "budget_us", written))
    result = run_command("")
    expect result.exit_code == 1
    expect not result.stderr.trim_suffix("\n").chars.any(char => char.is_unsafe_to_print())
    if is_escaped { expect result.stderr.contains(" in budgets[0] is unknown.") }
  })
}

test "a file over 1 MiB isn't read, at the start or by a save" with scenarios {
  scenarios.run(main.main, autostart: false, () => {
    largest = file_of(mended_order()).pad_end(1 << 20)
    write_file("lanes.json", largest)
    program = start()
    press(program, "", "No backward pairs.")

    write_file("lanes.json", largest + " ")
    result = run_command("")
    expect result.exit_code == 1 and result.stderr.contains("too large")
    press(program, "s", "too large")
    expect read_file("lanes.json") == largest + " "
  })
}

test "a file that can't be read isn't taken for a missing one" with scenarios {
  scenarios.run(main.main, autostart: false, () => {
    write_file("orders/mine.json", file_of(Order.initial()))
    result = run_command("orders")
    expect result.exit_code == 1 and result.stderr.contains("folder")
  })
}

test "--help and a second file name are answered with no terminal, and write nothing"
    with scenarios {
  scenarios.run(main.main, autostart: false, () => {
    help = run_command("--help")
    expect help.exit_code == 0 and help.stdout.starts_with("usage: lanes [FILE]")

    refusal = run_command("one.json two.json")
    expect refusal.exit_code == 2 and refusal.stderr.contains("too many arguments")
    expect main_host().edit_disk(disk => disk.files.is_empty())
  })
}

test "Ctrl-C drops the moves since the last save" with scenarios {
  scenarios.run(main.main, autostart: false, () => {
    program = start()
    press(program, mend_the_pair + "s", "· saved")
    press(program, "u", "· changed")
    program.type_text("\x03")
    expect program.wait_for_exit(5s) == 130
    expect read_file("lanes.json") == file_of(mended_order())
  })
}

test "f clears the built-in pair without writing, and after one u there's nothing to save"
    with scenarios {
  scenarios.run(main.main, autostart: false, () => {
    program = start()
    press(program, "f", "Cleared 1 backward pair. Press u to take that back.")
    expect title(program).contains("· changed") and read_file("lanes.json") is none
    expect_lanes(program, mended_order())
    expect screen(program).contains("1,365   -9,080")
    press(program, "v", "11,365   -9,080")

    press(program, "f", "no budget is missed, and there's no backward pair.")
    expect_lanes(program, mended_order())
    press(program, "u", "Backward pair 1 of 1")
    expect_lanes(program, Order.initial())
    quit(program)
    expect read_file("lanes.json") is none
  })
}

test "f clears the pairs in all three lanes of a file, and one u brings them all back"
    with scenarios {
  scenarios.run(main.main, autostart: false, () => {
    tangled = Order.from_lanes([
      [:injector_drive, :spark_timing, :knock_detect, :crank_decode],
      [:fuel_dose, :air_model, :torque_demand, :throttle_drive, :pedal_filter],
      [:fan_control, :heat_model, :lambda_control],
    ])
    cleared = Order.from_lanes([
      [:injector_drive, :knock_detect, :crank_decode, :spark_timing],
      [:air_model, :fuel_dose, :pedal_filter, :torque_demand, :throttle_drive],
      [:heat_model, :fan_control, :lambda_control],
    ])
    expect routes.filter_map(route => response.time(cleared, route))
      == [1_250, 11_840, 1_410, 11_860, 11_590, 108_325, 108_350, 110_025]

    write_file("lanes.json", file_of(tangled))
    program = start()
    press(program, "f", "Cleared 5 backward pairs.")
    press(program, "q", "Save the new order before quitting?")
    _ = press_and_wait(program, "\x1b")
    expect read_file("lanes.json") == file_of(tangled)

    press(program, "s", "· saved")
    expect read_file("lanes.json") == file_of(cleared)
    expect file_of(cleared).count(`"backward_pairs": []`) == 3

    press(program, "u", "· changed")
    expect_lanes(program, tangled)
  })
}

fn expect_lanes(program: HostProcess, order: Order) {
  for lane in Lane.all {
    rows = sitting.panel(screen(program), "{lane.title} · load")[1..]
    for position, routine in order.routines(lane) { expect rows[position].contains(routine.title) }
  }
}
