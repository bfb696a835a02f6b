// How the whole program starts: on a file that's out of date or edited by hand, or on a file or a
// command line that it refuses.
import server/scenarios { main_host, read_file, run_command, write_file }
import ./main
import ./order { Order }
import ./running { built_in_file, mend_the_pair, press, quit, start, title }
import ./samples { budgets_of, file_of, mended_order, without_spaces }
import ./sitting { down, left }

test "a file whose order was edited has its figures mended by one s" with scenarios {
  scenarios.run(main.main, autostart: false, () => {
    edited = built_in_file()
      .replace(`"air_model",`, "")
      .replace(`"injector_drive"`, `"injector_drive", "air_model"`)
    write_file("lanes.json", edited)
    program = start()
    expect title(program).contains("· figures out of date")
    press(program, "q", "The file has figures out of date.")
    expect read_file("lanes.json") == edited

    quit(program, "s")
    mended = read_file("lanes.json") else panic("it was saved")
    for load in ["100.000", "12.500", "4.770"] { expect mended.contains(`"load_percent": ` + load) }
    expect mended.count(`"is_overloaded": true`) == 3 and mended.count(`"longest_us": null`) == 8
    expect title(start()).contains("· saved")
  })
}

// The mended order, as it was saved before there were response times and budgets, but for spacing.
const older_file = `{"lanes": [{"period_us": 1000,`
  + `"routines": ["crank_decode", "knock_detect", "spark_timing", "injector_drive"],`
  + `"load_percent": 49.500, "is_overloaded": false, "ends_us": 495, "backward_pairs": [],`
  + `"delays": [{"sensor": "crank", "output": "spark", "longest_us": 410},`
  + `{"sensor": "crank", "output": "injector", "longest_us": 12495},`
  + `{"sensor": "knock", "output": "spark", "longest_us": 295},`
  + `{"sensor": "airflow", "output": "injector", "longest_us": 11635},`
  + `{"sensor": "oxygen", "output": "injector", "longest_us": 109760},`
  + `{"sensor": "coolant", "output": "injector", "longest_us": 116825}]},`
  + `{"period_us": 10000,`
  + `"routines": ["pedal_filter", "torque_demand", "throttle_drive", "air_model", "fuel_dose"],`
  + `"load_percent": 17.550, "is_overloaded": false, "ends_us": 3735, "backward_pairs": [],`
  + `"delays": [{"sensor": "pedal", "output": "throttle", "longest_us": 1365}]},`
  + `{"period_us": 100000, "routines": ["lambda_control", "heat_model", "fan_control"],`
  + `"load_percent": 4.770, "is_overloaded": false, "ends_us": 16695, "backward_pairs": [],`
  + `"delays": [{"sensor": "coolant", "output": "fan", "longest_us": 10025}]}]}`

test "an older file opens to its order, and is out of date until it's saved" with scenarios {
  scenarios.run(main.main, autostart: false, () => {
    write_file("lanes.json", older_file)
    program = start()
    press(program, "", "No backward pairs.")
    expect title(program).contains("lanes.json · figures out of date")

    press(program, "s", "· saved")
    saved = read_file("lanes.json") else panic("it was saved")
    expect saved.count(`"response_us": `) == 8 and saved.contains(`"response_us": 11365`)
    expect saved.contains(`"budgets": []`) and not title(program).contains("budget")
    quit(program)
  })
}

test "one wrong figure is out of date until a save succeeds" with scenarios {
  scenarios.run(main.main, autostart: false, () => {
    write_file("lanes.json", built_in_file().replace("10445", "10444"))
    program = start()
    expect title(program).contains("· figures out of date")
    press(program, mend_the_pair, "· changed · figures out of date")
    press(program, "u", "lanes.json · figures out of date")
    press(program, "s", "· saved")
    expect read_file("lanes.json") == built_in_file()
    quit(program)
  })
}

test "spacing, the order of fields and trailing zeros don't put a file out of date" with scenarios {
  scenarios.run(main.main, autostart: false, () => {
    one_line = without_spaces(built_in_file()).replace("49.500", "49.5")
    reordered = one_line.replace(
      `"load_percent":49.5,"is_overloaded":false`,
      `"is_overloaded":false,"load_percent":49.5`,
    )
    expect reordered != one_line

    text = each(one_line, reordered)
    write_file("lanes.json", text)
    program = start()
    expect title(program).contains("· saved")
    quit(program)
    expect read_file("lanes.json") == text
  })
}

test "delays that are listed in another order are out of date, until s puts them back"
    with scenarios {
  scenarios.run(main.main, autostart: false, () => {
    // The first two entries of the 1 ms lane's delays.
    entries = built_in_file().cut_text(`"delays": [`).1 else panic("it has delays")
    [first, second, ..] = entries.split_text("},").list() else panic("the lane has six")
    swap = "{second}\},{first}"
    write_file("lanes.json", built_in_file().replace("{first}\},{second}", swap))
    program = start()
    expect title(program).contains("· figures out of date")

    press(program, "s", "· saved")
    expect read_file("lanes.json") == built_in_file()
  })
}

test "a file may leave out its null ends and delays, and its budgets, but not a load"
    with scenarios {
  scenarios.run(main.main, autostart: false, () => {
    quit(start(), down + down + " " + left + "sq")
    saved = read_file("lanes.json") else panic("it was saved")
    expect saved.count(`"is_overloaded": true`) == 3

    shortened = saved
      .replace(`"ends_us": null,`, "")
      .replace(`"longest_us": null,`, "")
      .replace(",\n  \"budgets\": []", "")
    for field in ["ends_us", "longest_us", "budgets"] { expect not shortened.contains(field) }
    write_file("lanes.json", shortened)
    program = start()
    expect title(program).contains("· saved")
    quit(program)

    write_file("lanes.json", shortened.replace(`"load_percent": 100.000,`, ""))
    result = run_command("")
    expect result.exit_code == 1 and result.stderr.contains("lanes[0].load_percent")
  })
}

test "a file that isn't a saved order is refused, and left alone" with scenarios {
  scenarios.run(main.main, autostart: false, () => {
    write_file("lanes.json", "shopping list")
    result = run_command("")
    expect result.exit_code == 1 and result.stderr.contains("doesn't hold a saved order")
    expect read_file("lanes.json") == "shopping list"
  })
}

test "a file with a wrong budget is refused with the reason" with scenarios {
  scenarios.run(main.main, autostart: false, () => {
    saved = file_of(Order.initial(), budgets_of([(1, 1_500), (4, 12_000)]))
    (lanes, some(budgets)) = saved.cut_text(`"budgets"`) else panic("it has budgets")
    for (edited, reason) in [
      (budgets.replace("12000", "0"), "must be 1 to 1000000"),
      (budgets.replace("throttle", "fan"), "no route from pedal to fan"),
      (budgets.replace("crank", "pedal").replace("spark", "throttle"), "has two budgets"),
    ] {
      write_file("lanes.json", lanes + `"budgets"` + edited)
      result = run_command("")
      expect result.exit_code == 1 and result.stderr.contains(reason)
    }
  })
}

test "a file that was edited wrongly is refused with the reason" with scenarios {
  scenarios.run(main.main, autostart: false, () => {
    saved = file_of(Order.initial())
    for (edited, reason) in [
      (saved.replace(`"heat_model",`, ""), `"heat_model" has to be listed exactly once`),
      (saved.replace(`"period_us": 1000,`, `"period_us": 500,`), "periods have to be 1000, 10000"),
    ] {
      write_file("lanes.json", edited)
      result = run_command("")
      expect result.exit_code == 1 and result.stderr.contains(reason)
      expect read_file("lanes.json") == edited
    }
  })
}

test "a file over 1 MiB isn't read, at the start or by a save" with scenarios {
  scenarios.run(main.main, autostart: false, () => {
    largest = file_of(mended_order()).pad_end(1 << 20)
    write_file("lanes.json", largest)
    program = start()
    press(program, "", "No backward pairs.")

    write_file("lanes.json", largest + " ")
    result = run_command("")
    expect result.exit_code == 1 and result.stderr.contains("too large")
    press(program, "s", "too large")
    expect read_file("lanes.json") == largest + " "
  })
}

test "a file that can't be read isn't taken for a missing one" with scenarios {
  scenarios.run(main.main, autostart: false, () => {
    write_file("orders/mine.json", file_of(Order.initial()))
    result = run_command("orders")
    expect result.exit_code == 1 and result.stderr.contains("folder")
  })
}

test "--help and a second file name are answered with no terminal, and write nothing"
    with scenarios {
  scenarios.run(main.main, autostart: false, () => {
    help = run_command("--help")
    expect help.exit_code == 0 and help.stdout.starts_with("usage: lanes [FILE]")

    refusal = run_command("one.json two.json")
    expect refusal.exit_code == 2 and refusal.stderr.contains("too many arguments")
    expect main_host().edit_disk(disk => disk.files.is_empty())
  })
}
