// What a save writes, and what happens when one fails, in the whole program.
import server/scenarios { HostProcess, becomes_true, main_host, read_file, write_file }
import ./main
import ./order { Order }
import ./running { mend_the_pair, press, press_and_wait, quit, screen, start, title }
import ./samples { budgets_of, file_of, mended_order, without_spaces }
import ./sitting { down }

test "an order that's saved is there at the next start" with scenarios {
  scenarios.run(main.main, autostart: false, () => {
    first = start()
    press(first, "", "lanes.json · not saved yet")
    press(first, mend_the_pair, "lanes.json · changed")
    press(first, "s", "lanes.json · saved")
    quit(first)
    expect read_file("lanes.json") == file_of(mended_order())

    second = start()
    press(second, "", "No backward pairs.")
    quit(second)
  })
}

test "README.md's example runs as it's shown" with scenarios {
  scenarios.run(main.main, autostart: false, () => {
    program = start("example.json")
    expect press_and_wait(program, "p").contains("Pedal filter is working out")
    expect becomes_true(10s, () => screen(program).contains("10,445 µs old at the output"))
    press(program, " " + down + " ", "1,365 µs old at the output")
    press(program, "v8", "Response time")
    press(program, "b30000\r", "1 budget missed")
    expect press_and_wait(program, "f").contains("1 budget missed")
    press(program, "f", "all budgets met")
    press(program, "f", "Cleared 1 backward pair.")
    press(program, "s", "example.json · saved")
    quit(program)

    saved = without_spaces(read_file("example.json") else panic("it was saved"))
    expect saved.contains(`"output":"fan","budget_us":30000,"is_met":true`)
    expect saved.count(`"backward_pairs":[]`) == 3
  })
}

test "quitting saves to the file that was named, but only if asked to" with scenarios {
  scenarios.run(main.main, autostart: false, () => {
    quit(start("mine.json"))
    quit(start("mine.json"), mend_the_pair + "qd")
    expect read_file("mine.json") is none

    quit(start("mine.json"), mend_the_pair + "qs")
    expect read_file("mine.json") == file_of(mended_order())
    expect read_file("lanes.json") is none
  })
}

test "a save that fails says why, and doesn't quit" with scenarios {
  scenarios.run(main.main, autostart: false, () => {
    program = start("nowhere/lanes.json")
    press(program, mend_the_pair + "qs", "Not saved")
    press(program, "u", "Backward pair 1 of 1")
    expect not screen(program).contains("Not saved")
    press(program, "q", "before quitting?")
    quit(program, "d")
  })
}

test "a save that fails says why, however long the file's path is" with scenarios {
  scenarios.run(main.main, autostart: false, () => {
    program = start("folder/".repeat(100) + "lanes.json")
    press(program, "s", "no such file or folder")
    expect screen(program).contains("Fuel dose")
  })
}

// The new file takes the old one's place, and then the disk can't sync its folder.
fn fail_to_save_at_the_last_step(program: HostProcess) {
  main_host().edit_disk(disk => disk.syncs_before_failure = 1)
  press(program, "s", "Not saved")
  main_host().edit_disk(disk => disk.syncs_before_failure = none)
}

test "once a save has failed, the earlier order isn't called saved, and q asks" with scenarios {
  scenarios.run(main.main, autostart: false, () => {
    program = start()
    press(program, "s", "· saved")
    press(program, mend_the_pair, "· changed")
    fail_to_save_at_the_last_step(program)
    expect read_file("lanes.json") == file_of(mended_order())

    press(program, "u", "Backward pair 1 of 1")
    expect not screen(program).contains("· saved")
    press(program, "q", "before quitting?")
  })
}

test "what a failed save left in the file isn't blamed on something else" with scenarios {
  scenarios.run(main.main, autostart: false, () => {
    program = start()
    press(program, mend_the_pair, "· changed")
    fail_to_save_at_the_last_step(program)
    press(program, "s", "· saved")
    quit(program)
  })
}

test "a budget is saved and reopened, and one that's edited by hand is honored" with scenarios {
  scenarios.run(main.main, autostart: false, () => {
    first = start()
    press(first, "4b12000\r", "· changed")
    press(first, "s", "· saved")
    quit(first)
    saved = read_file("lanes.json") else panic("it was saved")
    packed = without_spaces(saved)
    expect packed.contains(`"output":"throttle","longest_us":10445,"response_us":20445}`)
    expect packed.contains(
      `"budgets":[{"sensor":"pedal","output":"throttle","budget_us":12000,"is_met":false}]`
    )

    second = start()
    press(second, "v", "12,000  missed by 8,445")
    expect title(second).contains("· saved")
    quit(second)

    write_file("lanes.json", saved.replace("12000", "25000"))
    third = start()
    press(third, "v", "25,000  met")
    expect title(third).contains("· figures out of date")
    press(third, "s", "· saved")
    expect read_file("lanes.json")
      == saved.replace("12000", "25000").replace(`"is_met": false`, `"is_met": true`)
  })
}

test "keys in the budget's field write nothing, and q guards the new budget" with scenarios {
  scenarios.run(main.main, autostart: false, () => {
    program = start()
    press(program, "b12sq3\x7f\x7f\x7f000\r", "1 budget missed")
    expect read_file("lanes.json") is none

    press(program, "q", "The budgets have changed.")
    quit(program, "s")
    expect read_file("lanes.json") == file_of(Order.initial(), budgets_of([(4, 12_000)]))
  })
}

test "Ctrl-C drops the moves since the last save" with scenarios {
  scenarios.run(main.main, autostart: false, () => {
    program = start()
    press(program, mend_the_pair + "s", "· saved")
    press(program, "u", "· changed")
    program.type_text("\x03")
    expect program.wait_for_exit(5s) == 130
    expect read_file("lanes.json") == file_of(mended_order())
  })
}
