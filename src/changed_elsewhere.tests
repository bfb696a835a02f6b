// What s, R and q do once something else has written or removed the file, in the whole program.
import server/scenarios { becomes_true, main_host, read_file, remove_file, write_file }
import ./main
import ./order { Order }
import ./running {
  built_in_file, mend_the_pair, open_built_in_file, press, press_and_wait, quit, screen, start,
  title,
}
import ./samples { file_of, mended_order }

// What another copy saves after it has mended the pair.
fn their_file() -> Text { file_of(mended_order()) }

test "one copy doesn't replace what another has saved without a warning" with scenarios {
  scenarios.run(main.main, autostart: false, () => {
    first = start()
    second = start()
    press(first, mend_the_pair + "s", "· saved")
    press(second, "s", "something else changed the file")
    expect read_file("lanes.json") == file_of(mended_order())

    press(second, "R", "· saved")
    expect read_file("lanes.json") == file_of(Order.initial())
    press(first, "q", "Something else changed the file.")
    quit(first, "d")
    quit(second)
  })
}

test "once a save is refused, the order isn't called saved, and q asks" with scenarios {
  scenarios.run(main.main, autostart: false, () => {
    program = start()
    press(program, mend_the_pair + "s", "· saved")
    write_file("lanes.json", file_of(Order.initial()))
    press(program, "s", "something else changed the file")
    expect not screen(program).contains("· saved")

    press(program, "q", "before quitting?")
    quit(program, "R")
    expect read_file("lanes.json") == file_of(mended_order())
  })
}

test "the question at q warns that R would replace someone else's file" with scenarios {
  scenarios.run(main.main, autostart: false, () => {
    program = start()
    write_file("lanes.json", "shopping list")

    // These are typed together, so no screen shows the refusal before the question.
    press(program, mend_the_pair + "sq", "before quitting?")
    expect screen(program).contains("R replaces the file.")
    quit(program, "d")
    expect read_file("lanes.json") == "shopping list"
  })
}

test "s never replaces someone else's file, however often it's pressed, and R does" with scenarios {
  scenarios.run(main.main, autostart: false, () => {
    program = open_built_in_file()
    write_file("lanes.json", their_file())
    _ = press_and_wait(program, "sss")
    expect read_file("lanes.json") == their_file()
    expect title(program).contains("R replaces")

    press(program, "q", "R replaces the file.")
    press(program, "s", "Not saved")
    expect read_file("lanes.json") == their_file()

    press(program, "R", "· saved")
    expect read_file("lanes.json") == built_in_file()
    quit(program)
  })
}

test "R does nothing until the screen has offered it" with scenarios {
  scenarios.run(main.main, autostart: false, () => {
    program = open_built_in_file()
    held = each(built_in_file(), their_file())
    write_file("lanes.json", held)
    expect press_and_wait(program, mend_the_pair + "R").contains("· changed")
    expect read_file("lanes.json") == held
  })
}

test "R does nothing if it's typed before the warning is drawn" with scenarios {
  scenarios.run(main.main, autostart: false, () => {
    program = open_built_in_file()
    write_file("lanes.json", their_file())
    expect press_and_wait(program, each("sR", "sqR")).contains("R replaces")
    expect read_file("lanes.json") == their_file()
  })
}

test "R is refused, and warns afresh, if the file has changed since the warning" with scenarios {
  scenarios.run(main.main, autostart: false, () => {
    program = open_built_in_file()
    write_file("lanes.json", their_file())
    press(program, "s", "something else changed the file")
    if each(false, true) { press(program, "q", "before quitting?") }
    write_file("lanes.json", "hello")
    expect press_and_wait(program, each("R", "RR")).contains("changed the file again")
    expect read_file("lanes.json") == "hello"

    press(program, "R", "· saved")
    expect read_file("lanes.json") == built_in_file()
  })
}

test "after a refusal, s and R save once the file is put back, and R if it's removed"
    with scenarios {
  scenarios.run(main.main, autostart: false, () => {
    program = open_built_in_file()
    write_file("lanes.json", "hello")
    _ = press_and_wait(program, "fs")
    expect title(program).contains("R replaces") and read_file("lanes.json") == "hello"

    (key, is_put_back) = each(("s", true), ("R", true), ("R", false))
    if is_put_back { write_file("lanes.json", built_in_file()) } else { remove_file("lanes.json") }
    press(program, key, "· saved")
    expect read_file("lanes.json") == file_of(mended_order())
    quit(program)
  })
}

test "an R that's typed with q doesn't replace what q has only just found" with scenarios {
  scenarios.run(main.main, autostart: false, () => {
    program = open_built_in_file()
    write_file("lanes.json", their_file())
    press(program, "s", "R replaces")
    write_file("lanes.json", "hello")
    expect press_and_wait(program, "qR").contains("Something else changed the file.")
    expect read_file("lanes.json") == "hello"

    quit(program, "R")
    expect read_file("lanes.json") == built_in_file()
  })
}

test "a failed save doesn't let s replace the same order from someone else" with scenarios {
  scenarios.run(main.main, autostart: false, () => {
    program = open_built_in_file()
    main_host().edit_disk(disk => disk.syncs_before_failure = 0)
    press(program, mend_the_pair + "s", "Not saved")
    main_host().edit_disk(disk => disk.syncs_before_failure = none)
    expect read_file("lanes.json") == built_in_file()

    write_file("lanes.json", their_file())
    _ = press_and_wait(program, "us")
    expect read_file("lanes.json") == their_file()
  })
}

test "q asks if the file was changed, and then d leaves it and R replaces it" with scenarios {
  scenarios.run(main.main, autostart: false, () => {
    program = open_built_in_file()
    write_file("lanes.json", their_file())
    press(program, "q", "Something else changed the file.")
    expect screen(program).contains("R replaces the file.")

    (key, left_behind) = each(("d", their_file()), ("R", built_in_file()))
    quit(program, key)
    expect read_file("lanes.json") == left_behind
  })
}

test "q asks if the file was removed, and s writes it again" with scenarios {
  scenarios.run(main.main, autostart: false, () => {
    program = start()
    press(program, mend_the_pair + "s", "· saved")
    remove_file("lanes.json")
    press(program, "q", "The file was removed.")
    expect not press_and_wait(program, "\x1b").contains("before quitting?")
    expect title(program).contains("· file removed")

    press(program, "q", "The file was removed.")
    expect press_and_wait(program, "R").contains("before quitting?")
    expect read_file("lanes.json") is none
    quit(program, "s")
    expect (read_file("lanes.json") else "").contains(`"longest_us": 1365`)
  })
}

test "q asks if the file can't be read, and says why" with scenarios {
  scenarios.run(main.main, autostart: false, () => {
    program = open_built_in_file()
    remove_file("lanes.json")
    (path, contents, reason) = each(
      ("lanes.json/inside", built_in_file(), "folder"),
      ("lanes.json", built_in_file().pad_end((1 << 20) + 1), "too large"),
    )
    write_file(path, contents)
    press(program, "q", "The file can't be read:")
    expect screen(program).contains(reason) and not screen(program).contains("R replaces")
    press(program, "s", "Not saved")
    expect title(program).contains("· file can't be read") and read_file(path) == contents
  })
}

test "a file that appears counts as changed, even if R is typed with the q" with scenarios {
  scenarios.run(main.main, autostart: false, () => {
    program = start()
    write_file("lanes.json", their_file())
    expect press_and_wait(program, "qR").contains("Something else changed the file.")
    expect not press_and_wait(program, "\x1b").contains("before quitting?")
    expect title(program).contains("R replaces") and read_file("lanes.json") == their_file()

    // Once it's gone again, there's nothing to ask about.
    remove_file("lanes.json")
    quit(program)
    expect read_file("lanes.json") is none
  })
}

test "of two copies that save at the same time, just one succeeds" with scenarios {
  scenarios.run(main.main, autostart: false, () => {
    copies = [start(), start()]
    copies[0].type_text(mend_the_pair + "s")
    copies[1].type_text("s")
    expect becomes_true(5s, () => copies.any(program => screen(program).contains("Not saved")))
    expect becomes_true(5s, () => copies.count(program => screen(program).contains("· saved")) == 1)

    winner = if screen(copies[0]).contains("· saved") { mended_order() } else { Order.initial() }
    expect read_file("lanes.json") == file_of(winner)
  })
}
