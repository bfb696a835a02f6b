# Notes

## Open questions about the spec

None.

## Rules that must always hold

1. A routine sees only values that were written before it started, and of those, the newest.
2. A reported delay is the longest in the whole repeating pattern, in whole microseconds. No output
   ever uses an older reading, and some output uses one that old.
3. A lane that can't finish before its next turn is always marked as overloaded, and a lane that can
   never is.
4. Every backward pair is pointed out, and each really costs its value one whole cycle.
5. Moving a routine never loses one, doubles one or disturbs the order of the others.
6. A saved file opens to the order and the budgets that were saved, and its figures are theirs.
7. `q` leaves without asking only if the next start would show this order and these budgets, and any
   file has their own figures. The title says "saved" only if that was so at the last look at the file,
   which is at the start, at a save and at `q`.
8. What something else has written since the file was opened or saved is replaced only by `R`, from a
   screen that has been drawn with the offer to replace just those contents.
9. Nothing is written unless the engineer presses `s` or `R`.
10. No change at a sensor waits longer than the route's response time, and some change waits that long.
11. A budget is called met, on the screen or in a saved file, exactly when the route has a response
    time and that's at most the budget.
12. `f` never overloads a lane, breaks a met budget or alters a budget, and it finds a qualifying order
    whenever there's one within two moves. It never implies that no better order exists.
13. When `f` says that it cleared the backward pairs, none is left, and every routine is still in the
    lane that it was in.
14. One `u` brings back exactly the order from before an `f` that moved anything.
15. Enter sets exactly the number that was typed or pasted, or refuses and changes nothing. It removes a
    budget only if the field is empty.
16. When clearing slows any route, `f` names the one whose response time grew by the greatest factor,
    with its true times. Factors are compared exactly, and a tie goes to the lowest number.
17. The arrows move only a routine that the engineer grabbed.

## Other rules

### The schedule

- All lanes begin a turn together at time 0, and the controller has been running for a long time, so
  there are no start-up effects. A faster lane interrupts at once, and at no cost.
- A routine always takes the same time. It reads as it starts and writes in its last microsecond, so
  the routine that starts next sees the value.
- A lane that ends at the very moment of its next turn is overloaded. An empty lane never is. When a
  lane "ends" counts interruptions too.
- A delay runs from the start of the routine that read the sensor to the end of the one that wrote the
  output. A reading that's used for several writes counts until the last of them. The time that a change
  in the world waits to be read, and the time that an output is held, aren't counted.
- A response time does count the wait to be read. It ends with the first write that uses a reading taken
  after the change. A change at the very moment of a read misses it.
- A route through an overloaded lane has its delay and response time shown as "overloaded" and saved as
  null. An overloaded order can still be saved.

### The screen and the keys

- The screen's figures are always worked out afresh. The change in a delay or a response time is from
  the saved order, or from the built-in one until there's a file.
- If the timeline has taken the place of the delays, `v` shows the response times at once.
- On a narrow screen, the file's name is cut short to make room for the count of missed budgets.
- The budget's field shows every printable character that's typed, and Backspace erases one. Esc
  cancels, and no other key but Enter and Ctrl-C does anything there. A paste goes in as if typed, with
  a space for each tab or line break (LF, CR or CR LF). Any other control character in a paste shows as
  �, and so does any character that can't be seen, such as a zero-width space. Enter takes 0750 as 750,
  but refuses 0,750 and spaces alone, and asks for whole µs in the range. On a screen that's too small,
  an open field waits out of sight, and `q` works as that screen says.
- Entering the budget that a route already has isn't a step for `u`.

### What `f` does

- A move takes one routine to any place in any lane, and the order between two moves may be overloaded.
  Where two neighbors change places, `f` names just one of them as moved.
- A press that meets the last budget stops there, and doesn't go on to clear the pairs.
- If clearing would break several budgets, `f` names the first such route.
- If `f` changes nothing, it gives the reason: a lane is overloaded, or else no order within two moves
  qualifies, no budget is missed and there's no backward pair, or clearing the pairs would break a
  budget. Whatever it says fits on one line at 80 by 20.

### The file

- `s` does write a file that's missing, or that's back as this copy left it, and so does an `R` that was
  offered earlier. If the file has yet other contents by then, `R` is refused and warns afresh.
- `sR` typed in one burst replaces nothing. On a screen that's too small for the title, only the
  question at `q` offers `R`, and under 36 by 8 nothing does.
- `q` compares the file, byte for byte, with what this copy last opened or saved, and says whether it
  was changed, was removed or can't be read. One that has appeared counts as changed. The title keeps
  saying so until a save succeeds or another look finds otherwise.
- A save that fails or is refused says why, and the program stays open. If it came from the question at
  `q`, the question closes. The file may then hold anything, so no order counts as saved, even one
  that's undone to, until a save succeeds.
- Spacing, the order of fields, and 49.5 for 49.500 don't put a file out of date. The order of a lane's
  delays or backward pairs does, and so does the order of the budgets, or leaving out a `response_us` or
  an `is_met`, even one that would be null. An `ends_us` or a `longest_us` that's left out is read as
  null, and a file without `budgets` has none.
- A file that isn't a saved order, lacks any other field or doesn't list each routine once is refused,
  and so is one with a figure of the wrong kind, such as 10445.5. Any refused file gives exit code 1.
  If it has several faults, just one is reported.
- The message for an unknown field says that it may be misspelled or from a newer version. Control
  characters in its name are escaped, and a name of over 100 bytes is cut short.
- A file of over 1 MiB is neither opened nor replaced, and at `q` it counts as one that can't be read.
