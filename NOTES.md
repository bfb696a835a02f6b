# Notes

## Open questions about the spec

None.

## Rules that must always hold

1. A routine sees only values that were written before it started, and of those, the newest.
2. A reported delay is the longest in the whole repeating pattern, in whole microseconds. No output
   ever uses an older reading, and some output uses one that old.
3. A lane that can't finish before its next turn is always marked as overloaded, and a lane that can
   never is.
4. Every backward pair is pointed out, and each really costs its value one whole cycle.
5. Moving a routine never loses one, doubles one or disturbs the order of the others.
6. A saved file opens to the order and the budgets that were saved, and its figures are theirs.
7. `q` leaves without asking only if the next start would show this order and these budgets, and any
   file has their own figures. The title says "saved" only if that was so at the last look at the file,
   which is at the start, at a save and at `q`.
8. What something else has written since the file was opened or saved is replaced only by `R`, from a
   screen that offers it.
9. Nothing is written unless the engineer presses `s` or `R`.
10. No change at a sensor waits longer than the route's response time, and some change waits that long.
11. A budget is called met, on the screen or in a saved file, exactly when the route has a response
    time and that's at most the budget.
12. `f` never overloads a lane, breaks a met budget or alters a budget, and it finds a qualifying order
    whenever there's one within two moves. It never implies that no better order exists.
13. When `f` says that it cleared the backward pairs, none is left, and every routine is still in the
    lane that it was in.
14. One `u` brings back exactly the order from before an `f` that moved anything.
15. Enter sets exactly the number that was typed or pasted, or refuses and changes nothing. It removes a
    budget only if the field is empty.
16. When clearing slows any route, `f` names the one slowed by the greatest factor, with its true times.
17. The arrows move only a routine that the engineer grabbed.

## Other rules

- All lanes begin a turn together at time 0. A faster lane interrupts at once, and at no cost.
- A routine always takes the same time. It reads as it starts and writes in its last microsecond, so
  the routine that starts next sees the value.
- The controller has been running for a long time, so there are no start-up effects.
- A lane that ends at the very moment of its next turn is overloaded. An empty lane never is.
- A delay is the reading's age at a write of the output: from the start of the routine that read the
  sensor to the end of the one that wrote the output. A reading that's used for several writes counts
  until the last of them. The time that a change in the world waits to be read, and the time that an
  output is held, aren't counted.
- A response time does count the wait to be read. It runs from a change at the sensor to the end of the
  first write that uses a reading taken after it. A change at the very moment of a read misses it.
- The routines are built in. Only their lanes and their order change.
- A route through an overloaded lane has no delay or response time. Each is shown as "overloaded" and
  saved as null. An overloaded order can still be saved.
- A lane's load is its own work over its period. When it "ends" counts interruptions too.
- Only two routines in the same lane can be a backward pair. A wait between lanes is just a wait.
- The change in a delay or a response time is from the saved order, or from the built-in one until
  there's a file.
- If the timeline has taken the place of the delays, `v` shows the response times at once.
- On a narrow screen, the file's name is cut short to make room for the count of missed budgets.
- A budget is a whole number of µs from 1 to 1,000,000. Its field shows every printable character
  that's typed, and Backspace erases one. Enter sets the budget, Enter on nothing removes it, and Esc
  cancels. Any other key but Ctrl-C does nothing there.
- Enter ignores spaces at either end, and accepts only the digits 0 to 9, alone or grouped in threes as
  the screen writes them. So 0750 is 750, but 0,750 is refused. What's refused, including spaces alone,
  stays in the field, with a message that asks for whole µs in that range.
- A paste goes into the open field as if typed, with a space for each tab or line break (LF, CR or
  CR LF), and never presses a key. While the field is closed or out of sight, a paste does nothing.
- Any other control character in a paste shows in the field as �, which Enter refuses. So does a
  character that can't be seen, such as a zero-width space, whether it's typed or pasted.
- On a screen that's too small, an open field waits out of sight, and `q` works as that screen says.
- Undoing a move selects the routine that was moved. If a different one was held, nothing is held then.
  Any other undo leaves the grab as it is.
- Changing a budget is one step for `u`, and so is all that one `f` moves. Undoing either leaves the
  selection and the traced route alone. Entering the budget that a route already has isn't a step.
- While a budget is missed, `f` searches. A move takes one routine to any place in any lane, and the
  order between two moves may be overloaded. An order's excess is the sum of the amounts by which it
  misses budgets. It qualifies if its excess is smaller than now, no lane is overloaded, no met budget
  becomes missed, and no route without a budget more than doubles its response time.
- `f` takes the least excess, then the fewest moves, then the least sum of the eight response times.
  Where two neighbors change places, it names just one of them as moved.
- If no lane is overloaded and no budget is missed (as when there are none), `f` clears the backward
  pairs in all three lanes at once, and says how many. A press that meets the last budget stops there.
- To clear them, each lane is refilled from the top. The next place goes to the earliest routine, in
  the lane's present order, that reads nothing from a routine still waiting for a place in that lane.
  There's no limit on how much slower that makes a route without a budget.
- If clearing makes any response time grow, `f` gives the number of the route whose time grew by the
  greatest factor, and its times before and after that press. Factors are compared exactly, and a tie
  goes to the lowest number.
- If clearing would break a met budget, `f` moves nothing, in any lane, and names the first such route.
- `f` leaves the selection and the traced route alone.
- If `f` changes nothing, it adds no step for `u`, and gives the reason: a lane is overloaded, or else
  no order within two moves qualifies, no budget is missed and there's no backward pair, or clearing
  the pairs would break a budget. Whatever it says fits on one line at 80 by 20.
- Ctrl-C (exit code 130) or a signal drops unsaved moves and budgets.
- If the file holds what something else wrote, `s` is refused, and the title and the question at `q`
  then offer `R`. `s` does write a file that's missing, or that's back as this copy left it.
- `R` does nothing unless its offer has been drawn, so `sR` typed in one burst replaces nothing. On a
  screen that's too small for the title, only the question offers it, and under 36 by 8 nothing does.
- `R` replaces only the contents that were warned of. If there are others by then, it's refused and
  warns afresh. If the file is missing by then, or back as this copy left it, `R` saves as `s` would.
- `q` asks if the file isn't, byte for byte, as this copy last opened or saved it, and says whether it
  was changed, was removed or can't be read. One that has appeared counts as changed, and the question
  then offers `R`. The title keeps saying so until a save succeeds or another look finds otherwise.
- A save that fails or is refused says why, and the program stays open. If it came from the question
  at `q`, the question closes.
- After a save that fails or is refused, the file may hold anything. So no order counts as saved, even
  one that's undone to, until a save succeeds.
- The screen's figures are always worked out from the order and the budgets. If any in the opened file
  isn't what a save would write, the title says "figures out of date" and `q` asks, until a save
  succeeds. So it does if a `response_us` or an `is_met` is left out, even one that would be null.
- Spacing, the order of fields, and 49.5 for 49.500 aren't differences. The order of a lane's delays or
  backward pairs is one, and so is the order of the budgets. An `ends_us` or a `longest_us` that's left
  out is read as null, and a file without `budgets` has none.
- A file that isn't a saved order, has an unknown field, lacks any other field or doesn't list each
  routine once is refused, with exit code 1. So is one with a figure of the wrong kind, such as
  10445.5, or with a budget that's for an unknown route, out of range or given twice.
- The message for an unknown field gives its name and where it is, and says that it may be misspelled or
  from a newer version. Control characters in the name are escaped, and a name of over 100 bytes is cut
  short. If a file has several faults, just one is reported.
- A file of over 1 MiB is neither opened nor replaced, and at `q` it counts as one that can't be read.
