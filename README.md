# Control Loop Lanes

Control Loop Lanes is a full-screen terminal program that shows how old a sensor reading is by the time
it affects an output, and helps you find an order of routines that gets it there sooner.

An invented engine controller runs twelve routines in lanes that repeat every 1, 10 and 100 ms, and
faster lanes interrupt slower ones. You move the routines, and the program works out what follows:

- A lane's *load* is its routines' costs over its period. The lane is *overloaded* if it can't finish
  before its next turn.
- A *route* leads from a sensor to an output. Its *delay* is the greatest age that a reading has when
  the output is written.
- A route's *response time* is the longest that a change at the sensor can take to reach the output.
  You can give it a *budget*, and have the program look for an order that meets it.
- A *backward pair* is two routines in one lane, where the reader of a value runs ahead of its writer,
  and so gets it a whole cycle late.

## Running it

Build the program, and start it in a terminal of at least 80 columns by 20 rows.

    stet build
    tmp/main example.json

It opens the file that you name, or lanes.json if you name none. If there's no such file yet, it starts
with the built-in order. From there, these keys mend that order and save it:

1. Press `p` to watch a pedal reading take 10,445 µs to reach the throttle. It's slow because Throttle
   drive, which is selected, runs ahead of Torque demand.
2. Press Space to grab Throttle drive, Down to move it, and Space to drop it. The delay is now 1,365 µs.
3. Press `v` to see the response times, and `8` to choose Coolant → Fan.
4. Press `b`, type `30000` and press Enter to give it a budget. The title says "1 budget missed".
5. Press `f` twice to find a better order. The title says "all budgets met".
6. Press `f` once more to clear the backward pair that those moves made.
7. Press `s`. The title says "saved", and example.json now has the order, its figures and the budget.
8. Press `q` to quit.

## The keys and the screen

| Key | What it does |
|-|-|
| Arrows | Select a routine, or move the one that's grabbed, within its lane or to the next |
| Space or Enter | Grab or drop the selected routine. Esc drops it too |
| Tab, Shift-Tab, `1` to `8` | Choose the route that's traced |
| `t` | Switch between the delays and the timeline. With 36 rows, both are shown |
| `v` | Show or hide the response times and budgets, in place of the delays |
| `b` | Set the traced route's budget, from 1 to 1,000,000 µs. Type or paste it, as 25000 or 25,000, and press Enter. Enter on nothing removes it |
| `f` | Look for an order that's closer to the budgets. If none is missed, clear the backward pairs |
| `p` | Play the reading along the timeline, or pause it |
| `,` and `.` | Trace an earlier or a later write of the output |
| `u` | Undo a move, a change to a budget, or all that one `f` did |
| `s` | Save, unless something else has written the file |
| `R` | Replace what something else wrote, while the title or the question at `q` offers to |
| `q` | Quit, and ask first if the order or a budget isn't saved, or the file is out of date or isn't as it was left |

In a backward pair, ▼ marks the reader and ▲ the writer, and ◆ is a routine that's both. On the
timeline, █ is a run that carries the reading, ░ is another run of that routine, and a line is a
wait. The line is double if a backward pair causes it.

## What `f` does

**While a budget is missed, it searches** the orders that are one or two moves away. An order qualifies
if it misses the budgets by less in total, overloads no lane, breaks no met budget, and doesn't more than
double the response time of a route that has no budget. `f` takes the one that misses by least, then the
one with the fewest moves, then the one with the least sum of response times. There may be a better
order further away.

**When no budget is missed, or there are none, it clears the backward pairs** in all three lanes, and
says how many. Each lane is refilled from the top: the next place goes to the earliest routine that reads
nothing from one that's still waiting for a place in that lane. That can slow a route without a budget by
any amount, so `f` names the one whose response time grew by the greatest factor, with its times before
and after. If clearing would break a budget, `f` moves nothing and names the route.

It does neither while a lane is overloaded.

## The file

The file is JSON. For each lane it has the routines in order, the load, whether it's overloaded, when
it ends, its backward pairs, and the delay and the response time to each output that it writes. Then come
the budgets, in route order, each with whether it's met.

You can edit the order and the budgets by hand. If that makes a figure wrong, or the file is from before
there were response times, the title says "figures out of date" until `s` has put it right. A file with a
misspelled field is refused, and the message says which field, and where. So is a file with a budget
that's for an unknown route, out of range or given twice.

## Limits

- The routines are built in. Only their lanes and their order can change.
- Ctrl-C, a signal or a closed terminal drops unsaved work without asking. Ctrl-C exits with 130.
- `R` keeps no copy of what it replaces, and there's no saving under another name. To keep both
  versions, copy the file from outside the program first.
- A save can't see another program's write in the instant before its own takes effect, unless that
  program is another copy of this one.
- A save keeps a symbolic link, but separates hard links, so the file's other names keep the old order.
- The budget's field ignores a Backspace that sends Ctrl-H, and a typed byte that isn't UTF-8.

## What's proved, and what's only tested

The proofs are about the calculations. The keys, the screen and the disk are only tested, so handling a
key or drawing could still panic. `stet prove` checks the proofs, and `stet test --scripts` runs the tests.

### Proved, for every order and any budgets

- **The order.** Every routine is in exactly one place, and moving one keeps the order of the others.
- **The schedule.** A lane is judged to be overloaded exactly when it is. In any other, each routine
  starts and ends as early as the order and the faster lanes allow. Loads and lanes' ends are exact.
- **Backward pairs.** All are found, and nothing else. In a lane that isn't overloaded, each costs
  exactly one cycle.
- **Delays and response times.** Each routine uses the newest value written before it started. Neither
  time is ever exceeded, and each is reached. A route lacks them only if it passes through an overloaded
  lane. The breakdown adds up to the delay, and the timeline follows runs that are really made.
- **Budgets.** A budget is judged to be met exactly when the response time is within it. Enter sets just
  the number in the field, ignoring spaces at either end, or removes the budget if the field is empty.
  Any other text is refused, stays in the field and changes nothing.
- **The search.** `f` takes the best qualifying order within two moves, whenever there is one.
- **Clearing.** Afterward no pair is left, no routine has changed lanes, and a lane that had no pair is as
  it was. The slowed route that's picked is the right one, with its true times.
- **The harm that `f` can't do.** It never overloads a lane, breaks a met budget, alters a budget, or
  changes the selection or the traced route. It adds a step for undo just when it changes the order.
- **Undo.** Undoing an `f` brings back exactly the order from before. Undoing a move selects the routine
  that was moved, and no other undo changes the selection. A routine stays held just if it stays selected.
- **The file.** A save's text has the true figures, and reads back as the same order and budgets. Any
  text that says something else isn't called up to date. Only a save writes, and your work counts as
  saved after it only if it succeeded.
- **No crashes** happen in working out the figures, moving a routine to a place, searching, clearing,
  making a file's text, or reading an order from any bytes at all.

### Only tested, mostly on generated orders and keys

- **The rules match a processor.** The times are compared with a model that steps through every
  microsecond. Finding the routes is tested too, and the proofs take them as given.
- **The screen shows what was worked out,** including every cell of the timeline and the count of missed
  budgets. The colors of the delays, response times and budgets have tests, and the others have none.
- **Each key does its own job,** as it does in a plain model, and only a routine that you grabbed is moved
  by the arrows.
- **What you type or paste reaches the budget's field.** A paste presses no key, and does nothing while
  the field is closed or out of sight.
- **`f` refills the lanes as described,** and its words say what it did.
- **A faulty file is refused** with the reason.
- **A save reaches the disk,** and leaves a whole file after a crash, a power cut or two saves at once.
- **The title and `q` tell the truth about the file.** Only `s` and `R` write, and only an `R` that was
  offered replaces what something else wrote, even if keys come in a burst.
