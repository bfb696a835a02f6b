# Control Loop Lanes

A full-screen terminal program that shows how old a sensor reading is by the time it affects an
output. An invented engine controller runs twelve routines in lanes of 1, 10 and 100 ms, and faster
lanes interrupt slower ones. You move the routines, and see each lane's load, the longest delay from
each sensor to each output, and every *backward pair*: a routine that runs ahead of one in its own
lane that it reads from, and so gets the value a whole cycle late. You can also give each route a budget for its
*response time*, which is the longest that a change at the sensor can take to reach the output, and
have the program look for an order that meets the budgets, and then clear the backward pairs.

    stet build
    tmp/main               # opens lanes.json, or the built-in order if there's no such file
    tmp/main mine.json     # the same with another file

It needs a terminal of at least 80 by 20. With 36 rows, the delays and the timeline are both shown.

**Try this.** Press `p` to watch a pedal reading take 10,445 µs to reach the throttle. Then press
Space and Down to put Throttle drive after Torque demand, and it takes 1,365 µs. Press `v` for the
response times, `8` and `b` to give Coolant → Fan a budget of 30000, and `f` twice to meet it.
Another `f` clears any backward pairs that are left.

| Key | What it does |
|-|-|
| Arrows | Select a routine, or move the one that's grabbed, within its lane or to the next |
| Space or Enter | Grab or drop the selected routine. Esc drops it too |
| Tab, Shift-Tab, `1` to `8` | Choose the route from a sensor to an output that's traced |
| `t` | Switch between the delays and the timeline |
| `v` | Show or hide the response times and budgets, in place of the delays |
| `b` | Set the traced route's budget, from 1 to 1,000,000 µs. Type or paste it, as 25000 or 25,000. Enter on nothing removes it |
| `f` | Make the one or two moves that come closest to meeting the budgets. If none is missed, clear the backward pairs |
| `p` | Play the reading along the timeline, or pause it |
| `,` and `.` | Trace an earlier or a later write of the output |
| `u` | Undo a move, a change to a budget, or all that one `f` did |
| `s` | Save, unless something else has written the file |
| `R` | Replace what something else wrote, while the title or the question at `q` offers to |
| `q` | Quit, and ask first if the order or a budget isn't saved, or the file is out of date or isn't as it was left |

In a backward pair, ▼ marks the reader and ▲ the writer, and ◆ is a routine that's both. On the
timeline, █ is a run that carries the reading, ░ is another run of that routine, and a line is a
wait. The line is double if a backward pair causes it.

Once there's a budget, the title says how many are missed. `f` never overloads a lane or breaks a
budget that's met, and it does nothing while a lane is overloaded.

While a budget is missed, `f` searches for a better order, and won't more than double the response time
of a route that has no budget. It looks only two moves ahead, so there may be a better order that it
doesn't find.

When no budget is missed, as when there are none, `f` clears the backward pairs in all three lanes at
once, and no routine changes lanes. Each lane is refilled from the top: the next place goes to the
earliest routine that reads nothing from one that's still waiting for a place. That can make some
routes slower, and `f` then names the one whose response time grew by the greatest factor, with its
times before and after. If clearing would break a budget, `f` moves nothing and names the route, so that
you can raise that budget or mend the pairs by hand.

The file is JSON. For each lane it has the routines in order, the load, whether it's overloaded, when
it ends, its backward pairs, and the longest delay and the response time to each output that it
writes. Then come the budgets, each with whether it's met. You can edit the order and the budgets by
hand, and if that makes a figure wrong, the title says "figures out of date" until `s` has put it
right. So it does for a file from before there were response times. A file with a misspelled field is
refused, and the message says which field, and where.

## Limits

- The routines are built in. Only their lanes and their order can change.
- Ctrl-C, a signal or a closed terminal drops unsaved work without asking. Ctrl-C exits with 130.
- `R` keeps no copy of what it replaces, and there's no saving under another name. To keep both
  versions, copy the file from outside the program first.
- A save keeps a symbolic link, but separates hard links, so the file's other names keep the old order.
- The budget's field ignores a Backspace that sends Ctrl-H, and a typed byte that isn't UTF-8.

## What's proved

These hold for every order, with any budgets.

**The schedule**

- Every routine is in exactly one place, even in an order that was read from an edited file, and
  moving one keeps the order of the others.
- A lane's load is its routines' costs over its period. It's overloaded exactly when it can't finish
  before its next turn, counting interruptions.
- A lane that isn't overloaded runs its routines one at a time, in order. Each starts and ends as early
  as the order and the faster lanes allow, and the lane's end is as early as it can be.
- The list of backward pairs has every one, and nothing else. In a lane that isn't overloaded, a pair's
  reader gets the value from exactly one cycle before. Any other routine that reads from its own lane
  gets the same cycle's value.

**Delays, response times and budgets**

- Along a route, each routine uses the newest value that was written before it started.
- No write of an output ever uses a reading older than the route's delay, and some write uses one just
  that old.
- No change at a sensor takes longer than the route's response time to reach the output, and some
  change takes just that long.
- A route lacks a delay or a response time only if it passes through an overloaded lane.
- A budget is judged to be met exactly when its route has a response time that's within it, and
  otherwise to be missed by just the difference, or by an overload. The count of missed budgets is zero
  exactly when all are met. Any other count is only tested.
- The breakdown beside the delays lists the route's routines with their lanes, and its waits and runs
  add up to the delay. No run is shorter than its routine's cost, and no wait lasts until the value is
  written over.
- The timeline follows a reading through runs that its routines really make, and gives it the right age
  for the write that you chose.

**Setting a budget, and undoing**

- Apart from spaces at either end, the field's text is accepted exactly when it's a number from 1 to
  1,000,000, in digits alone or with commas as the screen writes them. The traced route then gets just
  that budget. An empty field removes its budget, and any other text is refused, stays in the field, and
  adds no step for undo. No other budget changes. That what you type or paste reaches the field is only
  tested.
- Undoing a move selects the routine that was moved, and any other undo leaves the selection alone. A
  routine is held afterward exactly when it was held before and is still the one selected.

**What `f` does**

- While a budget is missed and no lane is overloaded, `f` finds a better order whenever there's one
  within two moves. A better order misses the budgets by less in total, overloads no lane, breaks no met
  budget, and doesn't more than double the response time of a route without a budget. `f` takes the one
  that misses by least, then the one with the fewest moves, then the least sum of response times.
- If no lane is overloaded and no budget is missed, `f` clears any backward pairs, unless the refilled
  lanes would break a budget. When it says that it cleared them, none is left, every routine is in the
  lane that it was in, and a lane that had none is as it was.
- When `f` clears the pairs, it picks a route to name exactly when some response time grew. That's the
  one that grew by the greatest factor, or the lowest numbered of those that tie, with its true times
  from before and after the press. Putting that into words is only tested.
- `f` changes the order in no other case. It never overloads a lane, breaks a met budget, alters a
  budget, or changes the selection or the traced route.
- `f` adds one step for undo just when it changes the order, and undoing that step brings back exactly
  the order from before.

**The file**

- The text of a saved file gives each lane its own routines, load, overload mark, end and backward
  pairs, and the delays and response times of just the routes whose output it writes. It lists just the
  budgets that are set, in route order, and calls each met exactly when it is. It reads back as the same
  order and budgets.
- The check for figures that are out of date passes every saved file. It passes any other only if that
  says just what a save of its order and budgets would.
- Only a save writes a file, and after a save your work counts as saved only if it succeeded. Checking
  whether the file has changed, as `q` does, writes nothing.

**No crashes in the calculations**

- None of these ever panics: working out the figures above, moving a routine to a given place, the
  search, clearing the pairs, making a file's text, and reading an order from any bytes at all.

**Where the proofs stop.** They take the routes as given. They don't cover the keys or the screen, so
it's only tested that each key does its own job and no other (that only `s` and `R` save, for one), and
that the screen and its messages match what was worked out. Handling a key or drawing could still panic.
Nor do they cover getting the text to the disk and back, or leaving alone what something else wrote
there.

## What's only tested

Most of these use generated orders, with and without overloads, and a few extreme ones.

- That those rules add up to a real processor. Timings, overloads, delays and response times are
  compared with a model that steps through every microsecond.
- That the screen shows the right figures. When each lane ends, each wait and run of a breakdown,
  every cell of the timeline and each stage of its playback are compared with the same model, at 80
  columns, and the timeline at three wider sizes too. The loads, the changes in the delays and the
  marks of backward pairs are worked out again from the order.
- That the table of response times has the right figures and changes, and that it and the title call a
  budget met just when it is on that model.
- That in the list of delays, a delay that grew is red, one that shrank is green, and the traced route
  alone is underlined. The colors of the response times and budgets have a few examples, and the
  other panels' aren't tested.
- Finding the routes from sensors to outputs.
- That each place in a refilled lane goes to the earliest routine that can take it, and that `f` gives
  the right number of pairs, and the slowed route's number and times, on one line at 80 by 20.
- The keys. Selecting, moving, setting budgets, `f`, undoing, saving and quitting are compared with a
  plain model. The other words in which `f` answers have examples.
- That after any keys, only a routine that you grabbed is held, or moved by the arrows.
- That after any mix of typing, pasting and erasing, the budget's field shows what was put there, and
  Enter sets just that number or refuses. A paste presses no key, and does nothing while the field is
  closed or out of sight.
- That an unknown field is named with its place, at any depth, and with no control characters.
- That a file is refused if a budget is for an unknown route, out of range or given twice, and that one
  with a `response_us` or an `is_met` left out opens as out of date.
- That a save succeeds when it should, and that the file's text gets to the disk and back, including a
  crash or a power cut during a save, and two copies saving at once.
- That the title and `q` tell the truth about the file, after any mix of moves, budgets, undos and
  failed saves, and whether it has wrong figures, was changed, was removed or can't be read.
- That only `s` and `R` write, and that what something else wrote is replaced only by `R`, from a screen
  that has offered it, even if keys are typed in a burst. A save can't see a write in the instant before
  its own takes effect, unless that comes from another copy of this program.
