# Control Loop Lanes

A full-screen terminal program that shows how old a sensor reading is by the time it affects an
output. An invented engine controller runs twelve routines in lanes of 1, 10 and 100 ms, and faster
lanes interrupt slower ones. You move the routines, and see each lane's load, the longest delay from
each sensor to each output, and every *backward pair*: a routine that runs ahead of the one that it
reads from, and so gets the value a whole cycle late.

    stet build
    tmp/main               # opens lanes.json, or the built-in order if there's no such file
    tmp/main mine.json     # the same with another file

It needs a terminal of at least 80 by 20. With 36 rows, the delays and the timeline are both shown.

**Try this.** Press `p` to watch a pedal reading take 10,445 µs to reach the throttle. Then press
Space and Down to put Throttle drive after Torque demand, and it takes 1,365 µs.

| Key | What it does |
|-|-|
| Arrows | Select a routine, or move the one that's grabbed, within its lane or to the next |
| Space or Enter | Grab or drop the selected routine. Esc drops it too |
| Tab, Shift-Tab, `1` to `8` | Choose the route from a sensor to an output that's traced |
| `t` | Switch between the delays and the timeline |
| `p` | Play the reading along the timeline, or pause it |
| `,` and `.` | Trace an earlier or a later write of the output |
| `u` | Undo a move |
| `s` | Save, unless something else has written the file |
| `R` | Replace what something else wrote, while the title or the question at `q` offers to |
| `q` | Quit, and ask first if the order isn't saved, or the file is out of date or isn't as it was left |

In a backward pair, ▼ marks the reader and ▲ the writer, and ◆ is a routine that's both. On the
timeline, █ is a run that carries the reading, ░ is another run of that routine, and a line is a
wait. The line is double if a backward pair causes it.

The file is JSON. For each lane it has the routines in order, the load, whether it's overloaded, when
it ends, its backward pairs, and the longest delay to each output that it writes. If you edit it by
hand, the title says "figures out of date" until `s` has put them right.

## What's proved

These hold for every order.

- Every order gets an answer. Working out its loads, overloads, timings, delays, breakdowns, backward
  pairs and the reading that the timeline follows never panics. Nor does moving a routine, making
  the text of a file, or reading an order from any bytes at all.
- Along a traced route, each routine uses the newest value that was written before it started.
- No write of an output, in any turn, uses a reading older than the route's delay, and one write in
  the pattern uses a reading just that old. A route has no delay only if it passes through an
  overloaded lane.
- A breakdown lists the route's routines with their lanes, and its waits and runs add up to the
  delay. No run is shorter than its routine's cost, and no wait lasts until the value is written over.
- The reading that the timeline follows is carried by runs that its routines really make, and is as
  old as the chosen write's.
- A lane's load is its routines' costs over its period. It's overloaded exactly when it can't finish
  before its next turn, counting interruptions.
- Each routine and each lane ends as early as the order and the faster lanes allow. A lane runs its
  routines one at a time, in order, and each starts as early as it can.
- The list of backward pairs has every one, and nothing else. In a lane that isn't overloaded, each of
  them gets the value of exactly one cycle before, and every other reader in its writer's lane gets
  the same cycle's.
- Every routine is in exactly one place, even in an order that was read from an edited file, and
  moving one keeps the order of the others.
- The text of a saved file gives each lane its own routines, load, overload mark, end and backward
  pairs, and the delays of just the routes whose output it writes. It reads back as the same order.
- The check for figures that are out of date passes every saved file, and passes a file only if it reads
  as just what a save of its order would.
- Files are only written by a save, and after a save the order counts as saved only if it succeeded.
  The look at the file that `q` takes never saves.

The proofs stop at the figures and at the file's text. They take the routes as given, and don't cover
drawing, which could still panic, what the disk does, or which file a save may write over.

## What's only tested

Most of these use generated orders, with and without overloads, and a few extreme ones.

- That those rules add up to a real processor. Timings, overloads and delays are compared with a model
  that steps through every microsecond.
- That the screen shows the right figures. When each lane ends, each wait and run of a breakdown,
  every cell of the timeline and each stage of its playback are compared with the same model, at 80
  columns, and the timeline at three wider sizes too. The loads, the changes in the delays and the
  marks of backward pairs are worked out again from the order.
- That in the list of delays, a delay that grew is red, one that shrank is green, and the traced route
  alone is underlined. The other panels' colors aren't tested.
- Finding the routes from sensors to outputs.
- The keys. Selecting, moving, undoing, saving and quitting are compared with a plain model.
- That a save succeeds when it should, and that the file's text gets to the disk and back, including a
  crash or a power cut during a save, and two copies saving at once.
- That the title and `q` tell the truth about the file, after any mix of moves, undos and failed saves,
  and whether it has wrong figures, was changed, was removed or can't be read.
- That only `s` and `R` write, and that what something else wrote is replaced only by `R`, from a screen
  that has offered it, even if keys are typed in a burst. A save can't see a write in the instant before
  its own takes effect, unless that comes from another copy of this program.
