# Notes

## Open questions about the spec

- **Is a lane that finishes at the very moment of its next turn overloaded?** Here it is, since that
  isn't "before", and it has nothing to spare.
- **Which delay is meant?** Here it's the age of the reading behind a write of the output: from the
  start of the routine that read the sensor to the end of the one that wrote the output. A reading
  that's used for several writes counts until the last of them. The time that a change in the world
  waits to be read, and the time that an output is held, aren't counted.
- **Can the engineer change the routines themselves?** Here they can't. The controller is built in,
  and only the lanes and the order change.
- **Should a file that was edited by hand count as saved?** Here it does. The screen's figures are
  right, but the file keeps its old delays and loads until `s` is pressed, and `q` doesn't ask.
- **Should replacing what something else wrote take a key of its own?** Here a second `s` does it,
  so a double tap leaves no time to read the warning.
- **Should `q` look at the file first?** Here it doesn't. If something else replaces or removes the
  file after a save, the title still says "saved" and `q` doesn't ask.

## Rules that must always hold

1. A routine sees only values that were written before it started, and of those, the newest.
2. A reported delay is the longest in the whole repeating pattern, in whole microseconds. No output
   ever uses an older reading, and some output uses one that old.
3. A lane that can't finish before its next turn is always marked as overloaded, and a lane that can
   never is.
4. Every backward pair is pointed out, and each really costs its value one whole cycle.
5. Moving a routine never loses one, doubles one or disturbs the order of the others.
6. A saved file opens to the order that was saved, and its delays and loads are that order's.
7. An order is called saved, and `q` doesn't ask, only if the next start would show it. The program
   looks at the file only when it starts or saves, so a later change by something else isn't seen.

## Other rules

- All lanes begin a turn together at time 0. A faster lane interrupts at once, and at no cost.
- A routine always takes the same time. It reads as it starts and writes in its last microsecond, so
  the routine that starts next sees the value.
- The controller has been running for a long time, so there are no start-up effects.
- An empty lane is never overloaded.
- A route through an overloaded lane has no delay. It's shown as "overloaded" and saved as null. An
  overloaded order can still be saved.
- A lane's load is its own work over its period. When it "ends" counts interruptions too.
- Only two routines in the same lane can be a backward pair. A wait between lanes is just a wait.
- A delay's change is from the saved order, or from the built-in one until there's a file.
- Nothing is saved unless the engineer asks. Ctrl-C (exit code 130) or a signal drops unsaved moves.
- If something else has changed the file, the first save is refused with a warning, and the next
  replaces it. Until then the title, and the question at `q`, keep that warning in sight.
- A save that fails says why, and the program stays open.
- After a save that fails or is refused, the file may hold anything. So no order counts as saved, even
  one that's undone to, until a save succeeds.
- Only the order is read from a file, and its figures are worked out again. A file that isn't a saved
  order, has an unknown field, lacks a figure or doesn't list each routine once is refused, with exit
  code 1.
- A file of over 1 MiB is neither opened nor replaced.
