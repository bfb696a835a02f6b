# Notes

## Open questions about the spec

- **Should a file open if a figure isn't even of the right kind,** such as a delay of 10445.5, a load
  of 49.5001 or a pair that names no routine? Here it's refused, since it isn't in the file's format.

## Rules that must always hold

1. A routine sees only values that were written before it started, and of those, the newest.
2. A reported delay is the longest in the whole repeating pattern, in whole microseconds. No output
   ever uses an older reading, and some output uses one that old.
3. A lane that can't finish before its next turn is always marked as overloaded, and a lane that can
   never is.
4. Every backward pair is pointed out, and each really costs its value one whole cycle.
5. Moving a routine never loses one, doubles one or disturbs the order of the others.
6. A saved file opens to the order that was saved, and its delays and loads are that order's.
7. `q` leaves without asking only if the next start would show this order, and any file has that
   order's own figures. The title says "saved" only if that was so at the last look at the file, which
   is at the start, at a save and at `q`.
8. What something else has written since the file was opened or saved is replaced only by `R`, from a
   screen that offers it.
9. Nothing is written unless the engineer presses `s` or `R`.

## Other rules

- All lanes begin a turn together at time 0. A faster lane interrupts at once, and at no cost.
- A routine always takes the same time. It reads as it starts and writes in its last microsecond, so
  the routine that starts next sees the value.
- The controller has been running for a long time, so there are no start-up effects.
- A lane that ends at the very moment of its next turn is overloaded. An empty lane never is.
- A delay is the reading's age at a write of the output: from the start of the routine that read the
  sensor to the end of the one that wrote the output. A reading that's used for several writes counts
  until the last of them. The time that a change in the world waits to be read, and the time that an
  output is held, aren't counted.
- The routines are built in. Only their lanes and their order change.
- A route through an overloaded lane has no delay. It's shown as "overloaded" and saved as null. An
  overloaded order can still be saved.
- A lane's load is its own work over its period. When it "ends" counts interruptions too.
- Only two routines in the same lane can be a backward pair. A wait between lanes is just a wait.
- A delay's change is from the saved order, or from the built-in one until there's a file.
- Ctrl-C (exit code 130) or a signal drops unsaved moves.
- If the file holds what something else wrote, `s` is refused, and the title and the question at `q`
  then offer `R`. `s` does write a file that's missing, or that's back as this copy left it.
- `R` does nothing unless its offer has been drawn, so `sR` typed in one burst replaces nothing. On a
  screen that's too small for the title, only the question offers it, and under 36 by 8 nothing does.
- `R` replaces only the contents that were warned of. If there are others by then, it's refused and
  warns afresh. If the file is missing by then, or back as this copy left it, `R` saves as `s` would.
- `q` asks if the file isn't, byte for byte, as this copy last opened or saved it, and says whether it
  was changed, was removed or can't be read. One that has appeared counts as changed, and the question
  then offers `R`. The title keeps saying so until a save succeeds or another look finds otherwise.
- A save that fails or is refused says why, and the program stays open. If it came from the question
  at `q`, the question closes.
- After a save that fails or is refused, the file may hold anything. So no order counts as saved, even
  one that's undone to, until a save succeeds.
- The screen's figures are always worked out from the order. If any in the opened file isn't what a
  save would write, the title says "figures out of date" and `q` asks, until a save succeeds.
- Spacing, the order of fields, and 49.5 for 49.500 aren't differences. The order of a lane's delays or
  backward pairs is one. An end or a delay's time that's left out is read as null.
- A file that isn't a saved order, has an unknown field, lacks any other field or doesn't list each
  routine once is refused, with exit code 1.
- A file of over 1 MiB is neither opened nor replaced, and at `q` it counts as one that can't be read.
