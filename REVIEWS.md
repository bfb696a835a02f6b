# Reviews

## 2027-01-09, at 1222e0e

**No bug found.** All of this was tried on the built program, on a terminal.

- 1,200 random orders and budgets, 438 of them overloaded, against a separate simulation of the
  processor. Every saved figure and every clearing agreed, and each order that the search chose
  qualified. No `f` and save took over 0.1 s. Random keys at sizes up to 400 by 90, and then `u`,
  always brought back the first order.
- Keys in bursts, after `q` and in the question, pastes, 60-digit budgets, 6,000 moves and undos, and
  resizing down to 1 by 1 with the field or the question open.
- Files that were empty, cut short, doubled, had a field twice, a byte-order mark or an odd name, were
  reached through links, or were replaced, removed or relinked while open. Of two copies saving at once,
  just one succeeded, 100 times. 200 kills around a save each left a whole file.

### For the owner to decide

NOTES.md or README.md allows the first four, and doesn't mention the last two.

1. **Clearing can more than double a route's response time, and `f` doesn't say so.** Open these lanes,
   with no budgets. 1 ms: Fuel dose, Crank decode. 10 ms: Fan control, Throttle drive, Heat model.
   100 ms: Lambda control, Spark timing, Air model, Torque demand, Injector drive, Knock detect, Pedal
   filter. `f` says "Cleared 3 backward pairs". Crank → Injector, which had no pair, goes from a delay of
   2,290 to 109,235, and from a response time of 102,290 to 209,235. The list shows the change, and `u`
   takes it back. The search would refuse such an order. Should clearing warn, or refuse too?
2. **One budget stops all the clearing, even of a pair that has nothing to do with it.** Budget 8 at
   30000, `f` twice, budget 8 at 15370, and `f`: nothing moves. Yet Space and Down mends the Pedal →
   Throttle pair, from 20,445 to 11,280, with route 8 still at 15,370. This bears on the open question
   in NOTES.md. Should `f` clear the pairs that it can?
3. **Pasting a new budget removes the old one.** With a budget of 30000, press `b`, paste 25000 and press
   Enter. The paste is ignored, so Enter on the empty field removes the budget, with no message. `u`
   brings it back. Should the field take pasted digits?
4. **Another program's write in the instant of a save is lost without a warning.** That happened to 6 of
   300 writes that were aimed within 3 ms of pressing `s`.
5. On a terminal whose Backspace sends Ctrl-H, it does nothing in the budget's field. Esc still cancels.
6. A save separates a file from its hard links, which keep the old order. Symbolic links are kept.

## 2027-01-09, a second review, at f0111b7

**No bug found.** This one looked where the first didn't, again on the built program, on a terminal.

- The screen itself, for 582 random orders, 170 of them overloaded, at 80 to 600 columns, against a
  separate simulation. Every delay, breakdown, response time, verdict and count of missed budgets agreed.
  So did the axis, lanes, carrying runs and caption of 6,668 timelines, half of them after `,` or `.`.
- README.md's "Try this", and 900 random keys in real time, mixing playback with edits and resizing.
- Four signals, Ctrl-C and a closed terminal, each while idle, playing, in the field and in the question.
  Ctrl-Z, with the file changed and the terminal resized before `fg`. Odd arguments and file names.
- Saves that fail: a write cut short, a read-only file or folder, an unreadable file, a folder that's
  missing, and a pipe, a folder or over 1 MiB in the file's place. Each gave a reason and kept the
  program open, and any old file was left as it was.
- About 60 files edited by hand: odd and huge numbers, escapes, deep nesting, merge markers and the form
  from before budgets. Each was opened or refused at once.
- Two copies replacing each other's file in turn, and saving, undoing and saving back to the same bytes.

### For the owner to decide

NOTES.md allows the first three, and doesn't mention the last two. The six points above still stand.

1. **Ctrl-C, a signal or a closed terminal drops unsaved work without a word.** Budget 8 at 30000, `f`
   three times, and Ctrl-C: the program ends, prints nothing, and keeps neither the budget nor the order.
   README.md doesn't mention this. Should Ctrl-C ask, as `q` does?
2. **When a save is refused, the work can't be saved anywhere else.** Two copies open one file, and the
   first saves. The second can only replace that order, unseen, or discard its own. After `R`, `u` doesn't
   bring the other order back. Both can be kept only by copying the file from outside first. Should `R`
   keep a copy, or should there be a way to save under another name?
3. **The budget's field skips a decimal point or a unit, and accepts what's left.** `b`, `1.5`, Enter sets
   15 µs, and `b`, `30ms`, Enter sets 30 µs. The field does show just the digits, but the lanes and the
   timeline are labeled in ms, so those are natural things to type. Should such a key be refused aloud?
4. **`u` can change which routine is grabbed.** With no file, press Space, Down, Space, Right, Space to
   grab Fan control. Then `u` and Left move Throttle drive to the 1 ms lane, and Fan control stays. The »
   does jump to Throttle drive, and another `u` takes the move back. Should `u` drop what's grabbed?
5. **A misspelled field is blamed on a newer version, and isn't named.** Change `"budgets"` to `"budget"`
   in a saved file. It's rightly refused, but with `"*": isn't known to this version of the program, so a
   newer one may have saved it`. README.md invites editing by hand. Should the message name the field?
