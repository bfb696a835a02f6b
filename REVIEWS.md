# Reviews

## 2027-01-09, at 1222e0e

**No bug found.** All of this was tried on the built program, on a terminal.

- 1,200 random orders and budgets, 438 of them overloaded, against a separate simulation of the
  processor. Every saved figure and every clearing agreed, and each order that the search chose
  qualified. No `f` and save took over 0.1 s. Random keys at sizes up to 400 by 90, and then `u`,
  always brought back the first order.
- Keys in bursts, after `q` and in the question, pastes, 60-digit budgets, 6,000 moves and undos, and
  resizing down to 1 by 1 with the field or the question open.
- Files that were empty, cut short, doubled, had a field twice, a byte-order mark or an odd name, were
  reached through links, or were replaced, removed or relinked while open. Of two copies saving at once,
  just one succeeded, 100 times. 200 kills around a save each left a whole file.

### For the owner to decide

NOTES.md or README.md allows the first four, and doesn't mention the last two.

1. **Clearing can more than double a route's response time, and `f` doesn't say so.** Open these lanes,
   with no budgets. 1 ms: Fuel dose, Crank decode. 10 ms: Fan control, Throttle drive, Heat model.
   100 ms: Lambda control, Spark timing, Air model, Torque demand, Injector drive, Knock detect, Pedal
   filter. `f` says "Cleared 3 backward pairs". Crank → Injector, which had no pair, goes from a delay of
   2,290 to 109,235, and from a response time of 102,290 to 209,235. The list shows the change, and `u`
   takes it back. The search would refuse such an order. Should clearing warn, or refuse too?
2. **One budget stops all the clearing, even of a pair that has nothing to do with it.** Budget 8 at
   30000, `f` twice, budget 8 at 15370, and `f`: nothing moves. Yet Space and Down mends the Pedal →
   Throttle pair, from 20,445 to 11,280, with route 8 still at 15,370. This bears on the open question
   in NOTES.md. Should `f` clear the pairs that it can?
3. **Pasting a new budget removes the old one.** With a budget of 30000, press `b`, paste 25000 and press
   Enter. The paste is ignored, so Enter on the empty field removes the budget, with no message. `u`
   brings it back. Should the field take pasted digits?
4. **Another program's write in the instant of a save is lost without a warning.** That happened to 6 of
   300 writes that were aimed within 3 ms of pressing `s`.
5. On a terminal whose Backspace sends Ctrl-H, it does nothing in the budget's field. Esc still cancels.
6. A save separates a file from its hard links, which keep the old order. Symbolic links are kept.
