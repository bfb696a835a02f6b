import sim
import system { FakeDisk, FakeLog }
import ./order { Order }
import ./samples { order_with }

with Fs, Disk, FileInfo, FileControl = FakeDisk.new(), Log = FakeLog.new()

fn save_order(order: Order) {
  var file = Document.open("lanes.json")
  file.save(Plan { order })
}

test "whatever fails, the file holds a whole order, and the new one if the save succeeded" {
  save_order(Order.initial())
  newer = order_with([], [])
  is_saved = simulate(() => sim.with_crashes(() => {
    save_order(newer) catch _ { return false }
    true
  }))

  Disk.restart(Sim.below(9))
  found = Document.open("lanes.json").plan()?.order
  expect found == newer or (found == Order.initial() and not is_saved)
}

test "however earlier saves failed, the next one isn't refused for what they wrote" {
  var file = Document.open("lanes.json")
  simulate(
    () => for order in [order_with([], []), order_with([:crank_decode], [])] {
      file.save(Plan { order }) catch io.Error(_) {}
    }
  )

  file.save(Plan.initial())
  expect Document.open("lanes.json").plan() == Plan.initial()
}
