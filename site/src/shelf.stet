// All of the orders that this browser keeps. One is always open.
import json { Json }
import ./order { Order }

// `turn` counts the times that a different order has been opened. The others have the latest first.
pub data Shelf { open: Order, others: List<Order> = [], turn: Int = 0 }
pub Shelf is Json

// An order in which nothing has been entered isn't worth keeping.
pub fn Shelf.add(edit self, take order: Order) {
  claim @open == order
  claim @others == (if old @open == Order() { old @others } else { [old @open] + old @others })

  previous = replace(edit @open, order)
  if previous != Order() { @others.insert(0, previous) }
  @turn += 1
}

pub fn Shelf.reopen(edit self, at: Int) { @add(@others.remove(at)) }

// The latest of the others takes its place, or else a blank one.
pub fn Shelf.delete_open(edit self) {
  @open = if @others.is_empty() { Order() } else { @others.remove(0) }
  @turn += 1
}
