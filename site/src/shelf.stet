// All of the orders that this browser keeps. One is always open.
import json { Json }
import ./order { Order }

// `turn` counts the times that a different order has been opened. The others have the latest first.
// `damaged` has the saved texts that couldn't be read as orders. `took_leftovers` is set once the
// texts that earlier versions gave up on have been taken in.
pub data Shelf {
  open: Order,
  others: List<Order> = [],
  turn: Int = 0,
  damaged: List<Text> = [],
  took_leftovers: Bool = false,
}

pub Shelf is Json

// An order in which nothing has been entered isn't worth keeping.
pub fn Shelf.add(edit self, take order: Order) {
  claim @open == order and @damaged == old @damaged
  claim @others == (if old @open == Order() { old @others } else { [old @open] + old @others })

  previous = replace(edit @open, order)
  if previous != Order() { @others.insert(0, previous) }
  @turn += 1
}

pub fn Shelf.reopen(edit self, at: Int) {
  require 0 <= at < @others.size
  claim @open == (old @others)[at] and @damaged == old @damaged

  // The order that was open is kept, unless it's blank, and so is every other.
  claim @others
    == (if old @open == Order() { [] } else { [old @open] })
      + (old @others)[..at]
      + (old @others)[at + 1..]

  @add(@others.remove(at))
}

// The latest of the others takes its place, or else a blank one.
pub fn Shelf.delete_open(edit self) {
  claim @damaged == old @damaged
  claim if (old @others).is_empty() {
    @open == Order() and @others.is_empty()
  } else {
    [@open] + @others == old @others
  }

  @open = if @others.is_empty() { Order() } else { @others.remove(0) }
  @turn += 1
}

// Only these texts go, since more may have been found after the inspector was asked.
pub fn Shelf.discard(edit self, texts: [Text]) {
  claim self == Shelf { ..old self, damaged: @damaged }
  claim every text: Text {
    @damaged.has(text) == ((old @damaged).has(text) and not texts.has(text))
  }

  @damaged.retain(text => not texts.has(text))
}
