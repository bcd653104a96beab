// Reads the saved orders one at a time if need be, so that damage to one doesn't hide the rest.
import json { Json, RawJson }
import ./order { Order }
import ./shelf { Shelf }

// What can't be read is among the result's `damaged`. If no order can be, it has the stand-in's.
pub fn read_shelf(text: Str, stand_in: Shelf) -> Shelf {
  json.decode_saved<Shelf>(text) catch _ {
    found = salvage(text)
    if found.orders.is_empty() {
      return Shelf {
        ..stand_in,
        damaged: stand_in.damaged + found.damaged,
        took_leftovers: found.took_leftovers,
      }
    }

    Shelf {
      open: found.orders[0],
      others: found.orders[1..],
      damaged: found.damaged,
      took_leftovers: found.took_leftovers,
    }
  }
}

// Earlier versions gave up on a saved text that had any damage, and started afresh. This adds what
// such texts hold, just once, so that what she then deletes or discards stays gone.
pub fn with_leftovers(take shelf: Shelf, texts: [Text]) -> Shelf {
  if shelf.took_leftovers { return shelf }
  for text in texts {
    // A text that they could read has been carried forward already.
    if json.try_decode<Shelf>(text) is not none { continue }
    found = salvage(text)
    shelf.others += found.orders.filter(it => it != shelf.open and not shelf.others.has(it))
    shelf.damaged += found.damaged.filter(it => not shelf.damaged.has(it))
  }

  Shelf { ..shelf, took_leftovers: true }
}

data Salvage { orders: List<Order> = [], damaged: List<Text> = [], took_leftovers: Bool = false }

// A saved Shelf, with its orders still unread.
data Frame {
  open: RawJson,
  others: List<RawJson> = [],
  turn: Int = 0,
  damaged: List<Text> = [],
  took_leftovers: Bool = false,
}

Frame is Json

fn salvage(text: Str) -> Salvage {
  // This is strict, or the orders under a damaged name such as "otherz" would be skipped and lost.
  frame = json.decode_strict<Frame>(text) catch _ { return cut_out_orders(text) }
  var found = Salvage { damaged: frame.damaged, took_leftovers: frame.took_leftovers }
  for saved in [frame.open] + frame.others { found.take_in(saved.text()) }
  found
}

// An order that has an unknown name in it opens, but its text is kept too, since that may be what's
// left of a tightening or a concession.
fn Salvage.take_in(edit self, text: Str) {
  claim @orders
    == old @orders + if json.try_decode<Order>(text) is some(order) { [order] } else { [] }
  claim @damaged == if is_whole(text) { old @damaged } else { old @damaged + [text] }

  if json.try_decode<Order>(text) is some(order) { @orders.push(order) }
  if not is_whole(text) { @damaged.push(text) }
}

fn is_whole(text: Str) -> Bool { whole_order(text) is not none }

fn whole_order(text: Str) -> Order? {
  json.decode_strict<Order>(text) catch _ { none }
}

// Every order is saved with this beginning. No name can hold it, since its quotes would be escaped.
const opening = `{"details"`

// One lost quote or bracket spoils the text as JSON, but not the orders on either side of it.
fn cut_out_orders(text: Str) -> Salvage {
  var orders = List<Order>(), rest = ""
  for at, piece in text.split_text(opening) {
    restored = if at == 0 { "{piece}" } else { "{opening}{piece}" }
    if leading_order(restored) is some((order, size)) {
      orders.push(order)
      rest.add(restored[size..])
    } else {
      rest.add(restored)
    }
  }

  Salvage { orders, damaged: [rest], took_leftovers: rest.contains(`"took_leftovers":true`) }
}

// Returns the order that the text begins with, and its size. An order ends with its last list.
fn leading_order(text: Str) -> (Order, Int)? {
  for size in 2..=text.size {
    if text.bytes[..size].ends_with("]}") and whole_order(text[..size]) is some(order) {
      return (order, size)
    }
  }

  none
}
