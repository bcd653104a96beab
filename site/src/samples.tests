// Short ways for the tests to write an order.
import json
import ./dimensions { BuyerDimension, Side, Span, WorkshopDimension }
import ./length { Limits, Unit }
import ./notation
import ./order { Order, Point }

// The points are A, B, C and so on, whose ids count from 1. Each line reads like "AC 40 +0.2/-0.1".
pub fn order_of(workshop: [Str], buyer: [Str], points: Size = 5) -> Order {
  var made = Order()
  for at in 0..points { made.add_point("ABCDEFGHI"[at..at + 1]) }
  for line in workshop { add_line(edit made, :workshop, line) }
  for line in buyer { add_line(edit made, :buyer, line) }
  made
}

// The Crile forceps, on which six of the buyer's seven dimensions fail.
pub fn crile() -> Order {
  var made = order_of(
    [
      "AB 36 .2", "AC 41 .2", "CD 5.5 .1", "CE 11 .1", "DF 80 .3", "FG 6 .2", "GI 27.5 .2",
      "HI 13.75 .2",
    ],
    [
      "IA 6-1/4 1/32", "IB 4-7/8 1/32", "ID 4.47 .015", "IE 4-1/4 .020", "IF 1-5/16 1/64",
      "IH .5 .010", "CE .433 .005",
    ],
    points: 9,
  )
  for at, name in [
    "Tip", "Serration end", "Box front", "Pivot", "Box rear", "Ratchet", "Ring start",
    "Ring center", "Ring end",
  ] {
    made.rename_point(at + 1, name)
  }

  made
}

fn add_line(edit made: Order, side: Side, line: Str) {
  [ends, distance, variation] = line.words().list() else panic("a line has three words")
  span = Span { from: Int(ends[0] - 'A') + 1, to: Int(ends[1] - 'A') + 1 }
  made.add_dimension(side, span, notation.read_callout(distance, variation, side.unit))
}

// Reads millimeters, which may be negative.
pub fn mm(text: Str) -> Int {
  if text.strip_prefix("-") is some(rest) { -mm(rest) } else { notation.read_length(text, :mm) }
}

pub fn limits(low: Str, high: Str, unit: Unit = :mm) -> Limits {
  Limits { low: notation.read_distance(low, unit), high: notation.read_distance(high, unit) }
}

// An order of any size, as an earlier version could have saved it. Each dimension is an inch
// between two neighbors. The workshop's never reach the last point, which the buyer's begin at.
pub fn order_sized(points: Int, workshop: Int, buyer: Int) -> Order {
  (metric, inch) =
    (notation.read_callout("25.4", ".1", :mm), notation.read_callout("1", ".01", :inches))
  text = json.fill(
    `{"points": ?, "workshop": ?, "buyer": ?}`,
    List.filled_by(points, at => Point { id: at + 1, name: "P{at + 1}" }),
    List.filled_by(workshop, at => {
      from = at % (points - 2) + 1
      WorkshopDimension { number: at + 1, span: Span { from, to: from + 1 }, drawn: metric }
    }),
    List.filled_by(buyer, at => {
      from = points - at % (points - 1)
      BuyerDimension { number: at + 1, span: Span { from, to: from - 1 }, drawn: inch }
    }),
  )
  json.decode<Order>(text)
}
