// The order that a first visit opens with. It has a dimension of each kind: two that pass, one that
// fails as tolerances add up, one that fails as 32 mm isn't 1¼ in, and one that nothing controls.
import ./dimensions { Side, Span }
import ./notation
import ./order { Details, Order }

pub fn forceps() -> Order {
  build() catch _ { panic("the example is a valid order") }
}

fn build() -> Order {
  var made = Order()
  made.set_details(Details {
    instrument: "Kelly forceps, 5½ in",
    reference: "Example 1042",
    buyer: "Lakeshore Surgical, Chicago",
    workshop: "Chenab Instruments, Sialkot",
  })

  tip = made.add_point("Tip")
  serrations = made.add_point("Serration end")
  pivot = made.add_point("Pivot")
  ratchet = made.add_point("Ratchet")
  ring_center = made.add_point("Ring center")
  ring_end = made.add_point("Ring end")

  for (side, from, to, distance, variation) in [
    (Side.workshop, tip, serrations, "24", "0.2"),
    (Side.workshop, tip, pivot, "38", "0.15"),
    (Side.workshop, pivot, ratchet, "70", "0.25"),
    (Side.workshop, ratchet, ring_end, "32", "0.2"),
    (Side.buyer, ring_end, tip, "5 1/2", ".040"),
    (Side.buyer, ring_end, serrations, "4.565", ".020"),
    (Side.buyer, ring_end, pivot, "4.015", ".020"),
    (Side.buyer, ring_end, ratchet, "1 1/4", ".010"),
    (Side.buyer, ring_end, ring_center, "1/2", ".015"),
  ] {
    made.add_dimension(
      side,
      Span { from, to },
      notation.read_callout(distance, variation, side.unit),
    )
  }

  made
}
