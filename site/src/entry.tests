import ./length
import ./samples { order_of }

// Otherwise pressing Save on an untouched form would change a limit, and drop what was agreed.
test "a form that's opened on a dimension reads back as that dimension" (
  unit: Unit,
  size: u16,
  a: i16,
  b: i16,
) {
  nominal = (Int(size) + 40_000) * unit.grain
  (low, high) = (nominal + min(a, b) * unit.grain, nominal + max(a, b) * unit.grain)
  drawn = Callout { nominal, limits: length.Limits { low, high } }
  span = Span { from: 4, to: 2 }
  expect Entry.of(span, drawn, unit).read(order_of([], []), unit) == :ready(span, drawn)
}
