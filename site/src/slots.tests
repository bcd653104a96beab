import ./samples { limits, mm, order_of }

fn slots_of(order: Order) -> List<Slot> {
  Frame.as_drawn(order)?.slots else panic("the workshop has room to spare")
}

test "windows grow from the middle of the drawn limits, and fill them" {
  slot = slots_of(order_of(["AB 10 +.15/-0"], []))[0]
  expect ["0.04", "0.05", "0.06", "0.15"].map(it => slot.window(mm(it))) == [
    limits("10.05", "10.09"), limits("10.05", "10.1"), limits("10.04", "10.1"),
    limits("10", "10.15"),
  ]
}

test "each window holds the last" (above: u8, below: u8, finest: u8) {
  var order = order_of(["AB 10 +.{Int(above).zero_pad(3)}/-.{Int(below).zero_pad(3)}"], [])
  order.finest = min(Int(finest), (Int(above) + below) / 2) * micron
  slot = slots_of(order)[0]
  var last = slot.core
  for width in slot.core.width()..=slot.home.width() by micron {
    window = slot.window(width)
    expect last.lies_within(window) and window.is_on(micron)
    last = window
  }

  expect last == slot.home
}

test "where two chains disagree, the loosest dimension is the one that's off center" {
  slots = slots_of(order_of(["AC 20.3 .5", "AB 10 .1", "BC 10 .1"], []))
  expect slots.map(it => it.core)
    == [limits("19.98", "20.02"), limits("9.98", "10.02"), limits("9.98", "10.02")]
}

test "a window can't be moved to figures that a drawing couldn't have, or at all if it's kept" {
  var order = order_of(["AB 1 .1", "BC 9999 .5", "CD 10 .1"], [])
  order.set_furthest(mm("2"))
  order.move_size(3, mm("1"))
  order.set_kept(3, true)
  expect slots_of(order).map(it => it.outermost())
    == [Limits { low: 0, high: mm("3.1") }, limits("9996.5", "10000"), limits("10.9", "11.1")]
}
