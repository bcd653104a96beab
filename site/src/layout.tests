import ./samples { order_of, order_sized }

test "points are drawn to scale, by whichever drawing places them" {
  order = order_of(["AB 25.4 .1", "AC 50.8 .1", "AE 101.6 .1"], ["ED 1 .01"])
  expect lay_out(order).stations.map(it => it.x) == [64, 257, 450, 643, 836]
}

test "points stay in order and apart, even when the figures don't" {
  order = order_of(["AB 100 .1", "AC 50 .1", "CD .01 0"], [])
  xs = lay_out(order).stations.map(it => it.x)
  for at in 1..xs.size { expect xs[at] - xs[at - 1] >= least_gap }
}

test "an empty order has a layout" { expect lay_out(Order()).width == 900 }

test "nothing in a lane overlaps anything else there" (spans: List<(u8, u8)>) {
  extents = spans.map(((left, width)) => (Int(left), Int(left) + width + 1))
  lanes = pack(extents)
  for a in 0..extents.size {
    for b in 0..a {
      expect lanes[a] != lanes[b] or extents[a].1 <= extents[b].0 or extents[b].1 <= extents[a].0
    }
  }
}

test "a diagram that fits the paper is laid out as it is on the screen" {
  order = order_of(["AB 25.4 .1", "AC 50.8 .1", "AE 101.6 .1"], ["ED 1 .01"])
  expect lay_out_for_paper(order) == [lay_out(order)]
}

test "on paper, each part fits a page and has every point, and each dimension is in just one" {
  order = order_sized(each(3, 19, 50), each(0, 31, 100), each(0, 1, 100))
  parts = lay_out_for_paper(order)
  for part in parts {
    expect part.width == 900 and part.height <= tallest_on_paper
    expect part.stations.map(it => it.id) == order.points.map(it => it.id)
    for at in 1..part.stations.size { expect part.stations[at].x - part.stations[at - 1].x >= 11 }
  }

  expect parts.flat_map(it => it.buyer).map(it => it.number) == order.buyer.map(it => it.number)
  expect parts.flat_map(it => it.workshop).map(it => it.number)
    == order.workshop.map(it => it.number)
}
