import ./samples { order_of }

test "points are drawn to scale, by whichever drawing places them" {
  order = order_of(["AB 25.4 .1", "AC 50.8 .1", "AE 101.6 .1"], ["ED 1 .01"])
  expect lay_out(order).stations.map(it => it.x) == [64, 257, 450, 643, 836]
}

test "points stay in order and apart, even when the figures don't" {
  order = order_of(["AB 100 .1", "AC 50 .1", "CD .01 0"], [])
  xs = lay_out(order).stations.map(it => it.x)
  for at in 1..xs.size { expect xs[at] - xs[at - 1] >= least_gap }
}

test "an empty order has a layout" { expect lay_out(Order()).width == 900 }

test "nothing in a lane overlaps anything else there" (spans: List<(u8, u8)>) {
  extents = spans.map(((left, width)) => (Int(left), Int(left) + width + 1))
  lanes = pack(extents)
  for a in 0..extents.size {
    for b in 0..a {
      expect lanes[a] != lanes[b] or extents[a].1 <= extents[b].0 or extents[b].1 <= extents[a].0
    }
  }
}
