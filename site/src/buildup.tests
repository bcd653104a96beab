import ./samples { limits, order_of }

fn stack_of(order: Order) -> Stack {
  comparison.compare(order).findings[0].stack else panic("the points are joined")
}

test "each bar adds one link's variation, and a subtracted link's is turned round" {
  order = order_of(["AB 40 +.1/-.2", "AD 140 +.3/0"], ["DB 4 .015"])
  expect bars(order, stack_of(order)) == [
    Bar { label: "− W1", range: limits("99.9", "100.2") },
    Bar { label: "+ W2", range: limits("99.9", "100.5") },
  ]
}

test "a later link is held at its size, or at its nearer limit if the size lies outside them" {
  order = order_of(["AB 10 .1", "BC 20 +.3/-.1", "CE 30 -.1/-.2", "DE 5 +.2/+.15"], ["AD 2 .015"])
  expect bars(order, stack_of(order)) == [
    Bar { label: "+ W1", range: limits("54.65", "54.85") },
    Bar { label: "+ W2", range: limits("54.55", "55.15") },
    Bar { label: "+ W3", range: limits("54.45", "55.15") },
    Bar { label: "− W4", range: limits("54.4", "55.15") },
  ]
}

test "with two chains, each column of terms adds up to its own limit" {
  order = order_of(["AB 10 .1", "BC 15.2 .1", "AC 25.6 .3"], ["AC 1 .005"])
  expect terms(order, stack_of(order)).map(it => (it.dimension.number, it.shortest, it.longest))
    == [(1, none, some(10_100_000)), (2, none, some(15_300_000)), (3, some(25_300_000), none)]
  expect bars(order, stack_of(order)).map(it => it.range) == [limits("25.3", "25.4")]
}
