import ./samples { limits, order_of }

fn verdicts(order: Order) -> List<Verdict> { compare(order).findings.map(it => it.verdict) }

fn range_of(order: Order) -> Limits? { compare(order).findings[0].stack?.range }

test "a dimension from the other end collects the tolerance of both links" {
  order = order_of(["AB 38.1 +.1/-.2", "AD 139.7 +.3/-.05"], ["DB 4 .015"])
  expect range_of(order) == limits("101.45", "102.1")
  expect verdicts(order) == [:outside]
  expect compare(order).findings[0].excess() == some((-231_000, 119_000))
}

test "a range that just touches both limits passes, and a micron more on either side fails" {
  expect verdicts(order_of(["AB 25.4 .254"], ["AB 1 .01"])) == [:passes]
  expect verdicts(order_of(["AB 25.4 +.255/-.254"], ["AB 1 .01"])) == [:outside]
  expect verdicts(order_of(["AB 25.4 +.254/-.255"], ["AB 1 .01"])) == [:outside]
}

test "a range that would pass if the limit were rounded to the nearest micron fails" {
  // The buyer's upper limit is 25.5016 mm.
  expect verdicts(order_of(["AB 25.4 +.102/0"], ["AB 1 .004"])) == [:outside]
  expect verdicts(order_of(["AB 25.4 +.101/0"], ["AB 1 .004"])) == [:passes]
}

test "a narrow range in the wrong place fails" {
  expect verdicts(order_of(["AB 26 .01"], ["AB 1 .01"])) == [:outside]
}

test "a dimension with no chain is uncontrolled, even with a concession" {
  var order = order_of(["AB 10 .1", "CD 10 .1"], ["AD 1 .5"])
  order.request_concession(1, limits(".1", "5", :inches))
  order.record_answer(1, :granted, "")
  expect verdicts(order) == [:uncontrolled] and not compare(order).is_agreed()
}

test "a concession settles a dimension only if it's granted, and covers the range" {
  var order = order_of(["AB 25.4 .5"], ["AB 1 .01"])
  order.request_concession(1, limits(".98", "1.02", :inches))
  expect verdicts(order) == [:outside]
  order.record_answer(1, :granted, "")
  expect verdicts(order) == [:conceded] and compare(order).is_agreed()

  order.request_concession(1, limits(".98", "1.019", :inches))
  order.record_answer(1, :granted, "")
  expect verdicts(order) == [:outside]
}

test "two chains that each fail alone can pass together" {
  order = order_of(["AB 10 .1", "BC 15.2 .1", "AC 25.6 .3"], ["AC 1 .005"])
  expect range_of(order) == limits("25.3", "25.4")
  expect verdicts(order) == [:passes]
}

test "nothing passes on dimensions that contradict each other" {
  order = order_of(["AB 10 .1", "BC 10 .1", "AC 25.4 .1"], ["AC 1 .01", "AE 2 .01"])
  expect verdicts(order) == [:contradictory, :uncontrolled]
  expect compare(order).flaw is some(:contradiction(_))
}

test "points that are listed out of order are noticed, and hold up the agreement" {
  order = order_of(["AB 50.8 .1", "AD 25.4 .1"], ["AB 2 .01"])
  expect verdicts(order) == [:passes] and not compare(order).is_agreed()
  expect compare(order).flaw is some(:out_of_order(first, second))
    and (first.name, second.name) == ("B", "D")
}

test "an order with nothing to check isn't agreed" { expect not compare(Order()).is_agreed() }
