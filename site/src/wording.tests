import ./samples { limits, order_of }

fn explained(workshop: Str, buyer: Str) -> Text {
  explain(comparison.compare(order_of([workshop], [buyer])).findings[0])
}

test "limits are shown rounded inward, or exact if no micron lies between them" {
  expect in_mm(limits("1.614", "1.636", :inches)) == "40.996 to 41.554"
  expect in_mm(limits("1.0001", "1.0001", :inches)) == "25.40254 to 25.40254"
}

test "the smallest overrun still shows, and a margin is never overstated" {
  // The buyer's limits are 25.2984 and 25.5016 mm.
  expect explained("AB 25.4 +.102/0", "AB 1 .004").ends_with("still be 0.001 mm too long.")
  expect explained("AB 25.4 +0/-.2", "AB 1 .004").ends_with("still be 0.099 mm too short.")
  expect explained("AB 25.4 +.1/0", "AB 1 .004").ends_with("with 0.001 mm to spare.")
}

test "each limit names its own chain when there are two" {
  order = order_of(["AB 10 .1", "BC 15.2 .1", "AC 25.6 .3"], ["AC 1 .005"])
  expect comparison.compare(order).findings[0].stack.map(it => chain_text(it))
    == "W3 at least, W1 + W2 at most"
}

test "a contradiction names its dimensions, and how far apart they are" {
  order = order_of(["AB 10 .1", "BC 10 .1", "AC 25.4 .1"], [])
  expect comparison.find_flaw(order).map(it => explain_flaw(it))
    == "No part can meet W1, W2 and W3 at once: at best they miss by 5.10 mm. Check their figures, and the order of the points."
}

test "dimensions that don't fit the order of the points are named, and no others" {
  order = order_of(["BC 50.8 .1", "DE 9 .1", "AD 25.4 .1"], [])
  expect comparison.find_flaw(order).map(it => explain_flaw(it))
    == "No part can meet W1 and W3 with its points in the order that they're listed. Check their figures, and the order of the points."
}

fn headline_of(workshop: [Str], buyer: [Str]) -> Text {
  headline(comparison.compare(order_of(workshop, buyer)))
}

test "the headline says that all is settled only of an order that's agreed" {
  expect headline_of(["AB 25.4 .1"], ["AB 1 .01"]) == "Every buyer dimension is settled"
  expect headline_of(["AB 25.4 .1"], ["AB 1 .01", "AC 2 .01"])
    == "1 of 2 buyer dimensions breaks the order"
  expect headline_of(["AB 25.4 .1", "AC 10 .1"], ["AB 1 .01"])
    == "The workshop's figures need checking"
  expect headline_of(["AB 25.4 .1"], []) == "There's nothing to compare yet"
}
