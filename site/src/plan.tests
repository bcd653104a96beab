import ./dimensions { Concession }
import ./notation
import ./samples { limits, order_of, order_sized }

fn planned(order: Order) -> Order { plan_for(order) else panic("the figures can be right") }

fn figures(order: Order) -> List<Text> {
  order.workshop.map(it => notation.written(it.callout(), :mm))
}

fn open_numbers(order: Order) -> List<Int> {
  left_open(comparison.compare(order).findings).map(it => it.dimension.number)
}

test "each uncontrolled dimension gets its direct one, unless an earlier one has joined its points" {
  after = planned(order_of([], ["AB 1 .01", "AC 2 .01", "BC 1 .03", "DE 1 .02"]))
  expect figures(after) == ["25.40 ±0.25", "50.80 ±0.25", "25.40 ±0.50"]
  expect after.workshop.all(it => it.is_added) and comparison.compare(after).is_agreed()
}

test "a dimension that's left out gets the suggested concession, and no direct dimension" {
  after = planned(order_of(["AB 15 .1", "BC 15 .1"], ["AC 1 .01"]))
  expect after.workshop.size == 2 and open_numbers(after).is_empty()

  // The chain reaches 30.2 mm, which is 1.18898 in.
  expect after.buyer[0].concession == Concession { limits: limits(".99", "1.189", :inches) }
}

test "a concession that exists is never changed, even if it's no use" {
  var order = order_of(["AB 30 .1"], ["AB 1 .01"])
  order.request_concession(1, limits(".9", "1.1", :inches))
  order.record_answer(1, each(Answer.all), "Email")
  expect planned(order) == order and open_numbers(order) == [1]
}

test "what can be neither settled nor requested is left open" {
  // B1 is finer than the workshop can hold, and B2's worst case goes below zero.
  order = order_of(["CD 10 .1", "CE 10.03 .02"], ["AB 1 .0005", "DE 1 .01"])
  expect planned(order) == order and open_numbers(order) == [1, 2]

  full = order_sized(5, 100, 1)
  expect planned(full) == full and open_numbers(full) == [1]
}

test "there's no plan while the workshop lacks room" {
  expect plan_for(order_of(["AB 12.6 .1", "BC 12.6 .1", "AC 25.9 .5"], ["CA 1 .002"])) is none
}
