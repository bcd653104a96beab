import ./dimensions { Answer, Concession }
import ./example
import ./planning { figures, planned }
import ./samples { crile, limits, mm, order_of, order_sized }
import ./wording

fn with_furthest(take order: Order, furthest: Str) -> Order {
  order.set_furthest(mm(furthest))
  order
}

fn passing(order: Order) -> List<Int> {
  comparison.compare(order).findings
    .filter(it => it.verdict == :passes)
    .map(it => it.dimension.number)
}

fn requests(order: Order) -> List<Text> {
  order.buyer.filter_map(it => {
    asked = try it.concession
    "B{it.number} {wording.in_inches(it, asked.limits)} {asked.answer.name}"
  })
}

fn requested(order: Order) -> List<Int> {
  order.buyer.filter(it => it.concession is not none).map(it => it.number)
}

fn narrowest(order: Order) -> Int {
  order.workshop.map(it => it.limits().width()).min() else panic("there's a dimension")
}

fn open_numbers(order: Order) -> List<Int> {
  left_open(comparison.compare(order).findings).map(it => it.dimension.number)
}

test "each uncontrolled dimension gets its direct one, unless an earlier one has joined its points" {
  after = planned(order_of([], ["AB 1 .01", "AC 2 .01", "BC 1 .03", "DE 1 .02"]))
  expect figures(after) == ["25.40 ±0.25", "50.80 ±0.25", "25.40 ±0.50"]
  expect after.workshop.all(it => it.is_added) and comparison.compare(after).is_agreed()
}

test "a dimension that's left out gets the suggested concession, and no direct dimension" {
  after = planned(order_of(["AB 15 .1", "BC 15 .1"], ["AC 1 .01"]))
  expect after.workshop.size == 2 and open_numbers(after).is_empty()

  // The chain reaches 30.2 mm, which is 1.18898 in.
  expect after.buyer[0].concession == Concession { limits: limits(".99", "1.189", :inches) }
}

test "a concession that exists is never changed, even if it's no use" {
  var order = order_of(["AB 30 .1"], ["AB 1 .01"])
  order.request_concession(1, limits(".9", "1.1", :inches))
  order.record_answer(1, each(Answer.all), "Email")
  expect planned(order) == order and open_numbers(order) == [1]
}

test "what can be neither settled nor requested is left open" {
  // B1 is finer than the workshop can hold, and B2's worst case goes below zero.
  order = order_of(["CD 10 .1", "CE 10.03 .02"], ["AB 1 .0005", "DE 1 .01"])
  expect planned(order) == order and open_numbers(order) == [1, 2]

  full = order_sized(5, 100, 1)
  expect planned(full) == full and open_numbers(full) == [1]
}

test "there's no plan while the workshop lacks room" {
  expect plan_for(order_of(["AB 12.6 .1", "BC 12.6 .1", "AC 25.9 .5"], ["CA 1 .002"])) is none
}

test "the example is settled with one direct dimension, and no move or request" {
  after = planned(example.forceps())
  expect figures(after)[4..] == ["12.70 ±0.38"] and after.workshop.all(it => it.moved == 0)
  expect passing(after) == [1, 2, 3, 4, 5] and requests(after).is_empty()
  expect mm("0.184") <= narrowest(after) <= mm("0.204") and comparison.compare(after).is_agreed()
  expect after.workshop.all(it => it.limits().is_on(length.hundredth_mm))
}

test "the Crile forceps gets five passes and two requests" {
  var after = planned(crile())
  expect passing(after) == [1, 2, 4, 5, 7] and requested(after) == [3, 6]
  expect mm("0.046") <= narrowest(after) <= mm("0.066") and after.workshop[7].is_as_drawn()
  expect requests(after)[1] == "B6 0.500 +0.050/−0.010 in awaited"
  for number in [3, 6] {
    expect not comparison.compare(after).is_agreed()
    after.record_answer(number, :granted, "")
  }

  expect comparison.compare(after).is_agreed()
}

test "a dimension that passes is held, even at the cost of one with a lower number" {
  after = planned(remedies.tightened(crile(), crile().buyer[2]) else panic("B3 can be tightened"))
  expect passing(after).has(3) and requested(after) == [1, 6] and narrowest(after) >= mm("0.18")
}

test "the further the Crile's sizes can move, the more is settled" {
  for furthest in ["0.1", "0.635"] {
    expect requested(planned(with_furthest(crile(), furthest))) == [6]
  }

  just = planned(with_furthest(crile(), "0.636"))
  expect passing(just).size == 7 and just.workshop[7].limits() == limits("12.914", "12.954")
  expect just.workshop[..7].all(it => it.limits().is_on(length.hundredth_mm))

  free = planned(with_furthest(crile(), "1"))
  expect passing(free).size == 7 and narrowest(free) >= mm("0.185")
  expect requests(free).is_empty() and comparison.compare(free).is_agreed()
}

test "a kept dimension is left alone" {
  var order = with_furthest(example.forceps(), "0.25")
  order.set_kept(4, true)
  after = planned(order)
  expect after.workshop[3] == order.workshop[3] and passing(after) == [1, 2, 3, 5]
  expect requests(after) == ["B4 1.250 +0.018/−0.010 in awaited"]
  expect remedies.tightened(order, order.buyer[1])?.workshop[3] == order.workshop[3]
}

test "an earlier tightening is eased, unless it's kept" {
  var order = example.forceps()
  order.tighten(1, limits("23.98", "24.02"))
  expect planned(order).workshop[0].limits().width() >= mm("0.184")
  order.set_kept(1, true)
  expect planned(order).workshop[0] == order.workshop[0]
}

test "a move or a tightening that nothing needs is dropped" {
  var order = with_furthest(order_of(["AB 25.4 .1", "CD 10 .1"], ["AB 1 .01"]), "1")
  order.move_size(1, mm("0.1"))
  order.tighten(2, limits("9.9", "10.099"))
  expect figures(planned(order)) == ["25.40 ±0.10", "10.00 ±0.10"]
}

fn with_b4(answer: Answer) -> Order {
  var order = example.forceps()
  order.request_concession(4, limits("1.24", "1.268", :inches))
  order.record_answer(4, answer, "")
  order
}

test "an awaited or a granted concession is the target, and a refused one isn't" {
  awaited = planned(with_b4(:awaited))
  expect requests(awaited) == ["B4 1.250 +0.018/−0.010 in awaited"]
  expect passing(awaited) == [1, 2, 3, 5] and mm("0.234") <= narrowest(awaited) <= mm("0.254")

  granted = planned(with_b4(:granted))
  expect granted.workshop == awaited.workshop and comparison.compare(granted).is_agreed()

  refused = planned(with_b4(:refused))
  expect passing(refused).has(4) and requests(refused) == ["B4 1.250 +0.018/−0.010 in refused"]
}

test "each chain shares its own room, and a move is preferred to a tightening" {
  order = order_of(
    ["AB 12.7 .2", "BC 12.7 .2", "CD 25.4 .2", "DE 25.4 .2", "EF 32 .2", "FG 10 .2"],
    ["CA 1 .004", "EC 2 .010", "FE 1-1/4 .010"],
    points: 7,
  )
  after = planned(with_furthest(order, "0.5"))
  expect passing(after) == [1, 2, 3]
  expect after.workshop.map(it => it.limits().width())
    == ["0.1", "0.1", "0.25", "0.25", "0.4", "0.4"].map(mm)
  expect after.workshop.map(it => it.moved) == [0, 0, 0, 0, mm("-0.2"), 0]
  expect figures(after)[4..] == ["31.80 ±0.20", "10.00 ±0.20"]
}

test "the limits are in hundredths, even if the finest variation isn't" {
  // The buyer allows 25.374 to 25.438 mm.
  var order = order_of(["AB 25.4 .2"], ["AB 1 +.0015/-.001"])
  order.finest = mm("0.025")
  expect planned(order).workshop[0].limits() == limits("25.38", "25.43")
}

test "a long move by hand is shared out, though the plan's round figures are a little narrower" {
  // The buyer allows up to 51.054 mm, and W1 has been moved the whole 0.35 mm that's needed.
  var order = with_furthest(
    order_of(["AB 25.6 .1", "BC 25.6 .1", "DE 25.4 .5"], ["AC 2 .01", "DE 1 .01"]),
    "0.5",
  )
  order.move_size(1, mm("-0.35"))
  order.tighten(3, limits("25.146", "25.654"))
  expect planned(order).workshop.map(it => it.moved).sorted() == [mm("-0.18"), mm("-0.17"), 0]
}
