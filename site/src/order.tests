import ./notation
import ./order_file { BadFile }
import ./samples { limits, mm, order_of, order_sized }

test "a point needs a name of its own" {
  var made = Order()
  tip = made.add_point(" Tip ")
  expect made.add_point("TIP") fails Refusal.name_taken
  expect made.add_point("  ") fails Refusal.blank_name
  made.rename_point(tip, "tip")
  expect made.points.map(it => it.name) == ["tip"]
}

test "a dimension's direction comes from the order of the points" {
  var made = order_of(["CA 40 .1"], [])
  expect made.links().map(it => (it.left, it.right)) == [(1, 3)]
  made.move_point(1, none)
  expect made.links().map(it => (it.left, it.right)) == [(3, 1)]
  made.move_point(1, 3)
  expect made.points.map(it => it.name).join("") == "BACDE"
}

test "a point takes its dimensions with it, and the rest keep their numbers" {
  var made = order_of(["AB 10 .1", "CB 10 .1", "CD 10 .1"], ["AD 1 .01", "BD 1 .01"])
  expect made.dimensions_at(2) == 3
  made.remove_point(2)
  expect made.workshop.map(it => it.number) == [3] and made.buyer.map(it => it.number) == [1]
  expect made.add_dimension(
    :workshop,
    Span { from: 1, to: 2 },
    made.workshop[0].drawn,
  ) fails Refusal.missing
}

test "tightening can't loosen either side" {
  var made = order_of(["AB 10 .1"], [])
  expect made.tighten(1, limits("9.899", "10")) fails Refusal.not_tighter
  expect made.tighten(1, limits("10", "10.101")) fails Refusal.not_tighter
  made.tighten(1, limits("9.95", "10.1"))
  expect made.links()[0].limits == limits("9.95", "10.1")
  made.tighten(1, limits("9.9", "10.1"))
  expect made.workshop[0].tightened is none
}

test "a move shifts the size and both limits, as far as the order allows either way" {
  var made = order_of(["AB 10 +.2/-.1"], [])
  expect made.move_size(1, mm("0.001")) fails Refusal.too_far(0)
  made.set_furthest(mm("0.25"))
  expect made.move_size(1, mm(each("0.251", "-0.251"))) fails Refusal.too_far(250_000)
  made.move_size(1, mm("-0.25"))
  expect made.workshop[0].callout() == notation.read_callout("9.75", "+.2/-.1", :mm)
  expect made.workshop[0].drawn == notation.read_callout("10", "+.2/-.1", :mm)
}

test "tightening goes by the moved limits, and goes along with the next move" {
  var made = order_of(["AB 10 .1"], [])
  made.set_furthest(mm("1"))
  made.move_size(1, mm("0.5"))
  expect made.tighten(1, limits("9.95", "10.05")) fails Refusal.not_tighter
  made.tighten(1, limits("10.45", "10.6"))
  made.move_size(1, mm("-1"))
  expect made.links()[0].limits == limits("8.95", "9.1")
}

test "a size can't be moved to figures that a drawing couldn't have" {
  var made = order_of(["AB 1 .1", "BC 1 +.3/+.2", "CD 9999 .5"], [])
  made.set_furthest(mm("5"))
  for (number, last, next) in [(1, "-0.9", "-0.901"), (2, "-0.999", "-1"), (3, "0.5", "0.501")] {
    made.move_size(number, mm(last))
    expect made.move_size(number, mm(next)) fails Refusal.cannot_be_drawn
  }
}

test "the furthest can't go below a move in force, in an edit or in a file" {
  var made = order_of(["AB 10 .1", "BC 10 .1", "CD 10 .1"], [])
  made.set_furthest(mm("0.5"))
  for number, moved in ["0.3", "0.2", "-0.25"] { made.move_size(number + 1, mm(moved)) }
  expect made.set_furthest(mm("0.2")) fails Refusal.moved_further([1, 3])
  made.set_furthest(mm("0.3"))

  text = json.encode(made)
  expect order_file.read(text) == made
  expect order_file.read(
    text.replace(`"furthest":300000`, `"furthest":299000`)
  ) fails BadFile.not_an_order
}

test "correcting or restoring a dimension drops its move, and saving it unchanged doesn't" {
  var made = order_of(["AB 10 .1"], [])
  (span, drawn) = (made.workshop[0].span, made.workshop[0].drawn)
  made.set_furthest(mm("1"))
  made.move_size(1, mm("0.5"))
  made.tighten(1, limits("10.45", "10.6"))
  made.correct_dimension(:workshop, 1, span, drawn)
  expect made.links()[0].limits == limits("10.45", "10.6")

  if each(true, false) {
    made.restore(1)
  } else {
    made.correct_dimension(:workshop, 1, Span { from: 1, to: 3 }, drawn)
  }

  expect made.workshop[0].callout() == drawn
}

test "a kept dimension can still be changed by hand, and stays kept" {
  var made = order_of(["AB 10 .1"], [])
  made.set_kept(1, true)
  made.set_furthest(mm("1"))
  made.move_size(1, mm("0.5"))
  made.tighten(1, limits("10.45", "10.6"))
  made.restore(1)
  made.correct_dimension(:workshop, 1, Span { from: 1, to: 3 }, made.workshop[0].drawn)
  expect made.workshop[0].is_kept
}

test "a concession counts only while it's granted, and a new request needs a new answer" {
  var made = order_of([], ["AB 1 .01"])
  (drawn, wider) = (limits(".99", "1.01", :inches), limits(".98", "1.01", :inches))
  expect made.request_concession(1, drawn) fails Refusal.not_wider
  expect made.request_concession(1, limits("1", "1.1", :inches)) fails Refusal.not_wider

  made.request_concession(1, wider)
  expect made.buyer[0].agreed_limits() == drawn
  made.record_answer(1, :refused, "")
  expect made.buyer[0].agreed_limits() == drawn
  made.record_answer(1, :granted, "Email")
  expect made.buyer[0].agreed_limits() == wider
  made.request_concession(1, limits(".9", "1.1", :inches))
  expect made.buyer[0].agreed_limits() == drawn
}

test "changing a dimension drops what was agreed for it, and saving it unchanged doesn't" {
  var made = order_of(["AB 25 .1"], ["AB 1 .01"])
  made.tighten(1, limits("25", "25.1"))
  made.request_concession(1, limits(".98", "1.01", :inches))
  before = copy made
  span = Span { from: 1, to: 2 }

  made.correct_dimension(:workshop, 1, span, before.workshop[0].drawn)
  made.correct_dimension(:buyer, 1, span, before.buyer[0].drawn)
  expect made == before

  made.correct_dimension(:workshop, 1, span, notation.read_callout("25", ".2", :mm))
  made.correct_dimension(:buyer, 1, Span { from: 1, to: 3 }, before.buyer[0].drawn)
  expect made.workshop[0].tightened is none and made.buyer[0].concession is none
}

test "a granted concession goes when only the buyer's size or variation is corrected" {
  var made = order_of([], ["AB 1 .01", "AC 2 .01"])
  for number in [1, 2] {
    made.request_concession(number, limits(".5", "2.5", :inches))
    made.record_answer(number, :granted, "Email")
  }

  other = copy made.buyer[1]
  (distance, variation) = each(("1.1", ".01"), ("1", ".005"))
  drawn = notation.read_callout(distance, variation, :inches)
  made.correct_dimension(:buyer, 1, Span { from: 1, to: 2 }, drawn)
  expect made.buyer[0].concession is none and made.buyer[0].agreed_limits() == drawn.limits
  expect made.buyer[1] == other
}

test "a saved order reads back, unless it has been made to break a rule" {
  var made = order_of(["AB 10 .1"], ["BA 1 .01"])
  made.tighten(1, limits("9.95", "10.05"))
  text = json.encode(made)
  expect json.try_decode<Order>(text) == made
  expect json.try_decode<Order>(text.replace("10050000", "10200000")) is none
  expect json.try_decode<Order>(text.replace(`"from":2`, `"from":9`)) is none
  expect json.try_decode<Order>(text.replace(`"id":3`, `"id":4`)) is none
  expect json.try_decode<Order>("\{}") is none
}

// B1 to B3 have concessions that are granted, refused and awaited, and B4 has none.
fn answered_under(details: Details) -> Order {
  var made = order_of([], ["AB 1 .01", "AC 2 .01", "AD 2 .01", "AE 2 .01"])
  made.set_details(details)
  for at, answer in [Answer.granted, :refused, :awaited] {
    made.request_concession(at + 1, limits(".5", "2.5", :inches))
    made.record_answer(at + 1, answer, "Email")
  }

  made
}

fn with_name(name: Str, is_buyer: Bool) -> Details {
  if is_buyer { Details { buyer: name } } else { Details { reference: name } }
}

test "another buyer or order number, or none, takes back every answer and nothing else" {
  is_buyer = each(true, false)
  (was, now) = each(
    ("PO 7", "PO 8"),
    ("PO 7", "PO 77"),
    ("PO 7", "PO-7"),
    ("PO 7", ""),
    ("PO 7", "\u{A0}"),
    ("Muller", "Müller"),
    ("خریدار", "کارخانہ"),
  )
  var made = answered_under(with_name(was, is_buyer))
  expect made.set_details(with_name(now, is_buyer)) == [1, 2]

  awaited = Concession {
    limits: limits(".5", "2.5", :inches),
    answer: :awaited,
    reference: "Email",
  }

  expect made.buyer.map(it => it.concession) == [some(awaited), some(awaited), some(awaited), none]
  expect made.set_details(with_name(was, is_buyer)).is_empty()
    and made.buyer[0].concession == awaited
}

test "filling in a blank, or changing only capitals or spacing, keeps the answers" {
  is_buyer = each(true, false)
  (was, now) = each(
    ("", "PO 7"),
    ("\u{A0}", "PO 7"),
    ("PO 7", "po  7"),
    ("PO 7", "PO7"),
    ("PO 7", "PO\u{A0}7"),
    ("Müller", "MÜLLER"),
    ("Weiß", "WEISS"),
  )
  before = answered_under(with_name(was, is_buyer))
  var made = copy before
  expect made.set_details(with_name(now, is_buyer)).is_empty() and made.buyer == before.buyer
  expect made.details == with_name(now, is_buyer)
}

test "an order grows to 50 points and 100 dimensions on each drawing, and no further" {
  var made = order_sized(49, 99, 99)
  (span, side) = (Span { from: 1, to: 2 }, each(Side.workshop, :buyer))
  drawn = notation.read_callout("1", ".1", side.unit)
  made.add_point("Last")
  made.add_dimension(side, span, drawn)

  full = copy made
  expect made.add_point("More") fails Refusal.points_full
  expect made.add_dimension(side, span, drawn) fails Refusal.drawing_full
  expect made == full and Side.all.filter(it => made.is_full(it)) == [side]
}
