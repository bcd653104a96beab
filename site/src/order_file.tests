import ./dimensions { Side, Span }
import ./notation
import ./samples { limits, mm, order_of, order_sized }
import ./sheet

test "an older file has no move, and allows none" {
  opened = read(
    `{"points": [{"id": 1, "name": "A"}, {"id": 2, "name": "B"}], "buyer": [], "workshop": [{"number": 1, "span": {"from": 1, "to": 2}, "drawn": {"nominal": 9000, "limits": {"low": 7000, "high": 9000}}, "tightened": {"low": 8000, "high": 9000}}]}`
  )
  expect opened.furthest == 0 and opened.links()[0].limits == limits("0.008", "0.009")
}

test "whichever value in a file is changed, what opens could have been typed, and can be worked on" {
  var made = order_of(["AB 25.4 .5", "BC 10 .1"], ["BA 1 .01"])
  made.tighten(1, limits("25", "25.8"))
  made.set_furthest(mm("0.5"))
  made.move_size(1, mm("0.1"))
  made.request_concession(1, limits(".98", "1.02", :inches))
  text = json.encode(made)
  expect read(text) == made

  odd = each(
    "0",
    "-1",
    "{Int.max_value()}",
    "{Int.min_value()}",
    `""`,
    `" "`,
    `"a"`,
    `" B"`,
    "null",
  )
  for at, byte in text.bytes {
    if byte != ':' { continue }
    end = text.bytes.skip(at, ascii_set_where(c => c != ',' and c != '}'))
    var opened = read("{text[..at]}:{odd}{text[end..]}") catch _ { continue }

    var typed = Order()
    for point in opened.points { typed.add_point(point.name) }
    expect opened.workshop.all(it => it.number > 0) and opened.buyer.all(it => it.number > 0)

    span = Span { from: opened.points[0].id, to: opened.add_point("F") }
    for side in Side.all {
      opened.add_dimension(side, span, notation.read_callout("99", "1", side.unit))
    }

    expect sheet.sheet_for(opened).requirements.size == 2
  }
}

test "a file at the limits opens, and one that's over any of them doesn't" {
  largest = order_sized(50, 100, 100)
  expect read(json.encode(largest)) == largest
  for over in [order_sized(51, 1, 1), order_sized(3, 101, 1), order_sized(3, 1, 101)] {
    expect read(json.encode(over)) fails BadFile.too_large
  }
}
