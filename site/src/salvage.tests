import ./samples { limits, order_of }

fn named(instrument: Str) -> Order {
  var made = order_of(["AB 25.4 .5"], ["BA 1 .01"])
  made.set_details(order.Details { instrument })
  made.tighten(1, limits("25", "25.8"))
  made.request_concession(1, limits(".98", "1.02", :inches))
  made
}

fn three() -> List<Order> {
  [named("First"), named(`Second ]} {"details" 5½`), named("Third")]
}

fn shelf_of(orders: [Order], damaged: List<Text> = []) -> Shelf {
  Shelf { open: orders[0], others: orders[1..], damaged }
}

fn read(text: Str) -> Shelf { read_shelf(text, shelf_of([named("Stand-in")])) }

test "a whole shelf reads back as it was saved" {
  saved = Shelf { ..shelf_of(three(), damaged: ["Earlier"]), turn: 7 }
  expect read(json.encode(saved)) == saved
}

test "whichever order is damaged, the others open and its text joins what was kept before" {
  var rest = three()
  whole = json.encode(rest.remove(each(0..3)))
  broken = each(whole.replace(`"to":2`, `"to":9`), whole.replace("25800000", "99"), "null", "[]")
  saved = json.encode(shelf_of(three(), damaged: ["Earlier"]))
  expect read(saved.replace(whole, broken)) == shelf_of(rest, damaged: ["Earlier", broken])
}

test "an order with an unknown name in it opens, and its text is kept as well" {
  shelf = read(json.encode(shelf_of([named("First")])).replace(`"concession"`, `"confession"`))
  expect shelf.open.title() == "First" and shelf.damaged.size == 1
  expect shelf.damaged[0].replace("confession", "concession") == json.encode(named("First"))
}

test "if nothing can be read, it's all kept, and the stand-in opens" {
  text = each("", "\{", "null", "\{}", "Not JSON")
  expect read(text) == shelf_of([named("Stand-in")], damaged: [text])
}

// Every order whose text is still whole opens. Any other is among what's kept, unless the damage
// left it readable. `damage` is tried at each place in the saved text.
fn check_damage(damage: fn(Str, Int) -> Text) {
  saved = json.encode(shelf_of(three(), damaged: ["Earlier"]))
  for at in 0..saved.size {
    if saved.bytes[at] >= 128 { continue }
    text = damage(saved, at)
    shelf = read(text)
    (opened, kept) = ([shelf.open] + shelf.others, shelf.damaged.join(""))
    for order in three() {
      if text.contains(json.encode(order)) { expect opened.count(it => it == order) == 1 }
    }

    for word in ["First", "Second", "Third", "Earlier"] {
      is_there = opened.any(it => it.title().contains(word)) or kept.contains(word)
      expect is_there == text.contains(word)
    }
  }
}

test "wherever a byte is lost or spoiled, the untouched orders open and no other goes missing" {
  set_time_limit(120s)
  put = each("", "#", "\u{0}")
  check_damage((text, at) => "{text[..at]}{put}{text[at + 1..]}")
}

test "the same holds wherever the text is cut off" { check_damage((text, at) => "{text[..at]}") }

test "what's kept of a text that isn't JSON is all but the orders that opened" {
  [first, second, third] = three() else panic("there are three")
  broken = json.encode(second).replace(`"points":`, `"points:`)
  text = json.encode(shelf_of(three())).replace(json.encode(second), broken)
  expect read(text) == shelf_of([first, third], damaged: [
    `{"open":,"others":[` + broken + `,],"turn":0,"damaged":[],"took_leftovers":false}`,
  ])
}

test "a damaged shelf remembers whether it has taken in the leftovers" {
  took_leftovers = each(true, false)
  saved = json.encode(Shelf { ..shelf_of(three()), took_leftovers })
  text = each(saved.replace(`"to":2`, `"to":9`), saved.replace(`"others":`, `"others:`))
  expect read(text).took_leftovers == took_leftovers
}
