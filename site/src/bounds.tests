type Place = Int where 0 <= it <= 3
type Offset = Int where -2 <= it <= 2
data Drawn { left: Place, right: Place, least: Offset, extra: Place }

// Tries every way to place three points within six steps of a first.
fn solutions(bounds: [Bound]) -> List<List<Int>> {
  var found = List<List<Int>>()
  for code in 0..13 * 13 * 13 {
    places: List<Int> = [0, code % 13 - 6, code / 13 % 13 - 6, code / 169 - 6]
    if meets(places, bounds) { found.push(places) }
  }

  found
}

fn meets(places: [Int], bounds: [Bound]) -> Bool {
  bounds.all(it => it.least <= places[it.right] - places[it.left] <= it.most)
}

test "bounds leave just the places that trying every one finds" (drawn: [Drawn; 4]) {
  var bounds = List.filled_by(3, at => Bound { left: at, right: at + 1, least: -2, most: 2 })
  var leeway = Leeway.of(4, bounds) else panic("the points can coincide")
  var places = List.filled(4, 0)
  for it in drawn {
    bound = Bound { left: it.left, right: it.right, least: it.least, most: it.least + it.extra - 1 }
    if bound.left == bound.right { continue }
    can_be_met = not solutions(bounds + [bound]).is_empty()
    expect leeway.add(bound) == can_be_met and nudge(edit places, bounds + [bound]) == can_be_met
    expect Leeway.of(4, bounds + [bound]) == if can_be_met { some(leeway) } else { none }
    if can_be_met { bounds.push(bound) }
    expect meets(places, bounds)
  }

  sizes = solutions(bounds).map(it => it[3] - it[1])
  expect leeway.range(1, 3).low == sizes.min() and leeway.range(1, 3).high == sizes.max()
}

test "points that nothing joins can be any distance apart" {
  leeway = Leeway.of(3, [Bound { left: 0, right: 1, least: 5, most: 7 }]) else panic("it's met")
  expect leeway.range(1, 0) == Limits { low: -7, high: -5 }
  expect leeway.range(1, 2) == Limits { low: -endless, high: endless }
}
