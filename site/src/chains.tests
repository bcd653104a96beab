fn link(number: Int, left: PointId, right: PointId, low: Int, high: Int) -> Link {
  Link { number, left, right, limits: Limits { low, high } }
}

fn numbers(steps: [Step]) -> List<Int> {
  steps.map(step => if step.is_forward { step.link.number } else { -step.link.number })
}

test "a chain may go back to a common datum, and out again" {
  links = [link(1, 0, 1, 39, 41), link(2, 0, 2, 98, 102), link(3, 2, 3, 19, 21)]
  steps = tightest(links, 1, 3) else panic("the points are joined")
  expect numbers(steps) == [-1, 2, 3]
  expect reach(steps) == -39 + 102 + 21
}

test "points that nothing joins have no chain" {
  expect tightest([link(1, 0, 1, 9, 11), link(2, 2, 3, 9, 11)], 0, 3) is none
  expect tightest([], 0, 1) is none
}

test "of two chains, each direction takes the one that's tighter for it" {
  links = [link(1, 0, 1, 9, 11), link(2, 1, 2, 9, 11), link(3, 0, 2, 19, 25)]
  expect tightest(links, 0, 2).map(steps => numbers(steps)) == some([1, 2])
  expect tightest(links, 2, 0).map(steps => numbers(steps)) == some([-3])
}

test "dimensions that don't add up are found, wherever they are" {
  links = [link(9, 7, 8, 1, 2), link(1, 0, 1, 9, 11), link(2, 1, 2, 9, 11), link(3, 0, 2, 23, 25)]
  found = find_contradiction(links) else panic("22 is less than 23")
  expect numbers(found.steps).sorted() == [-3, 1, 2]
  expect reach(found.steps) == -1
  expect tightest(links, 0, 1) fails Contradiction { .. }
  expect tightest(links, 0, 7) is none
}

test "dimensions that only just add up are no contradiction" {
  links = [link(1, 0, 1, 9, 11), link(2, 1, 2, 9, 11), link(3, 0, 2, 22, 25)]
  expect find_contradiction(links) is none
}

type Small = Int where 0 <= it <= 3
data Drawn { left: Small, right: Small, low: Small, width: Small }

// Tries every place for each of four points, and keeps the parts that meet the drawing.
fn every_part(links: [Link]) -> List<List<Int>> {
  var parts = List<List<Int>>()
  for b in -12..=12 {
    for c in -12..=12 {
      for d in -12..=12 {
        places = [0, b, c, d]
        if links.all(it => it.limits.has(places[it.right] - places[it.left])) { parts.push(places) }
      }
    }
  }

  parts
}

test "the worst case is that of the worst part that can really be made" (
  drawn: [Drawn; 5],
  count: Small,
) {
  set_time_limit(120s)
  links = drawn[..count + 2]
    .filter(it => it.left < it.right)
    .map(it => link(0, it.left, it.right, it.low, min(it.low + it.width, 4)))
  parts = every_part(links)
  expect parts.is_empty() == (find_contradiction(links) is not none)
  if parts.is_empty() { return }

  for end in 1..=3 {
    farthest = parts.map(places => places[end]).max()
    nearest = parts.map(places => places[end]).min()
    if tightest(links, 0, end) is some(steps) {
      expect farthest == reach(steps)
      expect nearest == tightest(links, end, 0).map(back => -reach(back))
    } else {
      // Three links can't spread over more than 12, so this point is free to slide.
      expect (farthest else 0) - (nearest else 0) > 12
    }
  }
}
