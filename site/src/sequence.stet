// Checks that the workshop's figures allow the points in the order that they're listed, and leave
// the workshop room to work.
//
// That order is itself a drawing, in which each point lies anywhere from 0 to 10 m beyond the last.
// So the figures disagree with it just when the two drawings together contradict each other.
import ./chains { Contradiction, Link, Part, PointId, distance, meets }
import ./length { Limits }
import ./order { Order, Point }

// The upper limit rules out no drawing. A dimension that spans a gap keeps it shorter than that,
// and a gap that none spans can be closed.
const any_gap = Limits { low: 0, high: length.longest }

// This part meets every workshop dimension, and has its points in the order that they're listed.
pub spec fn is_made_to(part: Part, order: Order) -> Bool {
  meets(part, order.links()) and every at in 1..order.points.size {
    0 <= distance(part, order.points[at - 1].id, order.points[at].id) <= length.longest
  }
}

// Returns the numbers of workshop dimensions that can't all be met with the points in their listed
// order, or none if a part can be made.
pub fn find_misfits(order: Order) -> List<Int>? {
  claim (result is none) == (any part: Part { is_made_to(part, order) })

  (links, points) = (order.links(), order.points)
  both = links + gaps(points)
  part = chains.sample_part(both, points.first()?.id else 0) catch found {
    prove every other: Part { not is_made_to(other, order) } by {
      chains.no_part_meets(other, both, found)
    }

    return found.steps.filter(step => links.has(step.link)).map(step => step.link.number)
  }

  // The gaps join every point to the first, so all of them have been placed.
  prove every at in 0..points.size { part.has(points[at].id) }
  none
}

// A dimension's room is the range that it takes over all parts that are made to the order. The
// workshop needs twice the finest variation that it can hold.
pub spec fn has_room(order: Order, link: Link) -> Bool {
  any long: Part, short: Part {
    is_made_to(long, order)
      and is_made_to(short, order)
      and distance(long, link.left, link.right) - distance(short, link.left, link.right)
        >= 2 * order.finest
  }
}

// A part can be made, and every workshop dimension has as much room as the workshop needs.
pub spec fn is_workable(order: Order) -> Bool {
  (any part: Part { is_made_to(part, order) })
    and (every link in order.links() { has_room(order, link) })
}

// Returns the workshop dimensions that lack room.
pub fn find_cramped(order: Order) -> List<Link> {
  proved require any part: Part { is_made_to(part, order) }
  claim every link: Link {
    result.has(link) == (order.links().has(link) and not has_room(order, link))
  }

  stretched = order.points.map(point => stretched_from(order, point.id))
  links = order.links()
  var cramped = List<Link>()
  for at, link in links {
    invariant every seen: Link {
      cramped.has(seen) == (links[..at].has(seen) and not has_room(order, seen))
    }

    if lacks_room(order, link, stretched) { cramped.push(link) }
  }

  cramped
}

// A dimension is longest on the part that's stretched from its near end, and shortest on the one
// that's stretched from its far end.
fn lacks_room(order: Order, link: Link, stretched: [Part]) -> Bool {
  proved require stretched.size == order.points.size
  proved require every at, point in order.points { is_stretched(stretched[at], order, point.id) }
  claim result == not has_room(order, link)

  long = stretched[order.place_of(link.left) else panic("a dimension begins at a point")]
  short = stretched[order.place_of(link.right) else panic("a dimension ends at a point")]
  measure(long, link) - measure(short, link) < 2 * order.finest
}

fn measure(part: Part, link: Link) -> Int {
  (left, right) = (part.get(link.left), part.get(link.right))
  (right else panic("every point is placed")) - (left else panic("every point is placed"))
}

// This part is made to the order, and has every point as far beyond `start` as any such part does.
spec fn is_stretched(part: Part, order: Order, start: PointId) -> Bool {
  is_made_to(part, order) and every other: Part, end: PointId {
    if is_made_to(other, order) and part.has(end) {
      distance(other, start, end) <= distance(part, start, end)
    }
  }
}

fn stretched_from(order: Order, start: PointId) -> Part {
  proved require order.points.any(point => point.id == start)
  claim is_stretched(result, order, start)

  points = order.points
  part = chains.sample_part(order.links() + gaps(points), start) catch _ {
    panic("a part can be made")
  }

  prove every at in 0..points.size { part.has(points[at].id) == part.has(points[0].id) }
  part
}

fn gaps(points: [Point]) -> List<Link> {
  claim result.size == max(points.size - 1, 0)
  claim every at, gap in result {
    gap.left == points[at].id and gap.right == points[at + 1].id and gap.limits == any_gap
  }

  var links = List<Link>()
  for at in 1..points.size {
    links.push(Link { number: 0, left: points[at - 1].id, right: points[at].id, limits: any_gap })
  }

  links
}
