// Checks that the workshop's figures leave room for the points in the order that they're listed.
//
// That order is itself a drawing, in which each point lies anywhere from 0 to 10 m beyond the last.
// So the figures disagree with it just when the two drawings together contradict each other.
import ./chains { Contradiction, Link, Part, distance, meets }
import ./length { Limits }
import ./order { Order, Point }

// The upper limit rules out no drawing. A dimension that spans a gap keeps it shorter than that,
// and a gap that none spans can be closed.
const any_gap = Limits { low: 0, high: length.longest }

// This part meets every workshop dimension, and has its points in the order that they're listed.
pub spec fn is_made_to(part: Part, order: Order) -> Bool {
  meets(part, order.links()) and every at in 1..order.points.size {
    0 <= distance(part, order.points[at - 1].id, order.points[at].id) <= length.longest
  }
}

// Returns the numbers of workshop dimensions that can't all be met with the points in their listed
// order, or none if a part can be made.
pub fn find_misfits(order: Order) -> List<Int>? {
  claim (result is none) == (any part: Part { is_made_to(part, order) })

  (links, points) = (order.links(), order.points)
  both = links + gaps(points)
  part = chains.sample_part(both, points.first()?.id else 0) catch found {
    prove every other: Part { not is_made_to(other, order) } by {
      chains.no_part_meets(other, both, found)
    }

    return found.steps.filter(step => links.has(step.link)).map(step => step.link.number)
  }

  // The gaps join every point to the first, so all of them have been placed.
  prove every at in 0..points.size { part.has(points[at].id) }
  none
}

fn gaps(points: [Point]) -> List<Link> {
  claim result.size == max(points.size - 1, 0)
  claim every at, gap in result {
    gap.left == points[at].id and gap.right == points[at + 1].id and gap.limits == any_gap
  }

  var links = List<Link>()
  for at in 1..points.size {
    links.push(Link { number: 0, left: points[at - 1].id, right: points[at].id, limits: any_gap })
  }

  links
}
