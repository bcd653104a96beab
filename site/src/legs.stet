// Finds chains among bounds, for the searches that know everything by its place in a list. The
// bounds are searched as a drawing of their own, and each step comes back as a place.
import ./bounds { Bound }
import ./chains { Contradiction, Link, Step }

// The bound at this place in the list, crossed in one direction or the other.
pub data Leg { at: Size, is_forward: Bool }

// As on any drawing, its dimensions are numbered from 1.
pub type Drawing { links: List<Link> }

pub fn Drawing.of(bounds: [Bound]) -> Drawing {
  links = List.filled_by(bounds.size, at => {
    bound = bounds[at]
    Link { number: at + 1, left: bound.left, right: bound.right, limits: bound.limits() }
  })

  Drawing { links }
}

fn leg_of(step: Step) -> Leg {
  Leg { at: step.link.number - 1, is_forward: step.is_forward }
}

// Returns the chain from `start` to `end` that reaches least far, or none if no chain joins them.
pub fn Drawing.tightest(self, start: Size, end: Size) -> List<Leg>? fails Contradiction {
  (try chains.tightest(@links, start, end)).map(leg_of)
}

// Returns a loop of bounds that can't all be met, if there is one.
pub fn Drawing.impossible_loop(self) -> List<Leg>? {
  (try chains.find_contradiction(@links)).steps.map(leg_of)
}
