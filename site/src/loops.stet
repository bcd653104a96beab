// Finds the loops in a drawing. There's one wherever several chains join two points.
import ./chains { Contradiction, Link, Step }

// Returns a chain of earlier links between this one's two points, if it closes a loop.
fn rest_of_loop(links: [Link], at: Size) -> List<Step>? fails Contradiction {
  chains.tightest(links[..at], links[at].left, links[at].right)
}

// No two points are joined by more than one chain. Only a loop can contradict itself.
pub fn has_lone_chains(links: [Link]) -> Bool {
  for at in 0..links.size {
    if (rest_of_loop(links, at) catch _ { return false }) is not none { return false }
  }

  true
}

// Groups the links, by their places in the list, so that two are together just when some loop runs
// through both. No group's sizes bear on another's. A link that's in no loop is by itself.
pub fn groups_of(links: [Link]) -> List<List<Size>> fails Contradiction {
  var groups = List<List<Size>>()
  for at in 0..links.size {
    steps = rest_of_loop(links, at) else []
    var joined = List<Size>(), apart = List<List<Size>>()
    for group in groups {
      if group.any(other => steps.any(step => step.link.number == links[other].number)) {
        joined.extend(group)
      } else {
        apart.push(group)
      }
    }

    groups = apart + [(joined + [at]).sorted()]
  }

  groups
}
