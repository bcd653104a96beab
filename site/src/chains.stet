// Finds the chain of workshop dimensions between two points, and its worst case.
//
// Most drawings join two points by just one chain. If there are several, a part has to meet them
// all, so the tightest one sets the worst case. That makes this a search for shortest paths, where
// going toward the far end costs a dimension's upper limit and coming back earns its lower one.
import ./length { Limits }

pub type PointId = Int

// A workshop dimension. `right` lies beyond `left` by a distance within `limits`.
pub data Link { number: Int, left: PointId, right: PointId, limits: Limits }

// A link that's crossed in one direction or the other.
pub data Step { link: Link, is_forward: Bool }

pub fn Step.from(self) -> PointId {
  if @is_forward { @link.left } else { @link.right }
}

pub fn Step.to(self) -> PointId {
  if @is_forward { @link.right } else { @link.left }
}

// The farthest that this step can carry toward the far end, which is negative if it goes back.
pub fn Step.most(self) -> Int {
  if @is_forward { @link.limits.high } else { -@link.limits.low }
}

pub fn Step.reversed(self) -> Step { Step { link: @link, is_forward: not @is_forward } }

// The farthest that these steps can carry, all told.
pub spec fn travel(steps: [Step]) -> Int {
  steps.sum(step => if step.is_forward { step.link.limits.high } else { -step.link.limits.low })
}

// The least that they can carry.
pub spec fn least_travel(steps: [Step]) -> Int {
  steps.sum(step => if step.is_forward { step.link.limits.low } else { -step.link.limits.high })
}

pub fn reach(steps: [Step]) -> Int {
  claim result == travel(steps)

  var total = 0
  for step in steps { total += step.most() }
  total
}

// These steps are the drawing's own, and lead from `start` to `end` without a gap.
pub spec fn is_chain(steps: [Step], links: [Link], start: PointId, end: PointId) -> Bool {
  if steps.is_empty() { return start == end }
  steps[0].from() == start
    and steps[steps.size - 1].to() == end
    and (every i in 0..steps.size { links.has(steps[i].link) })
    and (every i in 1..steps.size { steps[i - 1].to() == steps[i].from() })
}

pub spec fn are_joined(links: [Link], start: PointId, end: PointId) -> Bool {
  any steps: List<Step> { is_chain(steps, links, start, end) }
}

// A chain that comes back to its start, and yet can't carry as far as zero. No part can meet it.
pub data Contradiction { steps: List<Step> }

pub spec fn is_impossible(steps: [Step], links: [Link]) -> Bool {
  not steps.is_empty()
    and is_chain(steps, links, steps[0].from(), steps[0].from())
    and travel(steps) < 0
}

// A chain, with its reach kept beside it so that the search needn't add it up at every step.
type Route { steps: List<Step> = [], reach: Int = 0 }
  claim @reach == travel(@steps)

// The tightest chain that's known so far from one start to each point, and any contradiction that
// was met on the way.
type Search { routes: Map<PointId, Route>, contradiction: Contradiction? = none }

spec fn Search.is_sound(self, links: [Link], start: PointId) -> Bool {
  (@routes.get(start) is some(home) and home.reach <= 0)
    and (every end, route in @routes { is_chain(route.steps, links, start, end) })
    and (if @contradiction is some(found) { is_impossible(found.steps, links) } else { true })
}

// Taking this step leads to no new point. Short of a contradiction, it gives no tighter chain
// either.
spec fn Search.has_tried(self, step: Step) -> Bool {
  before = @routes.get(step.from()) else return true
  after = @routes.get(step.to()) else return false
  @contradiction is not none or after.reach <= before.reach + travel([step])
}

spec fn Search.has_tried_all(self, links: [Link]) -> Bool {
  every link in links {
    @has_tried(Step { link, is_forward: true }) and @has_tried(Step { link, is_forward: false })
  }
}

spec fn Search.is_as_tight_as(self, other: [Step], end: PointId) -> Bool {
  route = @routes.get(end) else return false
  @contradiction is not none or route.reach <= travel(other)
}

// Returns the chain from `start` to `end` that reaches least far, or none if no chain joins them.
// It fails if they're joined, and what they're joined to contradicts itself.
pub fn tightest(links: [Link], start: PointId, end: PointId) -> List<Step>? fails Contradiction {
  claim if succeeds and result is some(steps) { is_chain(steps, links, start, end) }
  claim if succeeds {
    every other: List<Step> {
      if is_chain(other, links, start, end) {
        result is some(steps) and travel(steps) <= travel(other)
      }
    }
  }

  claim if fails Contradiction { steps } {
    is_impossible(steps, links) and are_joined(links, start, end)
  }

  search = search_from(links, start)
  prove every other: List<Step> {
    if is_chain(other, links, start, end) { search.is_as_tight_as(other, end) }
  } by {
    none_is_tighter(search, links, start, end, other)
  }

  route = try search.routes.get(end)
  if search.contradiction is some(found) { fail found }
  route.steps
}

// Returns dimensions that can't all be met, if the drawing has any.
pub fn find_contradiction(links: [Link]) -> Contradiction? {
  claim if result is some(found) { is_impossible(found.steps, links) }

  var searched = Set<PointId>()
  for link in links {
    if searched.has(link.left) { continue }
    search = search_from(links, link.left)
    if search.contradiction is not none { return search.contradiction }
    for point, _ in search.routes { searched.add(point) }
  }

  none
}

// This is Bellman and Ford's method: try every step, until a whole round improves nothing.
fn search_from(links: [Link], start: PointId) -> Search {
  claim result.is_sound(links, start) and result.has_tried_all(links)

  var search = Search { routes: Map() }
  search.routes[start] = Route {}
  loop {
    invariant search.is_sound(links, start)

    var has_improved = false
    for at, link in links {
      invariant has_improved or search.has_tried_all(links[..at])

      went_out = search.try_step(Step { link, is_forward: true }, links, start)
      came_back = search.try_step(Step { link, is_forward: false }, links, start)
      has_improved = has_improved or went_out or came_back
    }

    if not has_improved { return search }
  }
}

// Returns true if this step led to a new point, or to a tighter chain.
fn Search.try_step(edit self, step: Step, links: [Link], start: PointId) -> Bool {
  proved require links.has(step.link) and @is_sound(links, start)
  claim @is_sound(links, start)
  claim if not result { identical(@routes, old @routes) and @has_tried(step) }
  claim if old @contradiction is not none { @contradiction is not none }

  before = @routes.get(step.from()) else return false
  total = before.reach + step.most()

  // After a contradiction no chain is tightest, and it only matters which points are joined.
  if @routes.get(step.to()) is some(known)
      and (@contradiction is not none or known.reach <= total) {
    return false
  }

  longer = before.steps + [step]
  loop_start = longer.find_where(earlier => earlier.from() == step.to())
  if @routes.has(step.to()) and loop_start is some(at) and reach(longer[at..]) < 0 {
    @contradiction = Contradiction { steps: longer[at..] }
    return false
  }

  @routes[step.to()] = Route { steps: longer, reach: total }
  true
}

proof fn none_is_tighter(
  search: Search,
  links: [Link],
  start: PointId,
  end: PointId,
  other: [Step],
) {
  require search.is_sound(links, start) and search.has_tried_all(links)
  claim if is_chain(other, links, start, end) { search.is_as_tight_as(other, end) }

  if other.last() is some(last) {
    none_is_tighter(search, links, start, last.from(), other[..other.size - 1])
  }
}

// If a drawing is in whole microns, so is the sum of any chain on it.
pub proof fn travel_is_whole(links: [Link], steps: [Step]) {
  claim if links.all(link => link.limits.is_on(length.micron))
      and steps.all(step => links.has(step.link)) {
    travel(steps) % length.micron == 0
  }

  if steps.size > 0 { travel_is_whole(links, steps[..steps.size - 1]) }
}

// The farthest that a chain can carry is the least that it can when it's followed the other way.
pub proof fn turned_round(out: [Step], back: [Step]) {
  require out.size == back.size
  require every at, step in out { step == back[back.size - 1 - at].reversed() }
  claim travel(back) == -least_travel(out)

  if out.size > 0 { turned_round(out[..out.size - 1], back[1..]) }
}

// A finished instrument, as the place of each point along it.
pub type Part = Map<PointId, Int>

pub spec fn distance(part: Part, from: PointId, to: PointId) -> Int {
  (part.get(to) else 0) - (part.get(from) else 0)
}

pub spec fn meets(part: Part, links: [Link]) -> Bool {
  every link in links {
    link.limits.low <= distance(part, link.left, link.right) <= link.limits.high
  }
}

// Places `start` and every point that's joined to it, so that they meet all of their dimensions.
pub fn sample_part(links: [Link], start: PointId) -> Part fails Contradiction {
  claim if succeeds {
    result.has(start) and every link in links {
      if result.has(link.left) or result.has(link.right) {
        result.has(link.left)
          and result.has(link.right)
          and link.limits.low <= distance(result, link.left, link.right) <= link.limits.high
      }
    }
  }

  // No part has a point farther beyond `start`.
  claim if succeeds {
    every other: Part, end: PointId {
      if meets(other, links) and result.has(end) {
        distance(other, start, end) <= distance(result, start, end)
      }
    }
  }

  claim if fails Contradiction { steps } { is_impossible(steps, links) }

  search = search_from(links, start)
  if search.contradiction is some(found) { fail found }

  // Each point goes as far as its tightest chain lets it.
  var part = Part()
  for point, route in search.routes {
    invariant every id: PointId {
      part.has(id) == (search.routes.has(id) and not _rest.has(id))
    }

    invariant every id, known in search.routes { _rest.has(id) or part.get(id) == known.reach }

    part[point] = route.reach
  }

  prove every other: Part, end: PointId {
    if meets(other, links) and search.routes.get(end) is some(route) {
      distance(other, start, end) <= route.reach
    }
  } by {
    if search.routes.get(end) is some(route) {
      no_part_exceeds(other, links, route.steps, start, end)
    }
  }

  part
}

// Returns a part that meets every dimension, or none if they contradict each other.
pub fn find_part(links: [Link]) -> Part? {
  claim if result is some(part) {
    meets(part, links)
  } else {
    every part: Part { not meets(part, links) }
  }

  var part = Part()
  for at, link in links {
    invariant every done in links[..at] { part.has(done.left) }
    invariant every other in links {
      if part.has(other.left) or part.has(other.right) {
        part.has(other.left)
          and part.has(other.right)
          and other.limits.low <= distance(part, other.left, other.right) <= other.limits.high
      }
    }

    if part.has(link.left) { continue }
    joined = sample_part(links, link.left) catch found {
      prove every other: Part { not meets(other, links) } by { no_part_meets(other, links, found) }
      return none
    }

    part = with_places(part, joined)
  }

  part
}

fn with_places(take part: Part, more: Part) -> Part {
  claim every id: PointId {
    result.get(id) == if more.has(id) { more.get(id) } else { (old part).get(id) }
  }

  for point, place in more { part[point] = place }
  part
}

// No part that's made to the drawing gets past a chain's reach, so that really is a worst case.
pub proof fn no_part_exceeds(
  part: Part,
  links: [Link],
  steps: [Step],
  start: PointId,
  end: PointId,
) {
  claim if meets(part, links) and is_chain(steps, links, start, end) {
    distance(part, start, end) <= travel(steps)
  }

  if steps.last() is some(last) {
    no_part_exceeds(part, links, steps[..steps.size - 1], start, last.from())
  }
}

// A drawing is only called contradictory if nothing can be made to it.
pub proof fn no_part_meets(part: Part, links: [Link], found: Contradiction) {
  require is_impossible(found.steps, links)
  claim not meets(part, links)

  no_part_exceeds(part, links, found.steps, found.steps[0].from(), found.steps[0].from())
}
