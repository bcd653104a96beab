// Compares each of the buyer's dimensions with the worst case of the workshop's chain behind it.
import ./chains { Contradiction, Link, Part, PointId, Step, distance, is_chain, meets, travel }
import ./dimensions { Answer, BuyerDimension, Concession }
import ./length { Limits }
import ./order { Order, Point }
import ./sequence { has_room, is_made_to, is_workable }

// The worst case between two points. The chain `out` gives the longest that the distance can be,
// and the chain `back`, which runs the other way, gives the shortest.
pub type Stack {
  pub readonly out: List<Step>,
  pub readonly back: List<Step>,
  pub readonly range: Limits,
}
  // Each end of the range is the sum of its chain.
  claim @range.high == travel(@out) and @range.low == -travel(@back)

// The chain that gives the shortest distance, turned to run the same way as `out`.
pub fn Stack.shortest(self) -> List<Step> { @back.reversed().map(step => step.reversed()) }

pub fn Stack.is_one_chain(self) -> Bool { @shortest() == @out }

pub fn Stack.uses(self, number: Int) -> Bool { (@out + @back).any(it => it.link.number == number) }

pub fn worst_case(links: [Link], left: PointId, right: PointId) -> Stack? fails Contradiction {
  claim if succeeds and result is some(stack) {
    is_chain(stack.out, links, left, right) and is_chain(stack.back, links, right, left)
  }

  claim if succeeds and result is some(stack) {
    every part: Part {
      if meets(part, links) { lies_in(part, left, right, stack.range) }
    }
  }

  // It's never wider than a dimension that runs straight between the two points.
  claim if succeeds and result is some(stack) {
    every link in links {
      if link.left == left and link.right == right { stack.range.lies_within(link.limits) }
    }
  }

  out = try chains.tightest(links, left, right)
  back = chains.tightest(links, right, left) else panic("a chain can be followed both ways")
  range = Limits { low: -chains.reach(back), high: chains.reach(out) }
  prove every part: Part {
    if meets(part, links) { lies_in(part, left, right, range) }
  } by {
    // The chain out bounds the distance from above, and the chain back bounds it from below.
    chains.no_part_exceeds(part, links, out, left, right)
    chains.no_part_exceeds(part, links, back, right, left)
  }

  Stack { out, back, range }
}

pub spec fn lies_in(part: Part, left: PointId, right: PointId, limits: Limits) -> Bool {
  limits.low <= distance(part, left, right) <= limits.high
}

// A dimension that's `conceded` doesn't pass, but the buyer has agreed to take it as it is.
pub table Verdict | label: Str      | is_settled: Bool {
  passes          | "Passes"        | true
  conceded        | "Conceded"      | true
  outside         | "Fails"         | false
  uncontrolled    | "Uncontrolled"  | false
  contradictory   | "Contradictory" | false
}

pub data Finding { dimension: BuyerDimension, verdict: Verdict, stack: Stack? = none }

pub fn judge(order: Order, dimension: BuyerDimension) -> Finding {
  spec links = order.links()
  spec left = order.ends(dimension.span).0
  spec right = order.ends(dimension.span).1
  claim result.dimension == dimension
  claim (result.stack is none) == (result.verdict is :uncontrolled | :contradictory)

  // A dimension passes when its whole worst-case range lies within the buyer's limits, and only
  // then.
  claim if result.stack is some(stack) {
    (result.verdict == :passes)
      == (dimension.drawn.limits.low <= stack.range.low
        and stack.range.high <= dimension.drawn.limits.high)
  }

  // Short of that, it's conceded just when the buyer has granted limits that hold the whole range.
  claim if result.stack is some(stack) and result.verdict != :passes {
    (result.verdict == :conceded)
      == (dimension.concession is some(asked)
        and asked.answer == :granted
        and asked.limits.low <= stack.range.low
        and stack.range.high <= asked.limits.high)
  }

  // The chains that the range is summed from are real ones, and every part lies within it.
  claim if result.stack is some(stack) {
    is_chain(stack.out, links, left, right)
      and is_chain(stack.back, links, right, left)
      and every part: Part {
        if meets(part, links) { lies_in(part, left, right, stack.range) }
      }
  }

  // It's in whole microns, so it's shown with no rounding.
  claim if result.stack is some(stack) { stack.range.is_on(length.micron) }

  // That range is as narrow as any chain makes it, so a better chain is never overlooked.
  claim if result.stack is some(stack) {
    every steps: List<Step> {
      (if is_chain(steps, links, left, right) { stack.range.high <= travel(steps) })
        and (if is_chain(steps, links, right, left) { -travel(steps) <= stack.range.low })
    }
  }

  // A dimension with no connecting chain is uncontrolled, and no other is.
  claim (result.verdict == :uncontrolled) == not chains.are_joined(links, left, right)

  // The buyer is never sent a part that the workshop made correctly, and that they didn't agree to.
  claim if result.verdict == :passes {
    every part: Part {
      if meets(part, links) { lies_in(part, left, right, dimension.drawn.limits) }
    }
  }

  claim if result.verdict == :conceded {
    dimension.concession is some(asked) and asked.answer == :granted and every part: Part {
      if meets(part, links) { lies_in(part, left, right, asked.limits) }
    }
  }

  // Dimensions are only called contradictory if nothing can be made to them.
  claim if result.verdict == :contradictory {
    every part: Part { not meets(part, links) }
  }

  (near, far) = order.ends(dimension.span)
  found = worst_case(order.links(), near, far) catch contradiction {
    prove every part: Part { not meets(part, links) } by {
      chains.no_part_meets(part, links, contradiction)
    }

    return Finding { dimension, verdict: :contradictory }
  }

  stack = found else return Finding { dimension, verdict: :uncontrolled }
  proof chains.travel_is_whole(links, stack.out)
  proof chains.travel_is_whole(links, stack.back)
  Finding { dimension, verdict: verdict_on(stack.range, dimension), stack }
}

fn verdict_on(range: Limits, dimension: BuyerDimension) -> Verdict {
  if range.lies_within(dimension.drawn.limits) { return :passes }
  if range.lies_within(dimension.agreed_limits()) { :conceded } else { :outside }
}

// How far the worst case goes past the buyer's drawn limits, below and above. A side that has room
// to spare is negative.
pub fn Finding.excess(self) -> (Int, Int)? {
  range = (try @stack).range
  (@dimension.drawn.limits.low - range.low, range.high - @dimension.drawn.limits.high)
}

pub fn Finding.is_covered_by(self, limits: Limits) -> Bool {
  @stack is some(stack) and stack.range.lies_within(limits)
}

// The dimension's concession, for as long as the dimension is unsettled.
pub fn Finding.unsettled_concession(self) -> Concession? {
  if @verdict.is_settled { none } else { @dimension.concession }
}

// Something in the workshop's figures that has to be put right before any verdict can be trusted.
// `misfits` numbers the dimensions that disagree with the order of the points, when no two
// neighbors are to blame. `cramped` has those that leave the workshop too little room.
pub type Flaw =
  | contradiction(Contradiction)
  | out_of_order(Point, Point)
  | misfits(List<Int>)
  | cramped(List<Link>)

pub data Comparison { findings: List<Finding>, flaw: Flaw? }

pub fn compare(order: Order) -> Comparison {
  claim result.findings == order.buyer.map(dimension => judge(order, dimension))
  claim result.flaw == find_flaw(order)

  Comparison {
    findings: order.buyer.map(dimension => judge(order, dimension)),
    flaw: find_flaw(order),
  }
}

pub fn find_flaw(order: Order) -> Flaw? {
  // There's no flaw just when some part can be made to the workshop's dimensions, with its points
  // in their listed order, and each of those dimensions has room.
  claim (result is none) == is_workable(order)

  // A contradiction or a disorder is reported first.
  claim (result is none | some(:cramped(_))) == (any part: Part { is_made_to(part, order) })

  // The dimensions that lack room are all named, and no others are.
  claim if result is some(:cramped(named)) {
    every link: Link {
      named.has(link) == (order.links().has(link) and not has_room(order, link))
    }
  }

  misfits = sequence.find_misfits(order) else {
    cramped = sequence.find_cramped(order)
    return if cramped.is_empty() { none } else { :cramped(cramped) }
  }

  links = order.links()
  if chains.find_contradiction(links) is some(found) { return :contradiction(found) }

  // The likeliest slip is between a point and the next one that the workshop's dimensions join it
  // to, so that's named if it's there.
  for at, point in order.points {
    for later in order.points[at + 1..] {
      out = chains.tightest(links, point.id, later.id) catch found { return :contradiction(found) }
      if chains.reach(out else continue) < 0 { return :out_of_order(point, later) }
      break
    }
  }

  :misfits(misfits)
}

pub fn Comparison.finding(self, number: Int) -> Finding? {
  @findings.first_where(it => it.dimension.number == number)
}

pub fn Comparison.count(self, verdict: Verdict) -> Int {
  @findings.count(it => it.verdict == verdict)
}

pub fn Comparison.unsettled(self) -> List<Finding> {
  @findings.filter(it => not it.verdict.is_settled)
}

// The awaited requests that a yes would settle.
pub fn Comparison.to_ask(self) -> List<Finding> { @findings.filter(it => it.is_worth_asking()) }

// The other awaited requests whose dimensions are still unsettled.
pub fn Comparison.left_out(self) -> List<Finding> {
  // No dimension waits for an answer that the inspector neither asks for nor is warned about.
  claim every it in @findings {
    result.has(it)
      == (it.dimension.concession?.answer == Answer.awaited
        and it.verdict is :outside | :uncontrolled | :contradictory
        and not @to_ask().has(it))
  }

  @findings.filter(it => it.is_waiting() and not it.is_worth_asking())
}

fn Finding.is_waiting(self) -> Bool { @unsettled_concession()?.answer == Answer.awaited }

fn Finding.is_worth_asking(self) -> Bool {
  @is_waiting() and @dimension.concession is some(asked) and @is_covered_by(asked.limits)
}

pub fn Comparison.is_agreed(self) -> Bool {
  @flaw is none and not @findings.is_empty() and @findings.all(it => it.verdict.is_settled)
}

// Once an order is agreed, any part that's made to the workshop's limits is one that the buyer
// accepts, in every dimension.
pub proof fn agreed_order_is_safe(order: Order, part: Part, at: Size) {
  claim if compare(order) returns comparison and comparison.is_agreed() and at < order.buyer.size {
    dimension = order.buyer[at]
    (left, right) = order.ends(dimension.span)
    if meets(part, order.links()) { lies_in(part, left, right, dimension.agreed_limits()) }
  }
}

// The buyer is asked about a request just when it awaits its answer, and a yes would settle its
// dimension. One that passes doesn't need settling, and is never conceded.
pub proof fn asks_what_a_yes_settles(order: Order, at: Size) {
  require at < order.buyer.size
  claim if compare(order) returns compared {
    dimension = order.buyer[at]
    is_asked = compared.to_ask().has(compared.findings[at])
    if dimension.concession is some(asked) and asked.answer == :awaited {
      granted = BuyerDimension { ..dimension, concession: Concession { ..asked, answer: :granted } }
      if judge(order, granted) returns after { is_asked == (after.verdict == :conceded) }
    } else {
      not is_asked
    }
  }
}
