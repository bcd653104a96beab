// Sets out how a chain's worst case builds up, link by link, as a sum and as the bars of a chart.
import ./chains { Step }
import ./comparison { Stack }
import ./dimensions { BuyerDimension, Side, WorkshopDimension }
import ./length { Limits }
import ./order { Order }

// What one workshop dimension adds to the shortest distance, and to the longest. It's none if the
// two have different chains, and this dimension is only in the other.
pub data Term { dimension: WorkshopDimension, shortest: Int?, longest: Int? }

pub fn terms(order: Order, stack: Stack) -> List<Term> {
  var numbers = Set<Int>()
  for step in stack.out + stack.shortest() { numbers.add(step.link.number) }

  var found = List<Term>()
  for number in numbers {
    found.push(Term {
      dimension: dimension_of(order, number),
      shortest: step_over(stack.back, number).map(step => -step.most()),
      longest: step_over(stack.out, number).map(step => step.most()),
    })
  }

  found
}

fn step_over(steps: [Step], number: Int) -> Step? {
  steps.first_where(it => it.link.number == number)
}

fn dimension_of(order: Order, number: Int) -> WorkshopDimension {
  order.workshop_dimension(number) else panic("a chain is made of the workshop's dimensions")
}

data Bar { label: Text, range: Limits }

// Each bar is the range if the links so far may vary, and the rest are held still. Two chains share
// no such story, and get just one bar, which is the worst case.
fn bars(order: Order, stack: Stack) -> List<Bar> {
  // No bar shows a length outside the worst case.
  claim every bar in result {
    stack.range.low <= bar.range.low and bar.range.high <= stack.range.high
  }

  // Each lies within the next, and the last is the worst case.
  claim every at in 1..result.size { result[at - 1].range.lies_within(result[at].range) }
  claim if result.last() is some(last) { last.range == stack.range }

  // There's one for each link, which is as wide as the ranges of the links so far, added up.
  claim result.size == if stack.is_one_chain() { stack.out.size } else { 1 }
  claim if stack.is_one_chain() {
    every at, bar in result {
      bar.range.high - bar.range.low == spread(stack.out[..at + 1])
    }
  }

  if not stack.is_one_chain() { return [Bar { label: "Range", range: stack.range }] }

  proof chains.turned_round(stack.out, stack.back)
  start = stack.out.sum(step => held_at(order, step))
  var low = start, high = start, found = List<Bar>()
  for at, step in stack.out {
    spec still = stack.out[at..].sum(it => held_at(order, it))

    invariant low == chains.least_travel(stack.out[..at]) + still
    invariant high == chains.travel(stack.out[..at]) + still
    invariant if found.last() is some(last) { last.range.low == low and last.range.high == high }
    invariant every bar in found { low <= bar.range.low and bar.range.high <= high }

    low += -step.reversed().most() - held_at(order, step)
    high += step.most() - held_at(order, step)
    sign = if step.is_forward { "+" } else { "−" }
    found.push(Bar {
      label: "{sign} {Side.workshop.tag(step.link.number)}",
      range: Limits { low, high },
    })
  }

  found
}

spec fn spread(steps: [Step]) -> Int {
  steps.sum(step => step.link.limits.high - step.link.limits.low)
}

// What a link adds while it's held still, as near to its size as its limits allow. The size itself
// may lie outside them, where no part has it.
fn held_at(order: Order, step: Step) -> Int {
  limits = step.link.limits
  size = dimension_of(order, step.link.number).nominal().clamp(limits.low, limits.high)
  if step.is_forward { size } else { -size }
}

// A bar as it's drawn. `too_short` and `too_long` are its red pieces. The conceded pieces are
// outside the buyer's drawing too, but a granted concession covers them.
pub data Row {
  label: Text,
  whole: Limits,
  too_short: Limits?,
  too_long: Limits?,
  conceded_short: Limits? = none,
  conceded_long: Limits? = none,
}

// Whatever is narrower than `least` would be too thin to see, and is drawn that wide.
pub fn rows(order: Order, stack: Stack, dimension: BuyerDimension, least: Size) -> List<Row> {
  spec exact = bars(order, stack)
  spec allowed = dimension.drawn.limits
  spec agreed = dimension.agreed_limits()
  claim result.size == exact.size
  claim every at, row in result { row.shows(exact[at], allowed, agreed, least) }

  // Each still lies within the next, and none leaves a worst case that can be seen.
  claim every at in 1..result.size { result[at - 1].whole.lies_within(result[at].whole) }
  claim if stack.range.high - stack.range.low >= least {
    every row in result { row.whole.lies_within(stack.range) }
  }

  // However thin it is, a worst case that passes stays inside a band that can be seen.
  claim if stack.range.lies_within(allowed) and allowed.high - allowed.low >= least {
    every row in result { row.whole.lies_within(allowed) }
  }

  // There's red only on a side where the worst case is beyond what the buyer has agreed to.
  claim every row in result {
    (row.too_short is none or stack.range.low < agreed.low)
      and (row.too_long is none or stack.range.high > agreed.high)
  }

  // The last row is the worst case, so it's red on each such side.
  claim if result.last() is some(last) {
    (last.too_short is not none) == (stack.range.low < agreed.low)
      and (last.too_long is not none) == (stack.range.high > agreed.high)
  }

  // Only a chain with no links has no rows.
  claim result.is_empty() == (stack.is_one_chain() and stack.out.is_empty())

  // No length of a bar looks conceded unless the buyer has agreed to it.
  claim every at, row in result {
    every amount: Int {
      if exact[at].range.has(amount) and row.looks_conceded(amount) { agreed.has(amount) }
    }
  }

  // Each bar is widened inside the one after it, so the last goes first.
  var outer = stack.range.joined(dimension.drawn.limits), found = List<Row>()
  for bar in reverse bars(order, stack) {
    invariant every at, row in found {
      row.shows(exact[exact.size - found.size + at], allowed, agreed, least)
    }

    invariant every at in 1..found.size { found[at - 1].whole.lies_within(found[at].whole) }
    invariant outer == (found.first()?.whole else stack.range.joined(allowed))
    invariant if found.last() is some(last) {
      last.whole == widened(stack.range, least, stack.range.joined(allowed))
    }

    outer = widened(bar.range, least, outer)
    found.insert(0, row_for(bar, outer, dimension, least))
  }

  found
}

// A dimension that fails has red in its chart, and one that passes or is conceded has none.
pub proof fn is_red_just_if_it_fails(order: Order, dimension: BuyerDimension, least: Size) {
  claim if comparison.judge(order, dimension) returns finding and finding.stack is some(stack) {
    if rows(order, stack, dimension, least) returns chart {
      (any row in chart { row.too_short is not none or row.too_long is not none })
        == (finding.verdict == :outside)
    }
  }
}

// The row is the bar. It's red just where that's beyond the agreed limits, and conceded just where
// it's between those and the drawn ones. Each piece stays within the row.
spec fn Row.shows(self, bar: Bar, allowed: Limits, agreed: Limits, least: Int) -> Bool {
  (low, high) = (bar.range.low, bar.range.high)
  @label == bar.label
    and is_drawn_as(low, high, @whole, least)
    and (@too_short is not none) == (low < agreed.low)
    and (@too_long is not none) == (high > agreed.high)
    and (if @too_short is some(red) {
      is_drawn_as(low, min(high, agreed.low), red, least) and red.lies_within(@whole)
    } else {
      true
    })
    and (if @too_long is some(red) {
      is_drawn_as(max(low, agreed.high), high, red, least) and red.lies_within(@whole)
    } else {
      true
    })
    and (if max(low, agreed.low) < allowed.low and agreed.low <= high {
      @concedes(max(low, agreed.low), min(high, allowed.low), @conceded_short, least)
    } else {
      @conceded_short is none
    })
    and (if min(high, agreed.high) > allowed.high and low <= agreed.high {
      @concedes(max(low, allowed.high), min(high, agreed.high), @conceded_long, least)
    } else {
      @conceded_long is none
    })
}

// A conceded piece has only as much of the row as the red leaves.
spec fn Row.concedes(self, low: Int, high: Int, piece: Limits?, least: Int) -> Bool {
  (from, to) = (@too_short?.high else @whole.low, @too_long?.low else @whole.high)
  drawn = piece else return to <= from
  from < to
    and from <= drawn.low
    and drawn.high <= to
    and is_drawn_as(min(max(low, from), to), min(max(high, from), to), drawn, min(least, to - from))
}

spec fn Row.looks_conceded(self, amount: Int) -> Bool {
  (@conceded_short is some(short) and short.has(amount))
    or (@conceded_long is some(long) and long.has(amount))
}

spec fn is_drawn_as(low: Int, high: Int, drawn: Limits, least: Int) -> Bool {
  drawn.low <= low and high <= drawn.high and drawn.high - drawn.low == max(high - low, least)
}

fn row_for(bar: Bar, whole: Limits, dimension: BuyerDimension, least: Size) -> Row {
  (allowed, agreed) = (dimension.drawn.limits, dimension.agreed_limits())
  too_short = part_below(bar.range, agreed).map(part => widened(part, least, whole))
  too_long = part_above(bar.range, agreed).map(part => widened(part, least, whole))
  var row = Row { label: bar.label, whole, too_short, too_long }

  // Red is never hidden, so the conceded pieces have only the room that it leaves.
  (from, to) = (too_short?.high else whole.low, too_long?.low else whole.high)
  if from < to and bar.range.low <= agreed.high and agreed.low <= bar.range.high {
    (covered, room) = (bar.range.shared(agreed), Limits { low: from, high: to })
    row.conceded_short = part_below(covered, allowed).map(part => fitted(part, least, room))
    row.conceded_long = part_above(covered, allowed).map(part => fitted(part, least, room))
  }

  row
}

fn part_below(range: Limits, limits: Limits) -> Limits? {
  if range.low < limits.low { Limits { ..range, high: min(range.high, limits.low) } } else { none }
}

fn part_above(range: Limits, limits: Limits) -> Limits? {
  if range.high > limits.high { Limits { ..range, low: max(range.low, limits.high) } } else { none }
}

// Cuts a range down to `room`, and widens it as far as that allows.
fn fitted(range: Limits, least: Size, room: Limits) -> Limits {
  (low, high) = (range.low.clamp(room.low, room.high), range.high.clamp(room.low, room.high))
  widened(Limits { low, high }, min(least, room.width()), room)
}

// A thin range grows toward the long end of `outer`, and the other way once it gets there.
fn widened(range: Limits, least: Size, outer: Limits) -> Limits {
  if range.width() >= least { return range }
  low = min(range.low, outer.high - least)
  Limits { low, high: low + least }
}
