// Sets out how a chain's worst case builds up, link by link, as a sum and as the bars of a chart.
import ./chains { Step }
import ./comparison { Stack }
import ./dimensions { Side, WorkshopDimension }
import ./length { Limits }
import ./order { Order }

// What one workshop dimension adds to the shortest distance, and to the longest. It's none if the
// two have different chains, and this dimension is only in the other.
pub data Term { dimension: WorkshopDimension, shortest: Int?, longest: Int? }

pub fn terms(order: Order, stack: Stack) -> List<Term> {
  var numbers = Set<Int>()
  for step in stack.out + stack.shortest() { numbers.add(step.link.number) }

  var found = List<Term>()
  for number in numbers {
    found.push(Term {
      dimension: dimension_of(order, number),
      shortest: step_over(stack.back, number).map(step => -step.most()),
      longest: step_over(stack.out, number).map(step => step.most()),
    })
  }

  found
}

fn step_over(steps: [Step], number: Int) -> Step? {
  steps.first_where(it => it.link.number == number)
}

fn dimension_of(order: Order, number: Int) -> WorkshopDimension {
  order.workshop_dimension(number) else panic("a chain is made of the workshop's dimensions")
}

pub data Bar { label: Text, range: Limits }

// Each bar is the range if the links so far may vary, and the rest are held still. Two chains share
// no such story, and get just one bar, which is the worst case.
pub fn bars(order: Order, stack: Stack) -> List<Bar> {
  // No bar shows a length outside the worst case.
  claim every bar in result {
    stack.range.low <= bar.range.low and bar.range.high <= stack.range.high
  }

  // Each lies within the next, and the last is the worst case.
  claim every at in 1..result.size { result[at - 1].range.lies_within(result[at].range) }
  claim if result.last() is some(last) { last.range == stack.range }

  // There's one for each link, which is as wide as the ranges of the links so far, added up.
  claim result.size == if stack.is_one_chain() { stack.out.size } else { 1 }
  claim if stack.is_one_chain() {
    every at, bar in result {
      bar.range.high - bar.range.low == spread(stack.out[..at + 1])
    }
  }

  if not stack.is_one_chain() { return [Bar { label: "Range", range: stack.range }] }

  proof chains.turned_round(stack.out, stack.back)
  start = stack.out.sum(step => held_at(order, step))
  var low = start, high = start, found = List<Bar>()
  for at, step in stack.out {
    spec still = stack.out[at..].sum(it => held_at(order, it))

    invariant low == chains.least_travel(stack.out[..at]) + still
    invariant high == chains.travel(stack.out[..at]) + still
    invariant if found.last() is some(last) { last.range.low == low and last.range.high == high }
    invariant every bar in found { low <= bar.range.low and bar.range.high <= high }

    low += -step.reversed().most() - held_at(order, step)
    high += step.most() - held_at(order, step)
    sign = if step.is_forward { "+" } else { "−" }
    found.push(Bar {
      label: "{sign} {Side.workshop.tag(step.link.number)}",
      range: Limits { low, high },
    })
  }

  found
}

spec fn spread(steps: [Step]) -> Int {
  steps.sum(step => step.link.limits.high - step.link.limits.low)
}

// What a link adds while it's held still, as near to its size as its limits allow. The size itself
// may lie outside them, where no part has it.
fn held_at(order: Order, step: Step) -> Int {
  limits = step.link.limits
  size = dimension_of(order, step.link.number).nominal().clamp(limits.low, limits.high)
  if step.is_forward { size } else { -size }
}
