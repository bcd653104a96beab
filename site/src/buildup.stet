// Sets out how a chain's worst case builds up, link by link, as a sum and as the bars of a chart.
import ./chains { Step }
import ./comparison { Stack }
import ./dimensions { Side, WorkshopDimension }
import ./length { Limits }
import ./order { Order }

// What one workshop dimension adds to the shortest distance, and to the longest. It's none if the
// two have different chains, and this dimension is only in the other.
pub data Term { dimension: WorkshopDimension, shortest: Int?, longest: Int? }

pub fn terms(order: Order, stack: Stack) -> List<Term> {
  var numbers = Set<Int>()
  for step in stack.out + stack.shortest() { numbers.add(step.link.number) }

  var found = List<Term>()
  for number in numbers {
    found.push(Term {
      dimension: dimension_of(order, number),
      shortest: step_over(stack.back, number).map(step => -step.most()),
      longest: step_over(stack.out, number).map(step => step.most()),
    })
  }

  found
}

fn step_over(steps: [Step], number: Int) -> Step? {
  steps.first_where(it => it.link.number == number)
}

fn dimension_of(order: Order, number: Int) -> WorkshopDimension {
  order.workshop_dimension(number) else panic("a chain is made of the workshop's dimensions")
}

pub data Bar { label: Text, range: Limits }

// Each bar is the range if the links so far may vary, and the rest are at their nominal sizes. So
// the last is the worst case. Two chains share no such story, and get just that last bar.
pub fn bars(order: Order, stack: Stack) -> List<Bar> {
  // No bar shows a length outside the worst case.
  claim every bar in result {
    stack.range.low <= bar.range.low and bar.range.high <= stack.range.high
  }

  // Each lies within the next, and the last is the worst case.
  claim every at in 1..result.size { result[at - 1].range.lies_within(result[at].range) }
  claim if result.last() is some(last) { last.range == stack.range }

  // There's one for each link, which is as wide as the ranges of the links so far, added up.
  claim result.size == if stack.is_one_chain() { stack.out.size } else { 1 }
  claim if stack.is_one_chain() {
    every at, bar in result {
      bar.range.high - bar.range.low == spread(stack.out[..at + 1])
    }
  }

  if not stack.is_one_chain() { return [Bar { label: "Range", range: stack.range }] }

  nominal = stack.out.sum(step => signed_nominal(order, step))
  var low = nominal, high = nominal, found = List<Bar>()
  for step in stack.out {
    low += -step.reversed().most() - signed_nominal(order, step)
    high += step.most() - signed_nominal(order, step)
    sign = if step.is_forward { "+" } else { "−" }
    found.push(Bar {
      label: "{sign} {Side.workshop.tag(step.link.number)}",
      range: Limits { low, high },
    })
  }

  found
}

spec fn spread(steps: [Step]) -> Int {
  steps.sum(step => step.link.limits.high - step.link.limits.low)
}

fn signed_nominal(order: Order, step: Step) -> Int {
  nominal = dimension_of(order, step.link.number).nominal()
  if step.is_forward { nominal } else { -nominal }
}
