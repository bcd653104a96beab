// Takes back whatever moves and tightenings no target needs, one dimension at a time. That matters
// where several chains join two points, since fitting.stet shifts all of those chains together.
import ./bounds { Bound, Leeway }
import ./length { Limits, hundredth_mm }
import ./order { Order }
import ./slots { Slot, is_refitted }

// What some of the workshop's dimensions allow. `worst` has their worst cases, and `inner` has the
// parts that are well inside them with their points in order. One such part is proof of room.
data Others { worst: Leeway, inner: Leeway }

// The targets have to be met already, and they stay so.
pub fn eased(before: Order, targets: [Bound]) -> Order {
  claim is_refitted(result, before) and result.buyer == before.buyer

  all = before.workshop.map(it => slots.slot_for(before, it))
  var order = before
  loop {
    invariant is_refitted(order, before) and order.buyer == before.buyer

    limits = order.workshop.map(it => it.limits())
    everyone = List.filled_by(all.size, at => at)
    if others_of(order, all, everyone) is none { return order }

    // The narrowest has the first call on what's spare.
    turns = everyone.filter(at => limits[at] != all[at].home).sorted_by(at => limits[at].width())
    rest = others_of(order, all, everyone.filter(at => not turns.has(at)))
      else panic("all of them can be met")
    ease_each(edit order, all, turns, rest, targets)
    if order.workshop.map(it => it.limits()) == limits { return order }
  }
}

fn others_of(order: Order, all: [Slot], chosen: [Int]) -> Others? {
  outer = chosen.map(at => all[at].bound(order.workshop[at].limits()))
  inner = chosen.map(at => all[at].bound(order.workshop[at].limits(), margin: order.finest))
  Others {
    worst: try Leeway.of(order.points.size, outer),
    inner: try Leeway.of(order.points.size, inner + slots.gaps_in(order)),
  }
}

fn Others.including(take self, order: Order, all: [Slot], chosen: [Int]) -> Others {
  for at in chosen {
    limits = order.workshop[at].limits()
    @worst.add(all[at].bound(limits))
    @inner.add(all[at].bound(limits, margin: order.finest))
  }

  self
}

// Each dimension has to be judged against all of the others. Halving the list shares that work.
fn ease_each(edit order: Order, all: [Slot], turns: [Int], rest: Others, targets: [Bound]) {
  claim is_refitted(order, old order) and order.buyer == old order.buyer

  match turns {
    [] => {}
    [at] => ease(edit order, at, all[at], rest, targets)
    else => {
      (first, second) = (turns[..turns.size / 2], turns[turns.size / 2..])
      beside_first = rest.including(order, all, second)
      ease_each(edit order, all, first, beside_first, targets)
      beside_second = rest.including(order, all, first)
      ease_each(edit order, all, second, beside_second, targets)
    }
  }
}

fn ease(edit order: Order, at: Size, slot: Slot, others: Others, targets: [Bound]) {
  claim is_refitted(order, old order) and order.buyer == old order.buyer

  (window, was_moved) = (order.workshop[at].limits(), order.workshop[at].moved)
  outermost = slot.outermost(length.round_down(order.furthest, hundredth_mm)).joined(window)
  allowed = outermost.shared(spare(slot, window, others.worst, targets))
  (moved, limits) = slot.loosest(allowed, others.inner.range(slot.left, slot.right), order.finest)
  if limits.width() > window.width() or moved.abs() < was_moved.abs() {
    slots.adjust(edit order, at, moved, limits)
  }
}

// How far a dimension's window could open with every target still met, by whichever chain.
fn spare(slot: Slot, window: Limits, others: Leeway, targets: [Bound]) -> Limits {
  var low = -bounds.endless, high = bounds.endless
  for target in targets {
    for (from, to, most) in [
      (target.left, target.right, target.most),
      (target.right, target.left, -target.least),
    ] {
      if others.range(from, to).high <= most { continue }
      onward = most - others.range(from, slot.left).high - others.range(slot.right, to).high
      back = others.range(from, slot.right).high + others.range(slot.left, to).high - most
      if window.high <= onward { high = min(high, onward) } else { low = max(low, back) }
    }
  }

  (Limits { low, high }.rounded_in(hundredth_mm) else window).joined(window)
}
