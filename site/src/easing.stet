// Turns the plan's windows into moves and tightenings.
import ./bounds { Bound }
import ./length { Limits }
import ./order { Order }
import ./slots { Frame, Slot }

// Where a dimension's window and its core have been put, and whether any target relies on it.
pub data Placing { window: Limits, core: Limits, is_needed: Bool }

pub fn eased(take order: Order, frame: Frame, placed: [Placing], targets: [Bound]) -> Order {
  for at, slot in frame.slots {
    dimension = copy order.workshop[at]
    if dimension.is_kept { continue }
    allowed = if placed[at].is_needed { placed[at].window } else { slot.outermost() }
    (moved, limits) = loosest(slot, placed[at].core, allowed)
    {
      order.move_size(dimension.number, moved)
      order.tighten(dimension.number, limits)
    } catch _ {
      panic("a window lies within the drawn limits, as they may be moved")
    }
  }

  order
}

// Returns the widest limits that hold the core and lie within those allowed, with the least move
// that gets them.
fn loosest(slot: Slot, core: Limits, allowed: Limits) -> (Int, Limits) {
  home = slot.home
  if allowed.width() < home.width() {
    return (slots.nearest(shared(slot.moves, moves_to_hold(home, allowed)), 0), allowed)
  }

  within = Limits { low: allowed.low - home.low, high: allowed.high - home.high }
  moved = slots.nearest(shared(within, moves_to_hold(home, core)), 0)
  (moved, home.shifted(moved))
}

fn moves_to_hold(home: Limits, inner: Limits) -> Limits {
  Limits { low: inner.high - home.high, high: inner.low - home.low }
}

fn shared(first: Limits, second: Limits) -> Limits {
  Limits { low: max(first.low, second.low), high: min(first.high, second.high) }
}
