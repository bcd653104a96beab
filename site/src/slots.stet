// The shapes that a plan may give to the workshop's limits.
//
// A plan starts from one sample part. Each dimension gets a window around its size on that part,
// and then the part's points are shifted, which carries the windows along. With the windows' widths
// chosen, every rule is a bound on the shift between two points. And since the part stays well
// inside each window, with its points in order, the workshop keeps its room.
import ./bounds { Bound, Leeway }
import ./dimensions { WorkshopDimension }
import ./length { Limits, hundredth_mm, micron }
import ./order { Order }

// One workshop dimension, between the points at these places in the list. `home` is its limits as
// drawn, `moves` is how far those may move, and `core` is its narrowest window. One that `is_fixed`
// has just one window, which is the limits that it has now.
pub data Slot {
  left: Size,
  right: Size,
  home: Limits,
  moves: Limits,
  core: Limits,
  is_fixed: Bool = false,
}

// `gaps` bound the shifts that keep the points in their order.
pub data Frame { points: Size, slots: List<Slot>, gaps: List<Bound> }

// Takes the sample part from the drawing, so that earlier moves and tightenings make no difference.
// Returns none if no part is well inside all of the limits that the workshop could be given.
pub fn Frame.as_drawn(order: Order) -> Frame? {
  slots = order.workshop.map(it => slot_for(order, it))
  needed = slots.map(it => it.bound(it.outermost(), margin: order.finest))
  var leeway = try Leeway.of(order.points.size, gaps_in(order) + needed)
  for slot in slots.sorted_by(it => it.home.width()) {
    leeway.add(slot.bound(slot.home, margin: order.finest))
  }

  centered(order, slots, slots.map(it => it.home), leeway)
}

// Takes the sample part from the limits in force, so that what's met now can always be held. A
// dimension is fixed if that part can't be well inside it.
pub fn Frame.as_it_stands(order: Order) -> Frame {
  var slots = order.workshop.map(it => slot_for(order, it))
  present = order.workshop.map(it => it.limits())
  needed = List.filled_by(slots.size, at => slots[at].bound(present[at]))
  var leeway =
    Leeway.of(order.points.size, gaps_in(order) + needed) else panic("a part can be made")
  for at, limits in present {
    if not leeway.add(slots[at].bound(limits, margin: order.finest)) { slots[at].fix(limits) }
  }

  centered(order, slots, present, leeway)
}

// Chooses the part that's nearest to the middle of these limits. A loose dimension has the most to
// spare, so it's the last to be centered.
fn centered(order: Order, take slots: List<Slot>, limits: [Limits], take leeway: Leeway) -> Frame {
  for at in List.filled_by(slots.size, at => at).sorted_by(at => limits[at].width()) {
    edit slot = slots[at]
    middle = (limits[at].low + limits[at].high) / 2
    size = pin(edit leeway, slot.left, slot.right, middle, past_mark: order.finest)
    if not slot.is_fixed {
      slot.core = Limits { low: size - order.finest, high: size + order.finest }
    }
  }

  var gaps = List<Bound>()
  for gap in gaps_in(order) {
    size = pin(edit leeway, gap.left, gap.right, 0)
    gaps.push(Bound { ..gap, least: gap.least - size, most: gap.most - size })
  }

  Frame { points: order.points.size, slots, gaps }
}

pub fn gaps_in(order: Order) -> List<Bound> {
  List.filled_by(max(order.points.size - 1, 0), at => Bound {
    left: at,
    right: at + 1,
    least: 0,
    most: length.longest,
  })
}

pub fn slot_for(order: Order, dimension: WorkshopDimension) -> Slot {
  (left, right) = order.places_of(dimension.span)
  home = dimension.drawn.limits
  var slot = Slot { left, right, home, moves: moves_for(order, dimension), core: home }
  if dimension.is_kept { slot.fix(dimension.limits()) }
  slot
}

fn Slot.fix(edit self, limits: Limits) {
  (@home, @core, @moves, @is_fixed) = (limits, limits, Limits { low: 0, high: 0 }, true)
}

// The moves that the order allows, and that leave figures that a drawing could have.
fn moves_for(order: Order, dimension: WorkshopDimension) -> Limits {
  drawn = dimension.drawn
  Limits {
    low: -min(order.furthest, min(drawn.nominal - micron, drawn.limits.low)),
    high: min(order.furthest, length.longest - max(drawn.nominal, drawn.limits.high)),
  }
}

// Fixes the distance between two points as near as it can be to the one that's wanted. It's this
// far past a round figure, so that a core can begin on one.
pub fn pin(edit leeway: Leeway, left: Size, right: Size, wanted: Int, past_mark: Int = 0) -> Int {
  size = nearest(leeway.range(left, right).shifted(-past_mark), wanted - past_mark) + past_mark
  leeway.add(Bound { left, right, least: size, most: size })
  size
}

// The result is in hundredths of a millimeter if any are in the range, and otherwise in microns.
fn nearest(range: Limits, wanted: Int) -> Int {
  if range.rounded_in(hundredth_mm) is some(marks) {
    return length.round_down(wanted, hundredth_mm).clamp(marks.low, marks.high)
  }

  length.round_down(wanted, micron).clamp(range.low, range.high)
}

pub fn Slot.bound(self, limits: Limits, margin: Int = 0) -> Bound {
  Bound { left: @left, right: @right, least: limits.low + margin, most: limits.high - margin }
}

// All that its limits can reach, if they're moved no further than this.
pub fn Slot.outermost(self, furthest: Int = length.longest) -> Limits {
  Limits {
    low: @home.low + max(@moves.low, -furthest),
    high: @home.high + min(@moves.high, furthest),
  }
}

// Each window holds the narrower ones. They grow by a hundredth above and then a hundredth below,
// until they fill the drawn limits, which are moved if the core lies outside them.
pub fn Slot.window(self, width: Int) -> Limits {
  (extra, pair) = (width - length.round_down(@core.width(), hundredth_mm), 2 * hundredth_mm)
  below = extra / pair * hundredth_mm + max(extra % pair - hundredth_mm, 0)
  moved = min(max(0, @core.high - @home.high), @core.low - @home.low)
  low = (@core.low - below).clamp(@home.low + moved, @home.high + moved - width)
  Limits { low, high: low + width }
}

// Returns the widest limits within those allowed, and the least move that gets them. One of the
// `sizes` has to lie inside them by the margin.
pub fn Slot.loosest(self, allowed: Limits, sizes: Limits, margin: Int) -> (Int, Limits) {
  (to_low, to_high) = (allowed.low - @home.low, allowed.high - @home.high)
  if allowed.width() <= @home.width() {
    return (nearest(@moves.shared(Limits { low: to_high, high: to_low }), 0), allowed)
  }

  holding = Limits { low: sizes.low + margin - @home.high, high: sizes.high - margin - @home.low }
  moved = nearest(holding.shared(Limits { low: to_low, high: to_high }), 0)
  (moved, @home.shifted(moved))
}

// The workshop's drawing is as it was, but for added dimensions, and the moves and tightenings of
// those that aren't kept. So are the order's points, details and settings.
pub spec fn is_refitted(after: Order, before: Order) -> Bool {
  after.has_frame_of(before)
    and after.workshop.size >= before.workshop.size
    and (every at in before.workshop.size..after.workshop.size { after.workshop[at].is_added })
    and every at, was in before.workshop {
      now = after.workshop[at]
      now == was
        or (not was.is_kept
          and now == WorkshopDimension { ..was, tightened: now.tightened, moved: now.moved })
    }
}

// Every move and tightening in a plan is made here.
pub fn adjust(edit order: Order, at: Size, moved: Int, limits: Limits) {
  claim is_refitted(order, old order) and order.buyer == old order.buyer

  if order.workshop[at].is_kept { return }
  number = order.workshop[at].number
  {
    order.move_size(number, moved)
    order.tighten(number, limits)
  } catch _ {
    panic("a window lies within the drawn limits, as they may be moved")
  }
}
