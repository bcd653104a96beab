// The shapes that a plan may give to the workshop's limits.
//
// A plan starts from one sample part. Each dimension gets a window around its size on that part,
// and then the part's points are shifted, which carries the windows along. With the windows' widths
// chosen, every rule is a bound on the shift between two points. And since the part stays well
// inside each window, with its points in order, the workshop keeps its room.
import ./bounds { Bound, Leeway }
import ./chains { PointId }
import ./dimensions { WorkshopDimension }
import ./length { Limits, hundredth_mm, micron }
import ./order { Order }

// One workshop dimension, between the points at these places in the list. `home` is its limits as
// drawn, `moves` is how far those may move, and `core` is its narrowest window.
pub data Slot { left: Size, right: Size, home: Limits, moves: Limits, core: Limits }

// `gaps` bound the shifts that keep the points in their order.
pub data Frame { points: Size, slots: List<Slot>, gaps: List<Bound> }

// Returns none if no part is well inside all of the limits that the workshop could be given.
pub fn Frame.of(order: Order) -> Frame? {
  points = order.points.size
  var slots = order.workshop.map(it => slot_for(order, it))
  gaps = List.filled_by(max(points - 1, 0), at => Bound {
    left: at,
    right: at + 1,
    least: 0,
    most: length.longest,
  })

  var leeway =
    try Leeway.of(points, gaps + slots.map(it => it.inside(it.outermost(), order.finest)))

  // A loose dimension has the most to spare, so it's the last to be centered.
  turns = List.filled_by(slots.size, at => at).sorted_by(at => slots[at].home.width())
  for at in turns { leeway.add(slots[at].inside(slots[at].home, order.finest)) }
  for at in turns {
    edit slot = slots[at]
    size = pin(edit leeway, slot.left, slot.right, (slot.home.low + slot.home.high) / 2)
    if not order.workshop[at].is_kept {
      slot.core = Limits { low: size - order.finest, high: size + order.finest }
    }
  }

  var shifts = List<Bound>()
  for gap in gaps {
    size = pin(edit leeway, gap.left, gap.right, 0)
    shifts.push(Bound { ..gap, least: gap.least - size, most: gap.most - size })
  }

  Frame { points, slots, gaps: shifts }
}

// A kept dimension has one window, which is the limits that it has now.
fn slot_for(order: Order, dimension: WorkshopDimension) -> Slot {
  (left, right) = places_of(order, order.ends(dimension.span))
  if dimension.is_kept {
    home = dimension.limits()
    return Slot { left, right, home, moves: Limits { low: 0, high: 0 }, core: home }
  }

  Slot {
    left,
    right,
    home: dimension.drawn.limits,
    moves: moves_for(order, dimension),
    core: dimension.drawn.limits,
  }
}

// The moves that the order allows, and that leave figures that a drawing could have.
fn moves_for(order: Order, dimension: WorkshopDimension) -> Limits {
  drawn = dimension.drawn
  Limits {
    low: -min(order.furthest, min(drawn.nominal - micron, drawn.limits.low)),
    high: min(order.furthest, length.longest - max(drawn.nominal, drawn.limits.high)),
  }
}

pub fn places_of(order: Order, ends: (PointId, PointId)) -> (Size, Size) {
  (
    order.place_of(ends.0) else panic("a dimension begins at a point"),
    order.place_of(ends.1) else panic("a dimension ends at a point"),
  )
}

// Fixes the distance between two points as near as it can be to the one that's wanted.
pub fn pin(edit leeway: Leeway, left: Size, right: Size, wanted: Int) -> Int {
  size = nearest(leeway.range(left, right), wanted)
  leeway.add(Bound { left, right, least: size, most: size })
  size
}

// The result is in hundredths of a millimeter if any are in the range, and otherwise in microns.
pub fn nearest(range: Limits, wanted: Int) -> Int {
  if range.rounded_in(hundredth_mm) is some(marks) {
    return length.round_down(wanted, hundredth_mm).clamp(marks.low, marks.high)
  }

  length.round_down(wanted, micron).clamp(range.low, range.high)
}

fn Slot.inside(self, limits: Limits, margin: Int) -> Bound {
  Bound { left: @left, right: @right, least: limits.low + margin, most: limits.high - margin }
}

// All that its limits can reach, if they're moved no further than this.
pub fn Slot.outermost(self, furthest: Int = length.longest) -> Limits {
  Limits {
    low: @home.low + max(@moves.low, -furthest),
    high: @home.high + min(@moves.high, furthest),
  }
}

// Each window holds the narrower ones. They grow by a hundredth above and then a hundredth below,
// until they fill the drawn limits, which are moved if the core lies outside them.
pub fn Slot.window(self, width: Int) -> Limits {
  (half, pair) = (@core.width() / 2, 2 * hundredth_mm)
  below =
    (width / pair * hundredth_mm + max(width % pair - hundredth_mm, 0)).clamp(half, width - half)
  moved = min(max(0, @core.high - @home.high), @core.low - @home.low)
  low = (@core.low + half - below).clamp(@home.low + moved, @home.high + moved - width)
  Limits { low, high: low + width }
}
