// What the bench aims for: a size, and one variation either way. The size is the middle of a
// dimension's limits, unless it has to leave that so that several chains add up.
import ./balancing
import ./bounds { Bound }
import ./chains { Link, Part, distance, meets }
import ./dimensions { WorkshopDimension }
import ./length { Grain, Limits, hundredth_mm, micron }
import ./loops
import ./notation
import ./order { Order }

pub data Aim { size: Int, either_way: Int }

// Returns an aim for each of the workshop's dimensions.
pub fn aims_for(order: Order) -> List<Aim> {
  spec can_be_made = any part: Part { meets(part, order.links()) }
  claim result.size == order.workshop.size

  // Unless the dimensions contradict each other, some piece is at every aim's size at once.
  claim if can_be_made { add_up(result, order.links()) }

  // No aim reaches past its Least or Most, and its variation is the most that doesn't.
  claim every at, dimension in order.workshop { result[at].fills(dimension.limits()) }

  // They stay at their middles if those add up, or if nothing can.
  claim if not can_be_made or add_up(order.workshop.map(aim_for), order.links()) {
    result == order.workshop.map(aim_for)
  }

  (links, middles) = (order.links(), order.workshop.map(aim_for))
  if chains.find_part(links) is none or do_add_up(middles, links) { return middles }

  var aims = middles
  for group in loops.groups_of(links) catch _ { panic("a part can be made") } {
    if do_add_up(group.map(at => middles[at]), group.map(at => links[at])) { continue }
    limits = group.map(at => {
      (left, right) = order.places_of(order.workshop[at].span)
      Bound.of(left, right, links[at].limits)
    })

    for nth, size in balancing.sizes_for(order.points.size, limits) {
      aims[group[nth]] = aim_at(size, order.workshop[group[nth]].limits())
    }
  }

  if not do_add_up(aims, links) { panic("balanced aims add up") }
  aims
}

fn do_add_up(aims: [Aim], links: [Link]) -> Bool {
  require aims.size == links.size
  claim result == add_up(aims, links)

  exact = List.filled_by(links.size, at => {
    Link { ..links[at], limits: Limits { low: aims[at].size, high: aims[at].size } }
  })

  chains.find_part(exact) is not none
}

fn aim_at(size: Int, limits: Limits) -> Aim {
  claim result.fills(limits)

  if not limits.has(size) or size % micron != 0 { panic("a balanced size is within its limits") }
  around(size, limits, if size % hundredth_mm == 0 { hundredth_mm } else { micron })
}

spec fn add_up(aims: [Aim], links: [Link]) -> Bool {
  any piece: Part {
    every at, link in links { distance(piece, link.left, link.right) == aims[at].size }
  }
}

// The variation is in hundredths if the size is, and otherwise in microns.
spec fn Aim.fills(self, limits: Limits) -> Bool {
  mark = if @size % 10_000 == 0 { 10_000 } else { 1000 }
  spare = min(@size - limits.low, limits.high - @size)
  @size % mark == 0 and @either_way % mark == 0 and 0 <= @either_way <= spare < @either_way + mark
}

// The middle of a dimension's limits. It's in hundredths, which the calipers read. If no hundredth
// lies within the limits, aiming for one would make scrap, so then it's in microns.
fn aim_for(dimension: WorkshopDimension) -> Aim {
  spec low = dimension.limits().low
  spec high = dimension.limits().high

  // Whoever keeps to the aim never makes scrap.
  claim result.either_way >= 0
    and low <= result.size - result.either_way
    and result.size + result.either_way <= high

  // It's in hundredths wherever one lies within the limits.
  claim every hundredths: Int {
    if low <= hundredths * 10_000 <= high { result.is_middle_of(low, high, 10_000) }
  }

  claim result.is_middle_of(low, high, 10_000) or result.is_middle_of(low, high, 1000)

  coarse = centered(dimension.limits(), hundredth_mm)
  if dimension.limits().has(coarse.size) { coarse } else { centered(dimension.limits(), micron) }
}

// No mark is nearer to the middle than the size, and a mark more of variation would pass a limit.
spec fn Aim.is_middle_of(self, low: Int, high: Int, mark: Int) -> Bool {
  @size % mark == 0
    and -mark < 2 * @size - (low + high) <= mark
    and @either_way % mark == 0
    and (@size - @either_way - mark < low or @size + @either_way + mark > high)
}

fn centered(limits: Limits, grain: Grain) -> Aim {
  around(length.round_down((limits.low + limits.high + grain) / 2, grain), limits, grain)
}

fn around(size: Int, limits: Limits, grain: Grain) -> Aim {
  Aim { size, either_way: length.round_down(min(size - limits.low, limits.high - size), grain) }
}

pub fn Aim.written(self) -> Text {
  "{notation.figure(@size, :mm)} ±{notation.figure(@either_way, :mm)}"
}
