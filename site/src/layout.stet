// Works out where everything goes in the diagram, in pixels. The buyer's dimensions are above the
// instrument and the workshop's are below it. No verdict depends on anything here.
import ./chains { PointId }
import ./dimensions { BuyerDimension, Side, Span, WorkshopDimension }
import ./length { Callout }
import ./notation
import ./order { Order }

const margin = 64
const caption_width = 24
const usual_length = 772
const least_gap = 44
const lane_height = 25
const name_height = 17
const character_width = 8
const longest_name = 16

// At the size that it's printed, this leaves room for the foot, even with the paper on its side.
const tallest_on_paper = 1000

// How far the sketch of the instrument reaches above and below its axis.
pub const half_instrument = 64

// A point, and where its name is written.
pub data Station { key id: PointId, name: Text, x: Int, name_y: Int = 0 }

// A dimension line, which runs from the point that it's measured from.
pub data Arrow { key number: Int, label: Text, from_x: Int, to_x: Int, y: Int = 0 }

pub data Layout {
  width: Int,
  height: Int,
  axis_y: Int,
  stations: List<Station>,
  buyer: List<Arrow>,
  workshop: List<Arrow>,
}

pub fn lay_out(order: Order) -> Layout {
  arranged(place_stations(order), order.buyer, order.workshop)
}

// Paper can't zoom or scroll. So the points close up to the usual width, which keeps the labels at
// their usual size, and the dimensions are shared among as many diagrams as it takes to fit a page.
pub fn lay_out_for_paper(order: Order) -> List<Layout> {
  spread = place_stations(order)
  full_length = max((spread.last()?.x else 0) - margin, usual_length)
  stations =
    spread.map(it => Station { ..it, x: margin + (it.x - margin) * usual_length / full_length })

  var count = 1
  loop {
    parts = List.filled_by(count, at => {
      arranged(stations, share(order.buyer, at, count), share(order.workshop, at, count))
    })

    is_finest = count >= max(order.buyer.size, order.workshop.size)
    if is_finest or parts.all(it => it.height <= tallest_on_paper) { return parts }
    count += 1
  }
}

fn share<T>(items: [T], at: Int, count: Int) -> [T] {
  items[(items.size * at).ceil_div(count)..(items.size * (at + 1)).ceil_div(count)]
}

fn arranged(
  take stations: List<Station>,
  wanted: [BuyerDimension],
  held: [WorkshopDimension],
) -> Layout {
  width = max(stations.last()?.x else 0, margin + usual_length) + margin
  var buyer = wanted.map(it => arrow(:buyer, it.number, it.span, it.drawn, stations))
  var workshop = held.map(it => workshop_arrow(it, stations))

  buyer_lanes = pack(buyer.map(it => extent_of(it, width)))
  buyer_bottom = 34 + (buyer_lanes.max() else 0) * lane_height
  for at, lane in buyer_lanes { buyer[at].y = buyer_bottom - lane * lane_height }

  axis_y = buyer_bottom + 14 + half_instrument
  names_top = axis_y + half_instrument + 20
  name_rows = pack(stations.map(it => text_extent(it.x, it.name)))
  for at, row in name_rows { stations[at].name_y = names_top + row * name_height }

  workshop_top = names_top + (name_rows.max() else 0) * name_height + 36
  workshop_lanes = pack(workshop.map(it => extent_of(it, width)))
  for at, lane in workshop_lanes { workshop[at].y = workshop_top + lane * lane_height }

  Layout {
    width,
    height: workshop_top + (workshop_lanes.max() else 0) * lane_height + 18,
    axis_y,
    stations,
    buyer,
    workshop,
  }
}

// The points are drawn to scale, except that close ones are moved apart to be read.
fn place_stations(order: Order) -> List<Station> {
  gaps = nominal_gaps(order)
  total = max(gaps.sum(), 1)
  var stations = List<Station>(), x = margin
  for at, point in order.points {
    if at > 0 { x += max(gaps[at - 1] * usual_length / total, least_gap) }
    stations.push(Station { id: point.id, name: shortened(point.name), x })
  }

  stations
}

// The distance from each point to the next. If neither drawing gives one, it's the others' average.
fn nominal_gaps(order: Order) -> List<Int> {
  var gaps = List<Int?>()
  for at in 1..order.points.size {
    gap = places_from(order, order.points[at - 1].id).get(order.points[at].id)
    gaps.push(if gap is some(size) and size > 0 { size } else { none })
  }

  known = gaps.filter_map(gap => gap)
  average = if known.is_empty() { 1 } else { known.sum() / known.size }
  gaps.map(gap => gap else average)
}

// How far beyond `start` each point that's joined to it lies, by either drawing's nominal sizes.
fn places_from(order: Order, start: PointId) -> Map<PointId, Int> {
  sizes = order.workshop.map(it => (order.ends(it.span), it.nominal()))
    + order.buyer.map(it => (order.ends(it.span), it.drawn.nominal))
  var places = Map<PointId, Int>()
  places[start] = 0
  loop {
    count = places.size
    for ((left, right), size) in sizes {
      if places.get(left) is some(x) and not places.has(right) { places[right] = x + size }
      if places.get(right) is some(x) and not places.has(left) { places[left] = x - size }
    }

    if places.size == count { return places }
  }
}

fn shortened(name: Str) -> Text {
  if name.char_count() <= longest_name { name } else { "{name.first_bytes(longest_name - 1)}…" }
}

fn arrow(side: Side, number: Int, span: Span, callout: Callout, stations: [Station]) -> Arrow {
  Arrow {
    number,
    label: "{side.tag(number)} {notation.written(callout, side.unit)}",
    from_x: x_of(span.from, stations),
    to_x: x_of(span.to, stations),
  }
}

fn workshop_arrow(dimension: WorkshopDimension, stations: [Station]) -> Arrow {
  plain = arrow(:workshop, dimension.number, dimension.span, dimension.callout(), stations)
  if dimension.moved == 0 { plain } else { Arrow { ..plain, label: "{plain.label} moved" } }
}

fn x_of(id: PointId, stations: [Station]) -> Int {
  stations.first_where(it => it.id == id)?.x
    else panic("a dimension lies between two of the points")
}

pub fn Arrow.left(self) -> Int { min(@from_x, @to_x) }

pub fn Arrow.right(self) -> Int { max(@from_x, @to_x) }

// A label is centered on its arrow, unless that would take it off the side of the diagram.
pub fn Arrow.label_x(self, width: Int) -> Int {
  half = half_width(@label)
  max(min((@from_x + @to_x) / 2, width - half), caption_width + half)
}

// A short arrow's label is wider than the arrow itself.
fn extent_of(arrow: Arrow, width: Int) -> (Int, Int) {
  (left, right) = text_extent(arrow.label_x(width), arrow.label)
  (min(left, arrow.left()), max(right, arrow.right()))
}

fn text_extent(middle: Int, text: Str) -> (Int, Int) {
  (middle - half_width(text), middle + half_width(text))
}

fn half_width(text: Str) -> Int { (text.char_count() + 1) * character_width / 2 }

// Gives each extent the first lane that has room. The short ones go first, as on any drawing.
fn pack(extents: [(Int, Int)]) -> List<Int> {
  var lanes = List.filled(extents.size, -1)
  for at in List.filled_by(extents.size, i => i).sorted_by(i => extents[i].1 - extents[i].0) {
    var taken = Set<Int>()
    for other, (left, right) in extents {
      if left < extents[at].1 and extents[at].0 < right { taken.add(lanes[other]) }
    }

    var lane = 0
    while taken.has(lane) { lane += 1 }
    lanes[at] = lane
  }

  lanes
}
