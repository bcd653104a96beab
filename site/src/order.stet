// An order: the points along the instrument, and the two drawings that measure between them.
import json { Json }
import unicode
import ./chains { Link, PointId }
import ./dimensions { Answer, BuyerDimension, Concession, Side, Span, WorkshopDimension }
import ./length { Callout, Limits }
import ./names { set_apart }
import ./spelling { continues }

pub data Point { key id: PointId, name: Text }
pub Point is Json

pub data Details {
  instrument: Text = "",
  reference: Text = "",
  buyer: Text = "",
  workshop: Text = "",
}

pub Details is Json

// These are for the same buyer and order, so an answer under the earlier details still holds.
fn Details.is_continuation_of(self, earlier: Details) -> Bool {
  continues(@buyer, earlier.buyer) and continues(@reference, earlier.reference)
}

// An order that was saved before there were limits may be larger than this.
pub const most_points = 50
pub const most_dimensions = 100

// Why an edit can't be made.
pub type Refusal =
  | blank_name
  | name_taken
  | missing
  | not_tighter
  | not_wider
  | too_far(furthest: Int)
  | cannot_be_drawn
  | moved_further(numbers: List<Int>)
  | points_full
  | drawing_full

// The finest variation, either way, that the workshop can hold. No proposal goes below it.
pub type Finest = Int where 0 <= it <= length.longest and it % length.micron == 0

// The furthest that the workshop can move a size from its drawing, either way.
pub type Furthest = Int where 0 <= it <= length.longest and it % length.micron == 0

// The points are in their order along the instrument, which gives each dimension its direction.
pub type Order {
  pub readonly details: Details = Details {},
  pub finest: Finest = 2 * length.hundredth_mm,
  pub readonly furthest: Furthest = 0,
  pub readonly points: List<Point>,
  pub readonly workshop: List<WorkshopDimension>,
  pub readonly buyer: List<BuyerDimension>,
}
  // Nothing shares its id or its number.
  // allow(slow-guard): A drawing has tens of points and dimensions.
  claim every j in 0..@points.size {
    every i in 0..j { @points[i].id != @points[j].id }
  }
  // allow(slow-guard): A drawing has tens of points and dimensions.
  claim every j in 0..@workshop.size {
    every i in 0..j { @workshop[i].number < @workshop[j].number }
  }
  // allow(slow-guard): A drawing has tens of points and dimensions.
  claim every j in 0..@buyer.size {
    every i in 0..j { @buyer[i].number < @buyer[j].number }
  }
  // Every dimension lies between two of the points.
  // allow(slow-guard): A drawing has tens of points and dimensions.
  claim every dimension in @workshop { has_ends(@points, dimension.span) }
  // allow(slow-guard): A drawing has tens of points and dimensions.
  claim every dimension in @buyer { has_ends(@points, dimension.span) }
  // No size is ever further from the drawing than the order allows.
  // allow(slow-guard): A drawing has tens of points and dimensions.
  claim every dimension in @workshop { -@furthest <= dimension.moved <= @furthest }
  // These three hold of every edit, including one that's added later. No move, tightening or
  // concession is carried over to other figures, and nothing but the buyer's answer grants one.
  claim every method { keeps_adjusted_figures(old @workshop, @workshop) }
  claim every method { keeps_conceded_figures(old @buyer, @buyer) }
  claim every method except [record_answer] { grants_nothing_new(old @buyer, @buyer) }
  // No edit takes an order past a limit, or further past one.
  claim every method { @points.size <= max(old @points.size, 50) }
  claim every method { @workshop.size <= max(old @workshop.size, 100) }
  claim every method { @buyer.size <= max(old @buyer.size, 100) }
  // No edit leaves a concession granted for another buyer or another order number.
  claim every method {
    (continues(@details.buyer, old @details.buyer)
        and continues(@details.reference, old @details.reference))
      or every dimension in @buyer { dimension.concession?.answer != Answer.granted }
  }

pub Order is Json

fn has_ends(points: [Point], span: Span) -> Bool {
  points.any(point => point.id == span.from) and points.any(point => point.id == span.to)
}

pub fn Order.new() -> Order { Order { points: [], workshop: [], buyer: [] } }

pub fn Order.title(self) -> Str {
  if @details.instrument.is_blank() { "Untitled order" } else { @details.instrument }
}

// An answer belongs to one buyer and one order. Returns the numbers of the buyer's dimensions whose
// concessions need an answer again.
pub fn Order.set_details(edit self, details: Details) -> ignorable List<Int> {
  spec are_kept = continues(details.buyer, old @details.buyer)
    and continues(details.reference, old @details.reference)
  claim self == Order { ..old self, details, buyer: @buyer } and @buyer.size == old @buyer.size
  claim every at, was in old @buyer {
    if not are_kept and was.concession is some(asked) {
      @buyer[at] == BuyerDimension { ..was, concession: Concession { ..asked, answer: :awaited } }
    } else {
      @buyer[at] == was
    }
  }

  claim every number: Int {
    result.has(number) == any at, was in old @buyer { was.number == number and @buyer[at] != was }
  }

  var reopened = List<Int>()
  if not details.is_continuation_of(@details) {
    reopened = @buyer.filter(it => it != it.unanswered()).map(it => it.number)
    @buyer = @buyer.map(it => it.unanswered())
  }

  @details = details
  reopened
}

// How many points come before this one.
pub fn Order.place_of(self, id: PointId) -> Size? {
  claim if result is some(at) {
    at < @points.size and @points[at].id == id
  } else {
    every point in @points { point.id != id }
  }

  @points.find_where(point => point.id == id)
}

pub fn Order.name_of(self, id: PointId) -> Str {
  @points.first_where(point => point.id == id)?.name else "A removed point"
}

pub fn Order.describe(self, span: Span) -> Text {
  [span.from, span.to].map(id => set_apart(@name_of(id), is_narrow: true)).join(" → ")
}

// Returns a span's points in their order along the instrument.
pub fn Order.ends(self, span: Span) -> (PointId, PointId) {
  claim result == (span.from, span.to) or result == (span.to, span.from)
  claim if @place_of(result.0) is some(left) and @place_of(result.1) is some(right) { left < right }

  if @place_of(span.from) is some(from) and @place_of(span.to) is some(to) and to < from {
    (span.to, span.from)
  } else {
    (span.from, span.to)
  }
}

// Returns the places of a span's points in the list, with the earlier one first.
pub fn Order.places_of(self, span: Span) -> (Size, Size) {
  (left, right) = @ends(span)
  (
    @place_of(left) else panic("a dimension begins at a point"),
    @place_of(right) else panic("a dimension ends at a point"),
  )
}

// What the workshop has to work to, with any move and any tightening.
pub fn Order.links(self) -> List<Link> {
  claim result.size == @workshop.size
  claim every at, dimension in @workshop {
    result[at].number == dimension.number
      and (result[at].left, result[at].right) == @ends(dimension.span)
      and result[at].limits.low
        == (dimension.tightened else dimension.drawn.limits).low + dimension.moved
      and result[at].limits.high
        == (dimension.tightened else dimension.drawn.limits).high + dimension.moved
  }

  @workshop.map(dimension => {
    (left, right) = @ends(dimension.span)
    Link { number: dimension.number, left, right, limits: dimension.limits() }
  })
}

pub fn Order.workshop_dimension(self, number: Int) -> WorkshopDimension? {
  @workshop.first_where(it => it.number == number)
}

pub fn Order.buyer_dimension(self, number: Int) -> BuyerDimension? {
  @buyer.first_where(it => it.number == number)
}

pub fn Order.dimensions_at(self, id: PointId) -> Int {
  @workshop.count(it => it.span.touches(id)) + @buyer.count(it => it.span.touches(id))
}

// Adds a point at the far end, and returns its id.
pub fn Order.add_point(edit self, name: Str) -> ignorable PointId {
  claim if fails {
    self == old self
  } else {
    self == Order { ..old self, points: @points }
      and @points == old @points + [Point { id: result, name: unicode.trim(name) }]
  }

  claim (fails Refusal.points_full) == (old @points.size >= 50)

  if @points.size >= most_points { fail Refusal.points_full }
  id = (@points.map(point => point.id).max() else 0) + 1
  @points.push(Point { id, name: @free_name(name, id) })
  id
}

pub fn Order.rename_point(edit self, id: PointId, name: Str) {
  claim self == Order { ..old self, points: @points } and @points.size == old @points.size
  claim every at, before in old @points {
    if succeeds and before.id == id {
      @points[at] == Point { id, name: unicode.trim(name) }
    } else {
      @points[at] == before
    }
  }

  at = @place_of(id) else fail Refusal.missing
  @points[at].name = @free_name(name, id)
}

// Returns what was typed as a name for this point, unless it's blank or another point has it.
pub fn Order.free_name(self, typed: Str, id: PointId) -> Text {
  name = unicode.trim(typed)
  if name.is_empty() { fail Refusal.blank_name }
  if @points.any(it => it.id != id and spelling.is_same_name(it.name, name)) {
    fail Refusal.name_taken
  }

  name
}

// Puts a point just before another, or last.
pub fn Order.move_point(edit self, id: PointId, before: PointId?) {
  claim fails == not (old @points).any(it => it.id == id)
  claim self == Order { ..old self, points: @points } and is_permutation(@points, old @points)
  claim if (old self).place_of(id) is some(from) {
    others = (old @points)[..from] + (old @points)[from + 1..]
    to = others.find_where(it => it.id == before) else others.size
    @points == others[..to] + [(old @points)[from]] + others[to..]
  } else {
    self == old self
  }

  at = @place_of(id) else fail Refusal.missing
  moved = @points.remove(at)
  @points.insert(@points.find_where(point => point.id == before) else @points.size, moved)
}

// The dimensions that begin or end there go with it.
pub fn Order.remove_point(edit self, id: PointId) {
  claim fails == not (old @points).any(it => it.id == id)
  claim if fails {
    self == old self
  } else {
    @points == (old @points).filter(it => it.id != id)
      and @workshop == (old @workshop).filter(it => it.span.from != id and it.span.to != id)
      and @buyer == (old @buyer).filter(it => it.span.from != id and it.span.to != id)
  }

  claim @details == old @details and @finest == old @finest and @furthest == old @furthest

  at = @place_of(id) else fail Refusal.missing
  @workshop.retain(it => not it.span.touches(id))
  @buyer.retain(it => not it.span.touches(id))
  _ = @points.remove(at)
}

pub fn Order.is_full(self, side: Side) -> Bool {
  claim result == if side == :workshop { @workshop.size >= 100 } else { @buyer.size >= 100 }

  match side {
    :workshop => @workshop.size >= most_dimensions
    :buyer => @buyer.size >= most_dimensions
  }
}

// Returns the new dimension's number.
pub fn Order.add_dimension(edit self, side: Side, span: Span, drawn: Callout) -> ignorable Int {
  require drawn.is_in(side.unit)
  claim succeeds == (has_ends(old @points, span) and not (old self).is_full(side))
  claim if fails { self == old self }
  claim if succeeds and side == :workshop {
    self == Order { ..old self, workshop: @workshop }
      and @workshop == old @workshop + [WorkshopDimension { number: result, span, drawn }]
  }

  claim if succeeds and side == :buyer {
    self == Order { ..old self, buyer: @buyer }
      and @buyer == old @buyer + [BuyerDimension { number: result, span, drawn }]
  }

  if @is_full(side) { fail Refusal.drawing_full }
  if not has_ends(@points, span) { fail Refusal.missing }
  if side == :workshop {
    number = (@workshop.last()?.number else 0) + 1
    @workshop.push(WorkshopDimension { number, span, drawn })
    return number
  }

  number = (@buyer.last()?.number else 0) + 1
  @buyer.push(BuyerDimension { number, span, drawn })
  number
}

// A move, a tightening or a concession was made for the old figures, so it's dropped if they
// change.
pub fn Order.correct_dimension(edit self, side: Side, number: Int, span: Span, drawn: Callout) {
  require drawn.is_in(side.unit)
  claim succeeds == (has_ends(old @points, span) and (old self).has_dimension(side, number))
  claim if side == :workshop { @differs_only_in_workshop(old self, number) }
  claim if side == :buyer { @differs_only_in_buyer(old self, number) }
  claim if fails { self == old self }
  claim every at, before in old @workshop {
    if succeeds and side == :workshop and before.number == number {
      @workshop[at]
        == if before.span == span and before.drawn == drawn {
          before
        } else {
          WorkshopDimension { ..before, span, drawn, tightened: none, moved: 0 }
        }
    }
  }

  claim every at, before in old @buyer {
    if succeeds and side == :buyer and before.number == number {
      concession = if before.span == span and before.drawn == drawn {
        before.concession
      } else {
        none
      }

      @buyer[at] == BuyerDimension { number, span, drawn, concession }
    }
  }

  if not has_ends(@points, span) { fail Refusal.missing }
  if side == :workshop {
    at = @find_workshop(number)
    if (@workshop[at].span, @workshop[at].drawn) == (span, drawn) { return }
    @workshop[at] = WorkshopDimension { ..@workshop[at], span, drawn, tightened: none, moved: 0 }
  } else {
    at = @find_buyer(number)
    if (@buyer[at].span, @buyer[at].drawn) == (span, drawn) { return }
    @buyer[at] = BuyerDimension { number, span, drawn }
  }
}

pub fn Order.remove_dimension(edit self, side: Side, number: Int) {
  claim succeeds == (old self).has_dimension(side, number)
  claim @workshop == (old @workshop).filter(it => side != :workshop or it.number != number)
  claim @buyer == (old @buyer).filter(it => side != :buyer or it.number != number)
  claim @points == old @points
    and @details == old @details
    and @finest == old @finest
    and @furthest == old @furthest

  match side {
    :workshop => _ = @workshop.remove(@find_workshop(number))
    :buyer => _ = @buyer.remove(@find_buyer(number))
  }
}

fn Order.find_workshop(self, number: Int) -> Size {
  @workshop.find_where(it => it.number == number) else fail Refusal.missing
}

fn Order.find_buyer(self, number: Int) -> Size {
  @buyer.find_where(it => it.number == number) else fail Refusal.missing
}

// Adds a dimension that the workshop's own drawing doesn't have.
pub fn Order.add_control(edit self, span: Span, drawn: Callout) {
  require drawn.is_in(:mm)
  claim succeeds == (has_ends(old @points, span) and not (old self).is_full(:workshop))
  claim if fails {
    self == old self
  } else {
    self == Order { ..old self, workshop: @workshop }
      and @workshop.last() is some(added)
      and @workshop == old @workshop + [added]
      and added == WorkshopDimension { number: added.number, span, drawn, is_added: true }
  }

  at = @find_workshop(@add_dimension(:workshop, span, drawn))
  @workshop[at].is_added = true
}

// The limits have to lie within the drawn ones, as they've been moved. Passing just those takes a
// tightening back.
pub fn Order.tighten(edit self, number: Int, limits: Limits) {
  claim succeeds == (old @workshop).any(
    it => it.number == number
      and it.drawn.limits.low + it.moved <= limits.low
      and limits.high <= it.drawn.limits.high + it.moved
      and limits.is_on(length.micron)
  )
  claim @differs_only_in_workshop(old self, number)
  claim if fails { self == old self }
  claim every at, before in old @workshop {
    if succeeds and before.number == number {
      now = @workshop[at]
      now == WorkshopDimension { ..before, tightened: now.tightened }
        and now.limits() == limits
        and now.tightened != before.drawn.limits
    }
  }

  at = @find_workshop(number)
  drawn = @workshop[at].drawn
  unmoved = limits.shifted(-@workshop[at].moved)
  if not dimensions.is_tighter(unmoved, drawn) { fail Refusal.not_tighter }
  @workshop[at].tightened = if unmoved == drawn.limits { none } else { unmoved }
}

// Puts a size this far from where it was drawn. Any tightening goes along with it.
pub fn Order.move_size(edit self, number: Int, moved: Int) {
  claim succeeds == (old @workshop).any(
    it => it.number == number
      and -@furthest <= moved <= @furthest
      and dimensions.can_move(it.drawn, moved)
  )
  claim @differs_only_in_workshop(old self, number)
  claim if fails { self == old self }
  claim every at, before in old @workshop {
    if succeeds and before.number == number {
      (now, shift) = (@workshop[at], moved - before.moved)
      now == WorkshopDimension { ..before, moved }
        and now.callout().nominal == before.callout().nominal + shift
        and now.limits().low == before.limits().low + shift
        and now.limits().high == before.limits().high + shift
    }
  }

  at = @find_workshop(number)
  if not (-@furthest <= moved <= @furthest) { fail Refusal.too_far(@furthest) }
  if not dimensions.can_move(@workshop[at].drawn, moved) { fail Refusal.cannot_be_drawn }
  @workshop[at].moved = moved
}

// Drops a dimension's move and its tightening.
pub fn Order.restore(edit self, number: Int) {
  claim succeeds == (old self).has_dimension(:workshop, number)
  claim @differs_only_in_workshop(old self, number)
  claim every at, before in old @workshop {
    if before.number == number {
      @workshop[at] == WorkshopDimension { ..before, tightened: none, moved: 0 }
    }
  }

  at = @find_workshop(number)
  @workshop[at] = WorkshopDimension { ..@workshop[at], tightened: none, moved: 0 }
}

pub fn Order.set_kept(edit self, number: Int, is_kept: Bool) {
  claim succeeds == (old self).has_dimension(:workshop, number)
  claim @differs_only_in_workshop(old self, number)
  claim every at, before in old @workshop {
    if before.number == number { @workshop[at] == WorkshopDimension { ..before, is_kept } }
  }

  at = @find_workshop(number)
  @workshop[at].is_kept = is_kept
}

// Says whether a dimension was added for this order, and so isn't on the workshop's own drawing.
pub fn Order.set_added(edit self, number: Int, is_added: Bool) {
  claim succeeds == (old self).has_dimension(:workshop, number)
  claim @differs_only_in_workshop(old self, number)
  claim every at, before in old @workshop {
    if before.number == number { @workshop[at] == WorkshopDimension { ..before, is_added } }
  }

  at = @find_workshop(number)
  @workshop[at].is_added = is_added
}

pub fn Order.set_furthest(edit self, furthest: Furthest) {
  claim succeeds == (old @workshop).all(it => -furthest <= it.moved <= furthest)
  claim self == if fails { old self } else { Order { ..old self, furthest } }
  claim if fails Refusal.moved_further(numbers) {
    numbers == @workshop.filter(it => it.moved.abs() > furthest).map(it => it.number)
  }

  beyond = @workshop.filter(it => it.moved.abs() > furthest).map(it => it.number)
  if not beyond.is_empty() { fail Refusal.moved_further(beyond) }
  @furthest = furthest
}

// A new request replaces any earlier one, along with its answer.
pub fn Order.request_concession(edit self, number: Int, limits: Limits) {
  claim succeeds == (old @buyer).any(
    it => it.number == number
      and limits != it.drawn.limits
      and dimensions.is_wider(limits, it.drawn)
  )

  // It awaits its answer, so asking for wider limits never makes them so.
  claim if fails {
    self == old self
  } else {
    @has_new_concession(old self, number, Concession { limits, answer: :awaited, reference: "" })
  }

  at = @find_buyer(number)
  if not @buyer[at].can_request(limits) { fail Refusal.not_wider }
  @buyer[at].concession = Concession { limits }
}

pub fn Order.record_answer(edit self, number: Int, answer: Answer, reference: Str) {
  claim succeeds == (old @buyer).any(it => it.number == number and it.concession is not none)
  claim if fails { self == old self }

  // The answer is to the limits that were asked for, and to no others.
  claim every before in old @buyer {
    if before.number == number and before.concession is some(asked) {
      @has_new_concession(old self, number, Concession {
        ..asked,
        answer,
        reference: reference.trim(),
      })
    }
  }

  at = @find_buyer(number)
  asked = @buyer[at].concession else fail Refusal.missing
  @buyer[at].concession = Concession { limits: asked.limits, answer, reference: reference.trim() }
}

pub fn Order.withdraw_concession(edit self, number: Int) {
  claim succeeds == (old self).has_dimension(:buyer, number)
  claim if fails { self == old self } else { @has_new_concession(old self, number, none) }

  at = @find_buyer(number)
  @buyer[at].concession = none
}

spec fn keeps_adjusted_figures(before: [WorkshopDimension], after: [WorkshopDimension]) -> Bool {
  every now in after {
    (now.tightened is none and now.moved == 0) or any was in before {
      was.number == now.number and was.span == now.span and was.drawn == now.drawn
    }
  }
}

spec fn keeps_conceded_figures(before: [BuyerDimension], after: [BuyerDimension]) -> Bool {
  every now in after {
    now.concession is none or any was in before {
      was.number == now.number and was.span == now.span and was.drawn == now.drawn
    }
  }
}

spec fn grants_nothing_new(before: [BuyerDimension], after: [BuyerDimension]) -> Bool {
  every now in after {
    if now.concession is some(asked) and asked.answer == :granted { before.has(now) }
  }
}

spec fn Order.has_dimension(self, side: Side, number: Int) -> Bool {
  match side {
    :workshop => @workshop.any(it => it.number == number)
    :buyer => @buyer.any(it => it.number == number)
  }
}

// Everything is as it was, except perhaps the workshop dimension that has this number.
spec fn Order.differs_only_in_workshop(self, before: Order, number: Int) -> Bool {
  @has_frame_of(before)
    and @buyer == before.buyer
    and @workshop.size == before.workshop.size
    and (every at, was in before.workshop { was.number == number or @workshop[at] == was })
}

// Everything is as it was, except perhaps the buyer dimension that has this number.
spec fn Order.differs_only_in_buyer(self, before: Order, number: Int) -> Bool {
  @has_frame_of(before)
    and @workshop == before.workshop
    and @buyer.size == before.buyer.size
    and (every at, was in before.buyer { was.number == number or @buyer[at] == was })
}

pub spec fn Order.has_frame_of(self, before: Order) -> Bool {
  @points == before.points
    and @details == before.details
    and @finest == before.finest
    and @furthest == before.furthest
}

// One buyer dimension now has this concession. Its figures, and all else, are as they were.
spec fn Order.has_new_concession(
  self,
  before: Order,
  number: Int,
  concession: Concession?,
) -> Bool {
  @differs_only_in_buyer(before, number) and every at, was in before.buyer {
    if was.number == number { @buyer[at] == BuyerDimension { ..was, concession } }
  }
}
