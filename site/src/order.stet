// An order: the points along the instrument, and the two drawings that measure between them.
import json { Json }
import unicode
import ./chains { Link, PointId }
import ./dimensions { Answer, BuyerDimension, Concession, Side, Span, WorkshopDimension }
import ./length { Callout, Limits }

pub data Point { key id: PointId, name: Text }
pub Point is Json

pub data Details {
  instrument: Text = "",
  reference: Text = "",
  buyer: Text = "",
  workshop: Text = "",
}

pub Details is Json

pub type Refusal = blank_name | name_taken | missing | not_tighter | not_wider

pub fn Refusal.explain(self) -> Str {
  match self {
    :blank_name => "Give the point a name."
    :name_taken => "Another point already has that name."
    :missing => "That's no longer in this order."
    :not_tighter => "Tightened limits have to lie within the drawn ones."
    :not_wider => "A concession has to be wider than the buyer's limits, and to include them."
  }
}

// The finest variation, either way, that the workshop can hold. No proposal goes below it.
pub type Finest = Int where 0 <= it <= length.longest and it % length.micron == 0

// The points are in their order along the instrument, which gives each dimension its direction.
pub type Order {
  pub details: Details = Details {},
  pub finest: Finest = 2 * length.hundredth_mm,
  pub readonly points: List<Point>,
  pub readonly workshop: List<WorkshopDimension>,
  pub readonly buyer: List<BuyerDimension>,
}
  // Nothing shares its id or its number.
  // allow(slow-guard): A drawing has tens of points and dimensions.
  claim every j in 0..@points.size {
    every i in 0..j { @points[i].id != @points[j].id }
  }
  // allow(slow-guard): A drawing has tens of points and dimensions.
  claim every j in 0..@workshop.size {
    every i in 0..j { @workshop[i].number < @workshop[j].number }
  }
  // allow(slow-guard): A drawing has tens of points and dimensions.
  claim every j in 0..@buyer.size {
    every i in 0..j { @buyer[i].number < @buyer[j].number }
  }
  // Every dimension lies between two of the points.
  // allow(slow-guard): A drawing has tens of points and dimensions.
  claim every dimension in @workshop { has_ends(@points, dimension.span) }
  // allow(slow-guard): A drawing has tens of points and dimensions.
  claim every dimension in @buyer { has_ends(@points, dimension.span) }

pub Order is Json

fn has_ends(points: [Point], span: Span) -> Bool {
  points.any(point => point.id == span.from) and points.any(point => point.id == span.to)
}

pub fn Order.new() -> Order { Order { points: [], workshop: [], buyer: [] } }

pub fn Order.title(self) -> Str {
  if @details.instrument.is_blank() { "Untitled order" } else { @details.instrument }
}

// How many points come before this one.
pub fn Order.place_of(self, id: PointId) -> Size? { @points.find_where(point => point.id == id) }

pub fn Order.name_of(self, id: PointId) -> Str {
  @points.first_where(point => point.id == id)?.name else "A removed point"
}

pub fn Order.describe(self, span: Span) -> Text { "{@name_of(span.from)} → {@name_of(span.to)}" }

// Returns a span's points in their order along the instrument.
pub fn Order.ends(self, span: Span) -> (PointId, PointId) {
  claim result == (span.from, span.to) or result == (span.to, span.from)
  claim if @place_of(result.0) is some(left) and @place_of(result.1) is some(right) { left < right }

  if @place_of(span.from) is some(from) and @place_of(span.to) is some(to) and to < from {
    (span.to, span.from)
  } else {
    (span.from, span.to)
  }
}

// What the workshop has to work to, with any tightening.
pub fn Order.links(self) -> List<Link> {
  claim result.size == @workshop.size
  claim every at, dimension in @workshop {
    result[at].number == dimension.number
      and (result[at].left, result[at].right) == @ends(dimension.span)
      and result[at].limits == (dimension.tightened else dimension.drawn.limits)
  }

  @workshop.map(dimension => {
    (left, right) = @ends(dimension.span)
    Link { number: dimension.number, left, right, limits: dimension.limits() }
  })
}

pub fn Order.workshop_dimension(self, number: Int) -> WorkshopDimension? {
  @workshop.first_where(it => it.number == number)
}

pub fn Order.buyer_dimension(self, number: Int) -> BuyerDimension? {
  @buyer.first_where(it => it.number == number)
}

pub fn Order.dimensions_at(self, id: PointId) -> Int {
  @workshop.count(it => it.span.touches(id)) + @buyer.count(it => it.span.touches(id))
}

// Adds a point at the far end, and returns its id.
pub fn Order.add_point(edit self, name: Str) -> ignorable PointId {
  id = (@points.map(point => point.id).max() else 0) + 1
  @points.push(Point { id, name: @free_name(name, id) })
  id
}

pub fn Order.rename_point(edit self, id: PointId, name: Str) {
  at = @place_of(id) else fail Refusal.missing
  @points[at].name = @free_name(name, id)
}

fn Order.free_name(self, typed: Str, id: PointId) -> Text {
  name = unicode.trim(typed)
  if name.is_empty() { fail Refusal.blank_name }
  if @points.any(it => it.id != id and unicode.name_key(it.name) == unicode.name_key(name)) {
    fail Refusal.name_taken
  }

  name
}

// Puts a point just before another, or last.
pub fn Order.move_point(edit self, id: PointId, before: PointId?) {
  at = @place_of(id) else fail Refusal.missing
  moved = @points.remove(at)
  @points.insert(@points.find_where(point => point.id == before) else @points.size, moved)
}

// The dimensions that begin or end there go with it.
pub fn Order.remove_point(edit self, id: PointId) {
  at = @place_of(id) else fail Refusal.missing
  @workshop.retain(it => not it.span.touches(id))
  @buyer.retain(it => not it.span.touches(id))
  _ = @points.remove(at)
}

// Returns the new dimension's number.
pub fn Order.add_dimension(edit self, side: Side, span: Span, drawn: Callout) -> ignorable Int {
  require drawn.is_in(side.unit)

  if not has_ends(@points, span) { fail Refusal.missing }
  if side == :workshop {
    number = (@workshop.last()?.number else 0) + 1
    @workshop.push(WorkshopDimension { number, span, drawn })
    return number
  }

  number = (@buyer.last()?.number else 0) + 1
  @buyer.push(BuyerDimension { number, span, drawn })
  number
}

// A tightening or a concession was made for the old figures, so it's dropped if they change.
pub fn Order.correct_dimension(edit self, side: Side, number: Int, span: Span, drawn: Callout) {
  require drawn.is_in(side.unit)

  if not has_ends(@points, span) { fail Refusal.missing }
  if side == :workshop {
    at = @find_workshop(number)
    if (@workshop[at].span, @workshop[at].drawn) == (span, drawn) { return }
    @workshop[at] = WorkshopDimension { number, span, drawn, is_added: @workshop[at].is_added }
  } else {
    at = @find_buyer(number)
    if (@buyer[at].span, @buyer[at].drawn) == (span, drawn) { return }
    @buyer[at] = BuyerDimension { number, span, drawn }
  }
}

pub fn Order.remove_dimension(edit self, side: Side, number: Int) {
  match side {
    :workshop => _ = @workshop.remove(@find_workshop(number))
    :buyer => _ = @buyer.remove(@find_buyer(number))
  }
}

fn Order.find_workshop(self, number: Int) -> Size {
  @workshop.find_where(it => it.number == number) else fail Refusal.missing
}

fn Order.find_buyer(self, number: Int) -> Size {
  @buyer.find_where(it => it.number == number) else fail Refusal.missing
}

// Adds a dimension that the workshop's own drawing doesn't have.
pub fn Order.add_control(edit self, span: Span, drawn: Callout) {
  require drawn.is_in(:mm)

  at = @find_workshop(@add_dimension(:workshop, span, drawn))
  @workshop[at].is_added = true
}

// Passing the drawn limits takes a tightening back.
pub fn Order.tighten(edit self, number: Int, limits: Limits) {
  claim @buyer == old @buyer and @points == old @points

  at = @find_workshop(number)
  if not dimensions.is_tighter(limits, @workshop[at].drawn) { fail Refusal.not_tighter }
  @workshop[at].tightened = if limits == @workshop[at].drawn.limits { none } else { limits }
}

// A new request replaces any earlier one, along with its answer.
pub fn Order.request_concession(edit self, number: Int, limits: Limits) {
  // Asking for wider limits never makes them so.
  claim every at, dimension in @buyer {
    if succeeds and dimension.number == number {
      dimension.agreed_limits() == dimension.drawn.limits
    } else {
      dimension == (old @buyer)[at]
    }
  }

  at = @find_buyer(number)
  drawn = @buyer[at].drawn
  if limits == drawn.limits or not dimensions.is_wider(limits, drawn) { fail Refusal.not_wider }
  @buyer[at].concession = Concession { limits }
}

pub fn Order.record_answer(edit self, number: Int, answer: Answer, reference: Str) {
  at = @find_buyer(number)
  asked = @buyer[at].concession else fail Refusal.missing
  @buyer[at].concession = Concession { limits: asked.limits, answer, reference: reference.trim() }
}

pub fn Order.withdraw_concession(edit self, number: Int) {
  at = @find_buyer(number)
  @buyer[at].concession = none
}
