// The dimensions on the two drawings, with what has been done about them since they were drawn.
import json { Json }
import ./chains { PointId }
import ./length { Callout, Limits, Unit }

pub table Side | unit: Unit | letter: Str | owner: Str {
  workshop     | :mm        | "W"         | "workshop"
  buyer        | :inches    | "B"         | "buyer"
}

// A dimension's name on the page and on paper, such as W3.
pub fn Side.tag(self, number: Int) -> Text { "{@letter}{number}" }

// The two points that a dimension lies between. Either may be the one that it's measured from.
pub data Span { from: PointId, to: PointId } where from != to
pub Span is Json

pub fn Span.touches(self, point: PointId) -> Bool { @from == point or @to == point }

// `is_added` marks a dimension that isn't on the workshop's drawing, and was added for this order.
// `tightened` lies within the drawn limits, and `moved` then shifts it along with the size. No plan
// or proposal changes a dimension that `is_kept`.
pub data WorkshopDimension {
  key number: Int,
  span: Span,
  drawn: Callout,
  tightened: Limits? = none,
  is_added: Bool = false,
  moved: Int = 0,
  is_kept: Bool = false,
}
  where drawn.is_in(:mm)
    and can_move(drawn, moved)
    and (if tightened is some(limits) { is_tighter(limits, drawn) } else { true })

pub WorkshopDimension is Json

// Tightening can only narrow what the workshop drew.
pub fn is_tighter(limits: Limits, drawn: Callout) -> Bool {
  drawn.limits.low <= limits.low
    and limits.high <= drawn.limits.high
    and limits.is_on(length.micron)
}

// A move has to leave figures that a drawing could have.
pub fn can_move(drawn: Callout, amount: Int) -> Bool {
  claim result
    == (amount % 1000 == 0
      and 0 < drawn.nominal + amount <= length.longest
      and 0 <= drawn.limits.low + amount
      and drawn.limits.high + amount <= length.longest)

  amount % length.micron == 0
    and -drawn.nominal < amount
    and -drawn.limits.low <= amount <= length.longest - max(drawn.nominal, drawn.limits.high)
}

// The limits that the workshop has to work to.
pub fn WorkshopDimension.limits(self) -> Limits {
  claim @drawn.limits.low + @moved <= result.low and result.high <= @drawn.limits.high + @moved
  claim result.low % 1000 == 0 and result.high % 1000 == 0

  (@tightened else @drawn.limits).shifted(@moved)
}

// The size as it's drawn and moved, which may lie outside the limits.
pub fn WorkshopDimension.nominal(self) -> Int { @drawn.nominal + @moved }

// What has been done to a workshop dimension since it was drawn.
pub type Adjustment = as_drawn | tightened | moved | moved_and_tightened

pub fn WorkshopDimension.adjustment(self) -> Adjustment {
  match (@moved != 0, @tightened is not none) {
    (false, false) => :as_drawn
    (false, true) => :tightened
    (true, false) => :moved
    (true, true) => :moved_and_tightened
  }
}

pub fn WorkshopDimension.is_as_drawn(self) -> Bool { @adjustment() == :as_drawn }

pub fn WorkshopDimension.callout(self) -> Callout {
  Callout { nominal: @nominal(), limits: @limits() }
}

pub table Answer | label: Str {
  awaited        | "Awaited"
  granted        | "Granted"
  refused        | "Refused"
}

pub Answer is Json

// Wider limits that the buyer has been asked to accept. `reference` says who answered, and where.
pub data Concession { limits: Limits, answer: Answer = :awaited, reference: Text = "" }
pub Concession is Json

pub data BuyerDimension {
  key number: Int,
  span: Span,
  drawn: Callout,
  concession: Concession? = none,
}
  where drawn.is_in(:inches)
    and (if concession is some(asked) { is_wider(asked.limits, drawn) } else { true })

pub BuyerDimension is Json

pub fn is_wider(limits: Limits, drawn: Callout) -> Bool {
  0 <= limits.low <= drawn.limits.low
    and drawn.limits.high <= limits.high <= length.longest
    and limits.is_on(Unit.inches.grain)
}

// A request has to include the drawn limits, and to go beyond them.
pub fn BuyerDimension.can_request(self, limits: Limits) -> Bool {
  limits != @drawn.limits and is_wider(limits, @drawn)
}

// The limits of a concession that has been granted, or still may be.
pub fn BuyerDimension.unrefused_limits(self) -> Limits? {
  if @concession is some(asked) and asked.answer != :refused { asked.limits } else { none }
}

// The limits that the buyer has agreed to. A concession counts only once it has been granted.
pub fn BuyerDimension.agreed_limits(self) -> Limits {
  claim result == match @concession {
    some(Concession { limits, answer: :granted, .. }) => limits
    else => @drawn.limits
  }

  if @concession is some(asked) and asked.answer == :granted { asked.limits } else { @drawn.limits }
}

// The same dimension, with any concession awaiting its answer. The note of who answered stays.
pub fn BuyerDimension.unanswered(self) -> BuyerDimension {
  asked = @concession else return self
  BuyerDimension { ..self, concession: Concession { ..asked, answer: :awaited } }
}
