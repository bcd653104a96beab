// Puts an order's state into words: its verdicts, changes and refusals, and the message to the
// buyer. The screens and the printed sheet both take those from here.
import ./chains { Step }
import ./comparison { Comparison, Finding, Flaw, Stack }
import ./dimensions { Answer, BuyerDimension, Concession, Side, WorkshopDimension }
import ./length { Callout, Limits, micron }
import ./names { set_apart }
import ./notation { mm }
import ./order { Order, Refusal, most_dimensions, most_points }

pub fn in_mm(limits: Limits) -> Text { notation.range(length.shown_limits(limits), :mm, places: 3) }

// A buyer's dimension as it would be drawn with other limits.
pub fn in_inches(dimension: BuyerDimension, limits: Limits) -> Text {
  "{notation.written(Callout { ..dimension.drawn, limits }, :inches)} in"
}

// What's noted under a workshop dimension's drawn figures, if anything is.
pub fn workshop_remark(dimension: WorkshopDimension) -> Text? {
  match dimension.adjustment() {
    :as_drawn => if dimension.is_added { "Added for this order" } else { none }
    :tightened => "Tightened to {notation.variation(dimension.callout(), :mm)}"
    :moved | :moved_and_tightened => "Moved to {notation.written(dimension.callout(), :mm)}"
  }
}

pub fn concession_remark(asked: Concession) -> Text { "Concession {asked.answer.name}" }

// Warns of what correcting a dimension would drop, if there's anything.
pub fn workshop_at_stake(dimension: WorkshopDimension) -> Text? {
  match dimension.adjustment() {
    :as_drawn => none
    :tightened => if_changed("tightening is")
    :moved => if_changed("move is")
    :moved_and_tightened => if_changed("move and its tightening are")
  }
}

pub fn buyer_at_stake(dimension: BuyerDimension) -> Text? {
  dimension.concession.map(_ => if_changed("concession is"))
}

fn if_changed(what: Str) -> Text { "If you change this dimension, its {what} dropped." }

// A workshop dimension's line under the sheet's changes, if it has one.
pub fn workshop_change(dimension: WorkshopDimension) -> Text? {
  claim (result is not none)
    == (dimension.is_added or dimension.moved != 0 or dimension.tightened is not none)

  (tag, now) = (Side.workshop.tag(dimension.number), notation.written(dimension.callout(), :mm))
  drawn = notation.written(dimension.drawn, :mm)
  how = match dimension.adjustment() {
    :as_drawn | :tightened if dimension.is_added =>
      return "{tag} is added to the workshop's drawing, as {now} mm."
    :as_drawn => return none
    :tightened => "tightened"
    :moved => "moved"
    :moved_and_tightened => "moved and tightened"
  }

  added = if dimension.is_added { "added to the workshop's drawing, and " } else { "" }
  "{tag} is {added}{how} from {drawn} to {now} mm."
}

// A buyer dimension's line there. Only a concession that's granted and needed is a change.
pub fn buyer_change(finding: Finding) -> Text? {
  claim (result is not none)
    == (finding.verdict != :passes and finding.dimension.concession?.answer == Answer.granted)

  dimension = finding.dimension
  asked = try dimension.concession
  if finding.verdict == :passes or asked.answer != :granted { return none }
  reference = if asked.reference.is_empty() { "" } else { " ({set_apart(asked.reference)})" }
  tag = Side.buyer.tag(dimension.number)
  terms = "{in_inches(dimension, asked.limits)}{reference}"
  if finding.verdict == :conceded { return "{tag} is accepted by concession at {terms}." }
  "{tag} has a concession for {terms}, which doesn't settle it."
}

// Writes a chain as a sum, such as "W2 + W3 − W1".
pub fn formula(steps: [Step]) -> Text {
  var text = ""
  for step in steps.sorted_by(it => not it.is_forward) {
    tag = Side.workshop.tag(step.link.number)
    text += match (text.is_empty(), step.is_forward) {
      (true, true) => tag
      (true, false) => "−{tag}"
      (false, true) => " + {tag}"
      (false, false) => " − {tag}"
    }
  }

  text
}

pub fn chain_text(stack: Stack) -> Text {
  if stack.is_one_chain() { return formula(stack.out) }
  "{formula(stack.shortest())} at least, {formula(stack.out)} at most"
}

// Joins items as in "B1, B2 and B4".
pub fn listed(items: [Text]) -> Text {
  [.., _, last] = items else return items.join("")
  "{items[..items.size - 1].join(", ")} and {last}"
}

pub fn headline(compared: Comparison) -> Text {
  (open, total) = (compared.unsettled().size, compared.findings.size)
  if compared.flaw is not none { return "The workshop's figures need checking" }
  if total == 0 { return "There's nothing to compare yet" }
  if open == 0 { return "Every buyer dimension is settled" }
  "{open} of {total.with_noun("buyer dimension", "buyer dimensions")} {if open == 1 { "breaks" } else { "break" }} the order"
}

pub fn explain(finding: Finding) -> Text {
  match finding.verdict {
    :passes =>
      "Even the worst part is within the buyer's limits, with {mm(margin(finding))} to spare."
    :conceded => "A part can be {overrun(finding)}, and the buyer has agreed to accept that."
    :outside => "A part can meet every workshop dimension and still be {overrun(finding)}."
    :uncontrolled =>
      "No chain of workshop dimensions joins these two points, so the distance could be anything."
    :contradictory =>
      "The workshop's dimensions contradict each other, so there's no range to compare."
  }
}

pub const no_buyer_dimensions = "None of the buyer's dimensions has been entered."

// Says why a dimension isn't settled, and where its concession stands.
pub fn open_item(finding: Finding) -> Text {
  "{Side.buyer.tag(finding.dimension.number)}: {explain(finding)}{concession_sentence(finding)}"
}

fn concession_sentence(finding: Finding) -> Str {
  match finding.dimension.concession?.answer else return "" {
    :awaited => " A concession has been requested."
    :refused => " A concession was refused."
    :granted => " The concession doesn't cover that."
  }
}

// An overrun is rounded up and a margin is rounded down, so that neither flatters the workshop.
fn overrun(finding: Finding) -> Text {
  (under, over) = finding.excess() else panic("a dimension that's outside its limits has a range")
  var ways = List<Text>()
  if under > 0 { ways.push("{mm(length.round_up(under, micron))} too short") }
  if over > 0 { ways.push("{mm(length.round_up(over, micron))} too long") }
  ways.join(" or ")
}

fn margin(finding: Finding) -> Int {
  (under, over) = finding.excess() else panic("a dimension that passes has a range")
  length.round_down(-max(under, over), micron)
}

pub fn explain_flaw(flaw: Flaw) -> Text {
  match flaw {
    :contradiction(found) => {
      tags = workshop_tags(found.steps.map(step => step.link.number))
      "No part can meet {tags} at once: at best they miss by {mm(-chains.reach(found.steps))}. Check their figures, and the order of the points."
    }
    :misfits(numbers) => "No part can meet {workshop_tags(numbers)} with its points in the order that they're listed. Check their figures, and the order of the points."
    :cramped(links) => "The workshop has less room than it needs on {workshop_tags(links.map(link => link.number))}. Check the figures, or lower “Finest it can hold” if the workshop really can work so finely."
    :out_of_order(first, second) => "“{set_apart(first.name)}” is listed before “{set_apart(second.name)}”, but the workshop's dimensions put it after. Check their figures, and the order of the points."
  }
}

pub fn explain_refusal(refusal: Refusal) -> Text {
  match refusal {
    :blank_name => "Give the point a name."
    :name_taken => "Another point already has that name."
    :missing => "That's no longer in this order."
    :not_tighter => "Tightened limits have to lie within the drawn ones."
    :not_wider => "A concession has to be wider than the buyer's limits, and to include them."
    :too_far(furthest) => "That's further from the drawn size than {mm(furthest)}, which is the furthest that the workshop can move one. That's set under Drawings."
    :cannot_be_drawn => "That would move the limits below zero, or past 10 meters."
    :moved_further(numbers) => "{workshop_tags(numbers)} {if numbers.size == 1 { "is" } else { "are" }} already moved further than that."
    :points_full => "An order can't have more than {most_points} points."
    :drawing_full => "A drawing can't have more than {most_dimensions} dimensions."
  }
}

pub fn workshop_tags(numbers: [Int]) -> Text {
  listed(numbers.sorted().map(number => Side.workshop.tag(number)))
}

pub fn buyer_tags(findings: [Finding]) -> Text {
  listed(findings.map(it => Side.buyer.tag(it.dimension.number)))
}

pub fn explain_left_out(findings: [Finding]) -> Text {
  (requests, are, them) = if findings.size == 1 {
    ("request", "is", "it")
  } else {
    ("requests", "are", "them")
  }

  "The {requests} for {buyer_tags(findings)} {are} left out, since a yes wouldn't settle {them}."
}

pub fn explain_reopened(numbers: [Int]) -> Text {
  tags = listed(numbers.map(number => Side.buyer.tag(number)))
  "{tags} {if numbers.size == 1 { "needs" } else { "need" }} an answer again, since a concession belongs to one buyer and one order."
}

// A message to the buyer, with a paragraph for each of these that has a concession.
pub fn request_letter(order: Order, findings: [Finding]) -> Text {
  requests = findings.filter_map(it => request(order, it, try it.dimension.concession))
  reference = if order.details.reference.is_blank() {
    ""
  } else {
    " ({set_apart(order.details.reference)})"
  }

  subject = "{set_apart(order.title())}{reference}"
  if requests is [only] { return "Concession request: {subject}\n{only}" }
  "Concession requests: {subject}\n\n{requests.join("\n\n")}"
}

// The worst case is rounded outward, so that it's never understated.
fn request(order: Order, finding: Finding, asked: Concession) -> Text {
  dimension = finding.dimension
  var lines: List<Text> = [
    "Dimension {Side.buyer.tag(dimension.number)}, {order.describe(dimension.span)}",
    "Your drawing: {spelled_out(dimension, dimension.drawn.limits)}",
  ]

  if finding.stack is some(stack) {
    inches = notation.range(stack.range.rounded_out(length.inch / 10_000), :inches)
    lines.push("Our worst case: {inches} in ({in_mm(stack.range)} mm)")
  }

  lines.push("We ask you to accept: {spelled_out(dimension, asked.limits)}")
  lines.join("\n")
}

fn spelled_out(dimension: BuyerDimension, limits: Limits) -> Text {
  "{in_inches(dimension, limits)} ({notation.range(limits, :inches)} in)"
}
