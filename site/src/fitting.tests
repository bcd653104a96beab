// Compares the plan with a slow model, which tries every way to set a small drawing's limits.
import ./dimensions { Answer, Span }
import ./length { Callout }
import ./planning { planned }
import ./samples { order_of }

// Every figure is a whole number of steps, so that both drawings can have it.
const step = length.inch / 100

type Letter = Int where 0 <= it <= 3
type Steps = Int where 0 <= it <= 2
type Offset = Int where -1 <= it <= 1

// `parent` picks which earlier point a link joins its own to, and `earlier` how it has been
// changed.
data Drawn { parent: Letter, offset: Offset, extra: Steps, earlier: Letter, keeps: Letter }
data Wanted { from: Letter, to: Letter, offset: Offset, width: Letter, answer: Answer? }

data Sample {
  places: [Letter; 4],
  links: [Drawn; 3],
  buyer: [Wanted; 4],
  furthest: Steps,
  is_fine: Bool,
}

fn callout(from: Int, to: Int, offset: Int, width: Int) -> Callout {
  nominal = (from - to).abs() * length.inch
  low = nominal + (offset - width / 2) * step
  Callout { nominal, limits: Limits { low, high: low + width * step } }
}

// The links join the four points by just one chain each, and the points are far apart.
fn order_for(sample: Sample) -> Order {
  var order = order_of([], [], points: 4)
  order.finest = if sample.is_fine { 0 } else { step / 2 }
  order.set_furthest(sample.furthest * step)
  ids = [1, 2, 3, 4].sorted_by(id => sample.places[id - 1])
  for at, link in sample.links {
    (from, to) = (ids[at + 1], ids[link.parent % (at + 1)])
    drawn = callout(from, to, link.offset, 1 + link.extra)
    order.add_dimension(:workshop, Span { from, to }, drawn)
    if link.earlier == 1 { order.move_size(at + 1, order.furthest) }
    if link.earlier == 2 {
      order.tighten(at + 1, Limits { ..drawn.limits, high: drawn.limits.low + step })
    }

    order.set_kept(at + 1, link.keeps == 3)
  }

  for wanted in sample.buyer {
    if wanted.from == wanted.to { continue }
    drawn =
      callout(wanted.from, wanted.to, wanted.offset, wanted.width + (wanted.from - wanted.to).abs())
    number = order.add_dimension(:buyer, Span { from: wanted.from + 1, to: wanted.to + 1 }, drawn)
    answer = wanted.answer else continue
    order.request_concession(number, Limits { ..drawn.limits, high: drawn.limits.high + step })
    order.record_answer(number, answer, "")
  }

  order
}

// Says whether each link is added to the distance between two points, subtracted or left out.
fn signs(order: Order, span: Span) -> List<Int> {
  for code in 0..27 {
    tried: List<Int> = [code % 3 - 1, code / 3 % 3 - 1, code / 9 - 1]
    var balance = List.filled(5, 0)
    for at, sign in tried + [-1] {
      ends = order.workshop.get(at)?.span else span
      balance[max(ends.from, ends.to)] += sign
      balance[min(ends.from, ends.to)] -= sign
    }

    if balance.all(it => it == 0) { return tried }
  }

  panic("one chain joins any two points")
}

data ModelTarget { signs: List<Int>, limits: Limits }

fn ModelTarget.is_met(self, choice: [Limits]) -> Bool {
  var low = 0, high = 0
  for at, sign in @signs {
    low += min(sign * choice[at].low, sign * choice[at].high)
    high += max(sign * choice[at].low, sign * choice[at].high)
  }

  @limits.low <= low and high <= @limits.high
}

fn limits_of(order: Order) -> List<Limits> { order.workshop.map(it => it.limits()) }

fn targets(order: Order) -> List<ModelTarget> {
  order.buyer.map(it => {
    drawn = ModelTarget { signs: signs(order, it.span), limits: it.drawn.limits }
    match it.concession {
      some(asked)
        if asked.answer != :refused and not drawn.is_met(limits_of(order)) => ModelTarget {
          ..drawn,
          limits: asked.limits,
        }
      else => drawn
    }
  })
}

fn every_choice(order: Order) -> List<List<Limits>> {
  var choices: List<List<Limits>> = [[]]
  for dimension in order.workshop {
    drawn = dimension.drawn.limits
    var options = List<Limits>()
    for low in drawn.low - order.furthest..=drawn.high + order.furthest by step {
      for high in low + 2 * order.finest
          ..=min(low + drawn.width(), drawn.high + order.furthest) by step {
        options.push(Limits { low, high })
      }
    }

    if dimension.is_kept { options = [dimension.limits()] }
    choices = choices.flat_map(so_far => options.map(it => so_far + [it]))
  }

  choices
}

// The ranges from the narrowest up, where one that isn't tightened counts as very wide.
fn tightened_widths(order: Order, choice: [Limits]) -> List<Int> {
  List
    .filled_by(3, at => {
      width = choice[at].width()
      if width < order.workshop[at].drawn.limits.width() { width } else { length.longest }
    })
    .sorted()
}

fn longest_move(order: Order, choice: [Limits]) -> Int {
  List
      .filled_by(3, at => {
        drawn = order.workshop[at].drawn.limits
        if order.workshop[at].is_kept {
          0
        } else {
          max(0, max(choice[at].high - drawn.high, drawn.low - choice[at].low))
        }
      })
      .max()
    else 0
}

fn check(sample: Sample) {
  order = order_for(sample)
  after = planned(order)

  // Rules 1 and 2.
  var choices = every_choice(order)
  for target in targets(order) {
    if target.is_met(limits_of(order)) { choices.retain(it => target.is_met(it)) }
  }

  for target in targets(order) {
    is_possible = choices.any(it => target.is_met(it))
    expect target.is_met(limits_of(after)) == is_possible
    if is_possible { choices.retain(it => target.is_met(it)) }
  }

  widths = tightened_widths(order, limits_of(after))
  for choice in choices {
    // Rule 3. Where the two first really differ, the plan's range is the wider.
    other = tightened_widths(order, choice)
    if [0, 1, 2].first_where(at => (widths[at] - other[at]).abs() > 2 * hundredth_mm) is some(at) {
      expect widths[at] > other[at]
    }

    // Rule 4.
    if [0, 1, 2].all(at => choice[at].width() >= after.workshop[at].limits().width()) {
      expect after.workshop.all(
        it => it.is_kept or it.moved.abs() <= longest_move(order, choice) + 2 * hundredth_mm
      )
    }
  }
}

test "the plan is as good as the best of every way to set the limits" (sample: Sample) {
  set_time_limit(120s)
  check(sample)
}

test "rounding adds little to a move, where three links have no room to spare" {
  check(Sample {
    places: [1, 0, 0, 1],
    links: [
      Drawn { parent: 0, offset: 0, extra: 1, earlier: 0, keeps: 0 },
      Drawn { parent: 0, offset: 1, extra: 1, earlier: 0, keeps: 0 },
      Drawn { parent: 2, offset: 0, extra: 2, earlier: 0, keeps: 0 },
    ],
    buyer: [
      Wanted { from: 0, to: 3, offset: 0, width: 2, answer: none },
      Wanted { from: 3, to: 2, offset: 1, width: 1, answer: some(:awaited) },
      Wanted { from: 0, to: 0, offset: 0, width: 0, answer: none },
      Wanted { from: 1, to: 2, offset: 1, width: 0, answer: some(:awaited) },
    ],
    furthest: 2,
    is_fine: false,
  })
}

test "the plan's own request doesn't make it move a size further" {
  check(Sample {
    places: [0, 2, 1, 0],
    links: [
      Drawn { parent: 0, offset: 0, extra: 2, earlier: 0, keeps: 0 },
      Drawn { parent: 0, offset: -1, extra: 1, earlier: 0, keeps: 0 },
      Drawn { parent: 2, offset: 1, extra: 1, earlier: 0, keeps: 0 },
    ],
    buyer: [
      Wanted { from: 0, to: 1, offset: 1, width: 1, answer: some(:granted) },
      Wanted { from: 2, to: 3, offset: 0, width: 0, answer: none },
      Wanted { from: 2, to: 1, offset: 0, width: 1, answer: none },
      Wanted { from: 1, to: 3, offset: 1, width: 1, answer: none },
    ],
    furthest: 2,
    is_fine: false,
  })
}
