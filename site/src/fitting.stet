// Chooses the plan's moves and tightenings, by one rule at a time. slots.stet explains the method.
// It's exact where just one chain joins any two points, and their order leaves them room.
import ./bounds { Bound, Leeway }
import ./easing
import ./legs { Drawing, Leg }
import ./length { Grain, Limits, hundredth_mm, micron }
import ./leveling { raise_evenly }
import ./order { Order }
import ./slots { Frame, Slot, is_refitted }

// The limits that a buyer dimension should lie within, as a bound between its two points, and
// whether it does now.
pub data Target { bound: Bound, is_met: Bool }

// A target that has been taken on, with the chains of slots that are to meet it. `out` gives the
// longest that its distance can be, and `back` gives the shortest.
data TakenTarget { bound: Bound, out: List<Leg>, back: List<Leg> }

// `grains` has the scale that each bound is rounded inward to, if they've been chosen.
data Problem { frame: Frame, taken: List<TakenTarget> = [], grains: List<Grain> = [] }

// A range may end up this much narrower than it could be, for the sake of round figures.
const allowance = 2 * hundredth_mm

// `best` has the ranges that microns would have allowed, in the form that `ranges` gives.
pub data Fit { after: Order, best: List<Int> }

// Returns the order with the workshop's limits fitted to as many of the targets as it can, or none
// if it found no way to hold those that are met.
pub fn fitted(order: Order, frame: Frame, targets: [Target]) -> Fit? {
  claim if result is some(fit) {
    is_refitted(fit.after, order) and fit.after.buyer == order.buyer
  }

  var problem = Problem { frame }
  if not problem.take_on(order, targets) { return none }

  // The exact widths set the standard. Some are then given up, to get figures in hundredths.
  anywhere = List.filled(frame.slots.size, Int(order.furthest))
  exact = problem.widened(problem.narrowest(), anywhere, micron)
  least = List.filled_by(exact.size, at => least_width(frame.slots[at], exact[at]))
  problem.prefer_hundredths(least, anywhere)
  widths = problem.widened(least, anywhere, hundredth_mm)

  after = problem.applied(order, widths, least, problem.least_moves(widths, anywhere))
  best = List.filled_by(exact.size, at => {
    if problem.is_needed(at) and exact[at] < frame.slots[at].home.width() {
      exact[at]
    } else {
      length.longest
    }
  })

  Fit { after: easing.eased(after, problem.taken.map(it => it.bound)), best: best.sorted() }
}

// The tightened ranges, from the narrowest up. Any other dimension counts as very wide.
fn ranges(order: Order) -> List<Int> {
  order.workshop
    .map(it => if it.tightened is some(limits) and not it.is_kept {
      limits.width()
    } else {
      length.longest
    })
    .sorted()
}

fn sorted_moves(order: Order) -> List<Int> { order.workshop.map(it => it.moved.abs()).sorted() }

pub fn Fit.widens_narrowest(self, before: Order) -> Bool {
  ranges(@after).first() is some(now) and now > ranges(before)[0] + allowance
}

// The order has a range that's narrower, or a move that's longer, than rounding could account for.
pub fn Fit.improves_on(self, before: Order) -> Bool {
  (widths, moves, least_moves) = (ranges(before), sorted_moves(before), sorted_moves(@after))
  for at, best in @best {
    if widths[at] < best - allowance or moves[at] > least_moves[at] + allowance { return true }
  }

  false
}

// Holds the targets that are met, and then takes each of the rest if it can. The narrowest windows
// give each its best chance. Returns false if one that's met can't be held.
fn Problem.take_on(edit self, order: Order, targets: [Target]) -> Bool {
  cores = @frame.slots.map(it => it.core)
  drawing = Drawing.of(@frame.slots.map(it => it.bound(it.core)))
  var leeway = @leeway(@narrowest(), List.filled(cores.size, Int(order.furthest)))
  for target in targets.sorted_by(it => not it.is_met) {
    tried = with_chains(target.bound, drawing) else continue
    if leeway.add(tried.shifts(cores).rounded_in(micron)) {
      @taken.push(tried)
    } else if target.is_met {
      return false
    }
  }

  true
}

// Returns none if no chain joins the target's points.
fn with_chains(bound: Bound, cores: Drawing) -> TakenTarget? {
  TakenTarget {
    bound,
    out: try cores.tightest(bound.left, bound.right),
    back: try cores.tightest(bound.right, bound.left),
  } catch _ {
    panic("a part meets every core")
  }
}

fn Problem.narrowest(self) -> List<Int> { @frame.slots.map(it => it.core.width()) }

// Shares the room evenly among the dimensions in the taken targets' chains. The rest stay at their
// cores, where they're least in the way, until they're eased.
fn Problem.widened(self, widths: [Int], furthest: [Int], grain: Grain) -> List<Int> {
  tops = List.filled_by(widths.size, at => {
    if @is_needed(at) { @frame.slots[at].home.width() } else { widths[at] }
  })

  var shifts = List.filled(@frame.points, 0)
  raise_evenly(widths, tops, grain, tried => bounds.nudge(edit shifts, @bounds(tried, furthest)))
}

fn Problem.is_needed(self, at: Size) -> Bool {
  @taken.any(it => it.out.any(leg => leg.at == at) or it.back.any(leg => leg.at == at))
}

// A dimension that needn't be tightened isn't tightened for the sake of round figures.
fn least_width(slot: Slot, exact: Int) -> Int {
  if exact == slot.home.width() { return exact }
  max(length.round_up(exact - allowance, hundredth_mm), slot.core.width())
}

// Rounds each bound inward to hundredths, unless these widths would then no longer fit.
fn Problem.prefer_hundredths(edit self, widths: [Int], furthest: [Int]) {
  var leeway = @leeway(widths, furthest), grains = List<Grain>()
  for bound in @bounds(widths, furthest) {
    grains.push(if leeway.add(bound.rounded_in(hundredth_mm)) { hundredth_mm } else { micron })
  }

  @grains = grains
}

// Returns how far each size may move. The longest move is as short as it can be, and then likewise
// among the others.
fn Problem.least_moves(self, widths: [Int], furthest: [Int]) -> List<Int> {
  var shifts = List.filled(@frame.points, 0)
  negated(raise_evenly(negated(furthest), List.filled(furthest.size, 0), hundredth_mm, tried => {
    bounds.nudge(edit shifts, @bounds(widths, negated(tried)))
  }))
}

fn negated(amounts: [Int]) -> List<Int> { amounts.map(it => -it) }

// Shifts each window as little as it can. Those that no target needs take what's left, and are then
// opened up.
fn Problem.applied(self, before: Order, widths: [Int], least: [Int], furthest: [Int]) -> Order {
  claim is_refitted(result, before) and result.buyer == before.buyer

  var order = before, leeway = @leeway(widths, furthest)
  for at in List.filled_by(widths.size, at => at).sorted_by(at => not @is_needed(at)) {
    slot = @frame.slots[at]
    shift = slots.pin(edit leeway, slot.left, slot.right, 0)
    if slot.is_fixed { continue }
    (core, window) = (slot.core.shifted(shift), slot.window(widths[at]).shifted(shift))
    allowed = if @is_needed(at) { tidied(window, core, least[at], slot) } else { slot.outermost() }
    size = core.low + order.finest
    (moved, limits) = slot.loosest(allowed, Limits { low: size, high: size }, order.finest)
    slots.adjust(edit order, at, moved, limits)
  }

  order
}

// One dimension that needs microns can push the next in its chain off the hundredths.
fn tidied(window: Limits, core: Limits, least: Int, slot: Slot) -> Limits {
  rounded = window.rounded_in(hundredth_mm) else return window
  is_spared = window.width() < slot.home.width() and rounded.width() >= least
  if is_spared and core.lies_within(rounded) { rounded } else { window }
}

fn Problem.leeway(self, widths: [Int], furthest: [Int]) -> Leeway {
  Leeway.of(@frame.points, @bounds(widths, furthest)) else panic("these widths and moves fit")
}

// What the shifts have to meet, if the windows are this wide and each may move this far.
fn Problem.bounds(self, widths: [Int], furthest: [Int]) -> List<Bound> {
  windows = List.filled_by(widths.size, at => @frame.slots[at].window(widths[at]))
  var all = copy @frame.gaps
  for at, slot in @frame.slots {
    outermost = slot.outermost(furthest[at])
    (least, most) = (outermost.low - windows[at].low, outermost.high - windows[at].high)
    all.push(Bound { left: slot.left, right: slot.right, least, most })
  }

  for target in @taken { all.push(target.shifts(windows)) }
  List.filled_by(all.size, at => all[at].rounded_in(@grains.get(at) else micron))
}

// The shifts between its two points that keep the worst case within the target.
fn TakenTarget.shifts(self, windows: [Limits]) -> Bound {
  Bound {
    ..@bound,
    least: @bound.least + reach(@back, windows),
    most: @bound.most - reach(@out, windows),
  }
}

fn reach(chain: [Leg], windows: [Limits]) -> Int {
  chain.sum(it => if it.is_forward { windows[it.at].high } else { -windows[it.at].low })
}
