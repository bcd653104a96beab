// Finds sizes that add up where several chains join two points, each as far inside its own limits
// as the others let it be. aim.stet checks what's found here before it goes on the sheet.
import ./bounds { Bound, Leeway }
import ./legs { Drawing }
import ./length { Grain, hundredth_mm, micron, round_down }

// Returns a size for each of these bounds, which are in microns and don't contradict each other.
pub fn sizes_for(points: Size, limits: [Bound]) -> List<Int> {
  if widest_places(points, limits, hundredth_mm) is some(places) {
    return limits.map(it => places[it.right] - places[it.left])
  }

  places = widest_places(points, limits, micron) else panic("some piece is in whole microns")
  toward_hundredths(places, limits)
}

// Places the points on a scale's marks, so that the size that's nearest to a limit is as far from
// it as it can be, and then likewise among the others. Returns none if the marks can't add up.
//
// All of the limits close in together, a mark at a time, or many at once while there's room. When
// a loop has no room for one more mark, the fewest go without it, and stop closing in.
fn widest_places(points: Size, limits: [Bound], grain: Grain) -> List<Int>? {
  var held = limits.map(it => it.rounded_in(grain)), places = List.filled(points, 0), marks = 1
  if not bounds.nudge(edit places, held) { return none }
  while held.any(it => closed_in(it, 1, grain) != it) {
    closer = held.map(it => closed_in(it, marks, grain))
    if bounds.nudge(edit places, closer) {
      (held, marks) = (closer, 2 * marks)
    } else if marks > 1 {
      marks /= 2
    } else {
      held = share_shortfall(held, closer)
    }
  }

  if not bounds.nudge(edit places, held) { panic("limits only close in while they can be met") }
  places
}

// Both ends come in by so many marks, or by as many as they can without crossing.
fn closed_in(bound: Bound, marks: Int, grain: Grain) -> Bound {
  amount = min(marks * grain, round_down((bound.most - bound.least) / 2, grain))
  Bound { ..bound, least: bound.least + amount, most: bound.most - amount }
}

// Returns bounds that allow just those pieces within `held` that miss the fewest of `closer`.
// Which ones they miss is left open, since a wider dimension may gain by the choice.
//
// A loop that can't close pulls each of its links toward one end, and that goes on until all of
// them can. This is Klein's method for a flow of least cost.
fn share_shortfall(held: [Bound], closer: [Bound]) -> List<Bound> {
  var pulls = List.filled(held.size, 0)
  loop {
    shared = List.filled_by(held.size, at => pulled(held[at], closer[at], pulls[at]))
    found = Drawing.of(shared).impossible_loop() else return shared
    for leg in found {
      pulls[leg.at] += if leg.is_forward { 1 } else { -1 }
    }
  }
}

// One pull takes a size to the last mark at that end, which it may then use, and two make it do so.
fn pulled(held: Bound, closer: Bound, pull: Int) -> Bound {
  (least, most) = match pull {
    0 => (closer.least, closer.most)
    1 => (closer.most, held.most)
    -1 => (held.least, closer.least)
    else => if pull > 0 { (held.most, held.most) } else { (held.least, held.least) }
  }

  Bound { ..held, least, most }
}

// Where hundredths can't all add up, each size in turn still takes one if the rest can make up for
// that. No size strays by more than a hundredth from where `places` has it.
fn toward_hundredths(places: [Int], limits: [Bound]) -> List<Int> {
  near = limits.map(it => {
    size = places[it.right] - places[it.left]
    Bound {
      ..it,
      least: max(it.least, size - hundredth_mm),
      most: min(it.most, size + hundredth_mm),
    }
  })

  var leeway = Leeway.of(places.size, near) else panic("these places meet the limits")
  for grain in [hundredth_mm, micron] {
    for it in limits {
      marks = leeway.range(it.left, it.right).rounded_in(grain) else continue

      // Rounding the places, and not the sizes, keeps the errors from adding up along a chain.
      wanted = round_down(places[it.right], grain) - round_down(places[it.left], grain)
      size = wanted.clamp(marks.low, marks.high)
      leeway.add(Bound { ..it, least: size, most: size })
    }
  }

  limits.map(it => leeway.range(it.left, it.right).low)
}
