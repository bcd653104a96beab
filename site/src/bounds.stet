// Works out where points can lie, given bounds on the distances between them. The plan asks that
// thousands of times, so unlike the search in chains.stet, this keeps only the figures and not the
// chains behind them. No verdict depends on it.
import ./length { Grain, Limits }

// Point `right` lies beyond point `left` by `least` to `most`. Points are numbered from 0.
pub data Bound { left: Size, right: Size, least: Int, most: Int }

pub fn Bound.of(left: Size, right: Size, limits: Limits) -> Bound {
  Bound { left, right, least: limits.low, most: limits.high }
}

pub fn Bound.limits(self) -> Limits { Limits { low: @least, high: @most } }

pub fn Bound.rounded_in(self, grain: Grain) -> Bound {
  Bound { ..self, least: length.round_up(@least, grain), most: length.round_down(@most, grain) }
}

// Nudges the points until they meet every bound. If they can't, it returns false and leaves them
// where they were. This is Bellman and Ford's method, which is quick when they nearly do already.
pub fn nudge(edit places: List<Int>, bounds: [Bound]) -> Bool {
  var nudged = copy places
  for _ in 0..=places.size {
    var is_still = true
    for bound in bounds {
      (left, right) = (nudged[bound.left], nudged[bound.right])
      if right - left > bound.most {
        nudged[bound.right] = left + bound.most
        is_still = false
      } else if right - left < bound.least {
        nudged[bound.left] = right - bound.least
        is_still = false
      }
    }

    if is_still {
      places = nudged
      return true
    }
  }

  false
}

// This stands for no bound at all. It's a thousand kilometers.
pub const endless = 100_000 * length.longest

// How far beyond each point every other can lie, under all of the bounds so far.
pub type Leeway { most: List<List<Int>> }

// Returns none if the bounds can't all be met. This is Floyd and Warshall's method.
pub fn Leeway.of(points: Size, bounds: [Bound]) -> Leeway? {
  var most = List.filled_by(points, from => List.filled_by(points, to => if from == to {
    0
  } else {
    endless
  }))

  for bound in bounds {
    most[bound.left][bound.right] = min(most[bound.left][bound.right], bound.most)
    most[bound.right][bound.left] = min(most[bound.right][bound.left], -bound.least)
  }

  var leeway = Leeway { most }
  for point in 0..points {
    leeway.shorten_by_way_of(point, point, 0)
    for other in 0..points {
      if leeway.most[other][other] < 0 { return none }
    }
  }

  leeway
}

pub fn Leeway.range(self, left: Size, right: Size) -> Limits {
  Limits { low: -@most[right][left], high: @most[left][right] }
}

// Adds a bound, or returns false and changes nothing if it can't be met along with the others.
pub fn Leeway.add(edit self, bound: Bound) -> ignorable Bool {
  range = @range(bound.left, bound.right)
  if max(range.low, bound.least) > min(range.high, bound.most) { return false }
  if bound.most < range.high { @shorten_by_way_of(bound.left, bound.right, bound.most) }
  if bound.least > range.low { @shorten_by_way_of(bound.right, bound.left, -bound.least) }
  true
}

// Takes in every chain that goes from `start` to `end` by a step of this size.
fn Leeway.shorten_by_way_of(edit self, start: Size, end: Size, step: Int) {
  onward = copy @most[end]
  for edit row in @most {
    so_far = row[start]
    if so_far == endless { continue }
    for to, rest in onward {
      if rest != endless and so_far + step + rest < row[to] { row[to] = so_far + step + rest }
    }
  }
}
