type Place = Int where 0 <= it <= 7
type Microns = Int where 0 <= it <= 255

// These limits lie so far below and above the size that one piece has, so they never contradict.
data Drawn { from: Place, to: Place, below: Microns, above: Microns }

fn bounds_around(piece: [Microns], drawn: [Drawn]) -> List<Bound> {
  drawn.filter(it => it.from != it.to).map(it => {
    size = (piece[it.to] - piece[it.from]) * micron
    (least, most) = (size - it.below * micron, size + it.above * micron)
    Bound { left: it.from, right: it.to, least, most }
  })
}

test "no size can gain a mark, but at the cost of one that would then be no further inside" (
  piece: [Microns; 8],
  drawn: [Drawn; 14],
) {
  limits = bounds_around(piece, drawn)
  places = widest_places(8, limits, micron) else panic("the piece meets them")
  spares = limits.map(it => {
    size = places[it.right] - places[it.left]
    min(size - it.least, it.most - size)
  })

  for at, spare in spares {
    expect spare >= 0
    expect Leeway.of(8, List.filled_by(limits.size, other => {
      kept = if other == at { spare + micron } else { min(spares[other], spare + micron) }
      Bound { ..limits[other], least: limits[other].least + kept, most: limits[other].most - kept }
    })) is none
  }
}

test "taking hundredths moves no size by more than one, or past a limit" (
  piece: [Microns; 8],
  drawn: [Drawn; 14],
) {
  (limits, places) = (bounds_around(piece, drawn), piece.map(it => it * micron))
  sizes = toward_hundredths(places, limits)
  for at, it in limits {
    expect it.least <= sizes[at] <= it.most and sizes[at] % micron == 0
    expect (sizes[at] - (places[it.right] - places[it.left])).abs() <= hundredth_mm
  }

  exact =
    List.filled_by(sizes.size, at => Bound { ..limits[at], least: sizes[at], most: sizes[at] })
  expect Leeway.of(8, exact) is not none
}
