// Shares something out evenly, as water rises in joined tanks that have different heights.
import ./length { Grain }

// Raises the levels toward their tops, by the marks of a scale, for as long as they fit. The lowest
// goes as high as it can, and then likewise among the others. The first levels have to fit, and so
// does anything that's lower than levels that fit.
pub fn raise_evenly(
  take levels: List<Int>,
  tops: [Int],
  grain: Grain,
  fits: fn([Int]) -> Bool,
) -> List<Int> {
  var rising = List.filled_by(levels.size, at => at).filter(at => levels[at] < tops[at])
  while rising.map(at => levels[at]).min() is some(lowest) {
    // They rise together, in strides that double until one is too long, and then halve.
    var mark = length.round_down(lowest, grain), stride: Int = grain, is_too_long = false
    while stride >= grain and rising.any(at => levels[at] < tops[at]) {
      higher = raised(levels, rising, tops, mark + stride)
      if higher == levels or fits(higher) {
        (levels, mark) = (higher, mark + stride)
      } else {
        is_too_long = true
      }

      stride = if is_too_long { stride / 2 } else { stride * 2 }
    }

    // They can't all reach the next mark, and any that can't by itself stays where it is.
    var still_rising = List<Int>()
    for at in rising {
      higher = raised(levels, [at], tops, mark + grain)
      if higher != levels and not fits(higher) { continue }
      levels = higher
      if levels[at] < tops[at] { still_rising.push(at) }
    }

    rising = still_rising
  }

  levels
}

fn raised(take levels: List<Int>, chosen: [Int], tops: [Int], mark: Int) -> List<Int> {
  for at in chosen { levels[at] = mark.clamp(levels[at], tops[at]) }
  levels
}
