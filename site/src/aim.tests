import ./dimensions { Span }
import ./length { Callout }
import ./samples { mm, order_of }

fn drawn_between(low: Int, high: Int) -> WorkshopDimension {
  drawn = Callout { nominal: mm("30"), limits: Limits { low, high } }
  WorkshopDimension { number: 1, span: Span { from: 1, to: 2 }, drawn }
}

fn aim_between(low: Str, high: Str) -> Text { aim_for(drawn_between(mm(low), mm(high))).written() }

test "the aim is the middle of the limits, wherever the size lies" {
  expect aim_between("29.8", "30.2") == "30.00 ±0.20"
  expect aim_between("29.9", "30.3") == "30.10 ±0.20"
  expect aim_between("27.3", "27.36") == "27.33 ±0.03"
}

test "a middle between two hundredths is rounded, and the variation shrinks to fit" {
  expect aim_between("31.8", "31.95") == "31.88 ±0.07"
  expect aim_between("12.914", "12.954") == "12.93 ±0.01"
  expect aim_between("12.319", "13.081") == "12.70 ±0.38"

  // Half of the range is 0.1 mm, but that much below 25.40 would be too short.
  expect aim_between("25.301", "25.501") == "25.40 ±0.09"
}

test "the aim is in microns only if no hundredth lies within the limits" {
  expect aim_between("12.912", "12.92") == "12.92 ±0.00"
  expect aim_between("12.912", "12.918") == "12.915 ±0.003"
  expect aim_between("12.911", "12.914") == "12.913 ±0.001"
  expect aim_between("12.915", "12.915") == "12.915 ±0.00"
}

test "the shortest and longest limits have an aim" {
  expect aim_between("0", "0.004") == "0.00 ±0.00"
  expect aim_between("0", "10000") == "5000.00 ±5000.00"
  expect aim_between("9999.999", "10000") == "10000.00 ±0.00"
}

fn aims_of(workshop: [Str]) -> List<Text> {
  aims_for(order_of(workshop, [], points: 9)).map(it => it.written())
}

test "two dimensions between the same points share one size" {
  expect aims_of(["AB 19 .1", "BA 19.2 .2"]) == ["19.05 ±0.05", "19.05 ±0.05"]
}

test "what the narrowest can't use goes to the others" {
  expect aims_of(["AB 19 .1", "BC 29.17 .01", "AC 48.05 .1"])
    == ["18.94 ±0.04", "29.17 ±0.01", "48.11 ±0.04"]
}

test "a hundredth that only some can have goes where a wider dimension gains by it" {
  // The first eight share 0.12 mm, so each gets ±0.01 and four get ±0.02. W9 wants its own
  // four links long, so it's widest if the other four get those.
  chain: List<Str> = [
    "AB 10 .1", "BC 10 .1", "CD 10 .1", "DE 10 .1", "EF 10 .1", "FG 10 .1", "GH 10 .1",
  ]
  expect aims_of(chain + ["AH 71.08 .5", "AE 40.8 .5"])[8] == "40.36 ±0.06"
  expect aims_of(chain + ["AH 71.08 .5", "DH 40.8 .5"])[8] == "40.36 ±0.06"
}

test "a contradiction anywhere leaves every aim at its middle" {
  expect aims_of(["AB 19 .1", "AB 19.2 .2", "CD 10 .1", "CD 11 .1"])
    == ["19.00 ±0.10", "19.20 ±0.20", "10.00 ±0.10", "11.00 ±0.10"]
}

fn in_microns(workshop: [Str]) -> List<Int> {
  aims = aims_for(order_of(workshop, [], points: 9))
  List.filled_by(aims.size, at => at + 1).filter(it => aims[it - 1].size % hundredth_mm != 0)
}

test "aims are in microns only where hundredths can't add up" {
  // Each of the first three has a hundredth within its limits, but 10.00 and 10.00 aren't 20.01.
  narrow: List<Str> = ["AB 10.004 .004", "BC 10.004 .004", "AC 20.01 .004"]
  loose: List<Str> = ["CD 12.6 .1", "DE 12.6 .1", "CE 25.81 .5"]
  expect in_microns(narrow + loose) == [2, 3]
  expect aims_of(narrow + loose)[3..] == ["12.67 ±0.03", "12.67 ±0.03", "25.34 ±0.03"]

  // No hundredth is within W1, so one other in its loop has to make up for it.
  chain: List<Str> = [
    "AB 12.915 .003", "BC 10 .1", "CD 10 .1", "DE 10 .1", "EF 10 .1", "FG 10 .1", "GH 10 .1",
  ]
  expect in_microns(chain + ["AH 73.57 .5"]) == [1, 8]
  expect in_microns(chain + ["AH 73.57 .5", "BE 30.7 .5"]) == [1, 8]
  expect aims_of(chain + ["AH 73.57 .5"])[0] == "12.915 ±0.003"
}

test "a loop's middles stay if they add up, even in microns, whatever another loop needs" {
  expect aims_of(["AB 12.915 .003", "BC 12.915 .003", "AC 25.825 .105", "CD 19 .1", "CD 19.2 .2"])
    == ["12.915 ±0.003", "12.915 ±0.003", "25.83 ±0.10", "19.05 ±0.05", "19.05 ±0.05"]
}

type Letter = Int where 0 <= it <= 4
type Marks = Int where 0 <= it <= 7
type Trim = Int where 0 <= it <= 4

// These limits begin `offset` hundredths from the size, and `trim` microns are cut from each end.
data Drawn { offset: Marks, extra: Marks, trim: Trim }
data Crossing { from: Letter, to: Letter, drawn: Drawn }

fn add_drawn(edit order: Order, from: Int, to: Int, drawn: Drawn) {
  nominal = (to - from).abs() * mm("10")
  low = nominal + (drawn.offset - 6) * hundredth_mm
  high = low + (drawn.extra + 2) * hundredth_mm
  limits = Limits { low: low + drawn.trim * micron, high: high - drawn.trim % 3 * micron }
  order.add_dimension(:workshop, Span { from: from + 1, to: to + 1 }, Callout { nominal, limits })
}

// Tries every piece in hundredths, for a drawing whose first four dimensions run from each point to
// the next. Returns the variations of the best one, narrowest first.
fn best_variations(links: [Link]) -> List<Int>? {
  var pieces: List<List<Int>> = [[0]]
  for link in links[..4] {
    var longer = List<List<Int>>()
    for piece in pieces {
      for marks in link.limits.low / 10_000..=link.limits.high / 10_000 {
        longer.push(piece + [piece[piece.size - 1] + marks * 10_000])
      }
    }

    pieces = longer
  }

  spares = pieces.map(
    piece => links
      .map(link => {
        size = piece[link.right - 1] - piece[link.left - 1]
        min(size - link.limits.low, link.limits.high - size).floor_div(10_000) * 10_000
      })
      .sorted()
  )
  spares.filter(it => it[0] >= 0).max()
}

test "no piece in hundredths has wider variations, and a lone chain keeps its middle" (
  chain: [Drawn; 4],
  crossings: [Crossing; 3],
) {
  var order = order_of([], [])
  for at, drawn in chain { add_drawn(edit order, at, at + 1, drawn) }
  for it in crossings {
    if it.from != it.to { add_drawn(edit order, it.from, it.to, it.drawn) }
  }

  (aims, links) = (aims_for(order), order.links())
  for at in 0..4 {
    is_crossed = links[4..].any(it => it.left <= at + 1 < it.right)
    if not is_crossed { expect aims[at] == aim_for(order.workshop[at]) }
  }

  best = best_variations(links) else return
  expect aims.map(it => it.either_way).sorted() == best
  expect aims.all(it => it.size % hundredth_mm == 0)
  for at, link in links {
    expect aims[at].size == aims[link.left - 1..link.right - 1].sum(it => it.size)
  }
}
