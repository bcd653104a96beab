test "levels share evenly, and what one can't use goes to the others" {
  expect raise_evenly([0, 0, 0], [99, 10, 99], 1, it => it.sum() <= 100) == [45, 10, 45]
  expect raise_evenly([0, 0, 0], [99, 99, 99], 1, it => it[0] + it[1] <= 20 and it[1] + it[2] <= 50)
    == [10, 10, 40]
}

test "levels go by the marks, except to reach a top, and none is lowered" {
  expect raise_evenly([3, 3, 47], [99, 14, 99], 10, it => it.sum() <= 99) == [30, 14, 50]
  expect raise_evenly([-35, -35], [0, 0], 10, it => it.sum() <= -41) == [-20, -30]
}

test "it's the same as raising the lowest by one mark, again and again" (
  tops: [u8; 4],
  first: u8,
  second: u8,
) {
  caps = tops.map(it => Int(it))
  var slow = List.filled(4, 0), open: List<Int> = [0, 1, 2, 3]
  while open.min_by(at => slow[at]) is some(at) {
    slow[at] += 1
    if slow[at] > caps[at] or not is_within(slow, first, second) {
      slow[at] -= 1
      open.retain(it => it != at)
    }
  }

  expect raise_evenly([0, 0, 0, 0], caps, 1, it => is_within(it, first, second)) == slow
}

fn is_within(levels: [Int], first: Int, second: Int) -> Bool {
  levels[0] + 2 * levels[1] <= first and levels[1..].sum() <= second
}
