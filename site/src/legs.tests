fn bound(left: Size, right: Size, least: Int, most: Int) -> Bound {
  Bound { left, right, least, most }
}

fn places(legs: List<Leg>?) -> List<(Size, Bool)>? { (try legs).map(it => (it.at, it.is_forward)) }

test "a chain names its bounds by their places, and says which way each is crossed" {
  drawing = Drawing.of([bound(0, 2, 19, 21), bound(3, 4, 1, 2), bound(0, 1, 9, 11)])
  expect places(drawing.tightest(1, 2)) == some([(2, false), (0, true)])
  expect drawing.tightest(0, 3) is none and drawing.impossible_loop() is none
}

test "so does a loop that can't be met" {
  drawing = Drawing.of([bound(0, 1, 9, 11), bound(1, 2, 1, 2), bound(0, 1, 12, 13)])
  expect places(drawing.impossible_loop())?.sorted() == some([(0, true), (2, false)])
}
