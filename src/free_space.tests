fn rect(left: Int, top: Int, right: Int, bottom: Int) -> Rect { Rect { left, top, right, bottom } }

fn square_with(flaws: List<Rect>) -> FreeSpace {
  FreeSpace(Cloth { width: 100, length: 100, is_one_way: false, flaws })
}

test "a flaw leaves an opening on each side, a millimeter away" {
  expect square_with([rect(10, 30, 20, 40)]).openings
    == [rect(21, 0, 100, 100), rect(0, 41, 100, 100), rect(0, 0, 100, 29), rect(0, 0, 9, 100)]
}

test "a flaw that comes within a millimeter of every edge leaves nothing" {
  expect square_with([each(rect(1, 1, 99, 99), rect(0, 0, 100, 100))]).openings.is_empty()
}

test "an opening that lies inside another isn't kept" {
  var space = square_with([])
  space.remove(rect(0, 0, 30, 50))
  space.remove(rect(30, 0, 60, 50))
  expect space.openings == [rect(0, 50, 100, 100), rect(60, 0, 100, 100)]
}
