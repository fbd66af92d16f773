import ./samples { plain, rect_at }

test "a flaw leaves an opening on each side, a millimeter away" {
  expect FreeSpace(plain(100, 100, [rect_at(10, 30, 10, 10)])).openings == [
    rect_at(21, 0, 79, 100),
    rect_at(0, 41, 100, 59),
    rect_at(0, 0, 100, 29),
    rect_at(0, 0, 9, 100),
  ]
}

test "a flaw that comes within a millimeter of every edge leaves nothing" {
  flaw = each(rect_at(1, 1, 98, 98), rect_at(0, 0, 100, 100))
  expect FreeSpace(plain(100, 100, [flaw])).openings.is_empty()
}

test "an opening that lies inside another isn't kept" {
  var space = FreeSpace(plain(100, 100))
  space.remove(rect_at(0, 0, 30, 50))
  space.remove(rect_at(30, 0, 30, 50))
  expect space.openings == [rect_at(0, 50, 100, 50), rect_at(60, 0, 40, 100)]
}
