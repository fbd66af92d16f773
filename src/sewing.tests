import ./samples { one_way, plain, rect_at }

expect one_way(900, 1500).below(500) == some(one_way(900, 1000))
expect plain(100_000, 100_000).below(99_999) == some(plain(100_000, 1))
expect plain(900, 550).below(each(550, 551, 100_000)) is none

test "the rest keeps its flaws in their order, measured from its new top edge" {
  flaws: List<Rect> = [
    rect_at(500, 900, 20, 20),
    rect_at(800, 100, 30, 30),
    rect_at(0, 700, 10, 10),
  ]
  expect plain(900, 1500, flaws).below(500)
    == some(plain(900, 1000, [rect_at(500, 400, 20, 20), rect_at(0, 200, 10, 10)]))
}

test "a flaw that's cut through leaves its lower part, and one that ends at the cut leaves nothing" {
  cloth = plain(900, 1000, [rect_at(7, 490, 5, 20)])
  expect cloth.below(490) == some(plain(900, 510, [rect_at(7, 0, 5, 20)]))
  expect cloth.below(491) == some(plain(900, 509, [rect_at(7, 0, 5, 19)]))
  expect cloth.below(509) == some(plain(900, 491, [rect_at(7, 0, 5, 1)]))
  expect cloth.below(510) == some(plain(900, 490))
}
