import random
import ./samples { free, on_grain, one_way, plain, rect_at }

test "pieces may share an edge, and use every millimeter" {
  cuts = lay_out([on_grain(40, 50), on_grain(60, 50)], plain(100, 50)) else panic("no layout")
  expect cuts.map(cut => cut.place) == [rect_at(0, 0, 60, 50), rect_at(60, 0, 40, 50)]
}

test "only a free piece on plain cloth is turned to fit" {
  cuts = lay_out([free(10, 80)], plain(80, 10)) else panic("no layout")
  expect cuts == [Cut { piece: free(10, 80), place: rect_at(0, 0, 80, 10), is_turned: true }]
  expect lay_out([on_grain(10, 80)], plain(80, 10)) is none
  expect lay_out([free(10, 80)], one_way(80, 10)) is none
}

test "a piece can't share even an edge or a corner with a flaw" {
  expect lay_out([free(10, 10)], plain(12, 10, [rect_at(11, 4, 1, 1)])) is not none
  expect lay_out([free(10, 10)], plain(12, 10, [rect_at(10, 4, 1, 1)])) is none
  expect lay_out([free(10, 10)], plain(11, 11, [rect_at(10, 10, 1, 1)])) is none
}

test "four pieces wheel around a flaw in the middle" {
  pieces = [on_grain(60, 40), on_grain(40, 60), on_grain(60, 40), on_grain(40, 60)]
  expect lay_out(pieces, plain(100, 100, [rect_at(41, 41, 18, 18)])) is not none
}

test "another order is tried when the largest piece first doesn't work" {
  pieces = [on_grain(50, 50), on_grain(50, 50), on_grain(20, 100)]
  cloth = plain(100, 100)
  expect place_in_order(pieces, cloth, FreeSpace(cloth), :topmost, :when_needed) is none
  cuts = lay_out(pieces, cloth) else panic("no layout")
  expect cuts[0].piece == on_grain(20, 100)
}

test "the largest piece fits the largest cloth" {
  expect lay_out([free(100_000, 100_000)], plain(100_000, 100_000)) is not none
}

// Cuts a square meter into pieces at random, so they're known to fit on it with nothing to spare.
fn cut_up_square(edit rng: random.Rng, count: Int) -> List<Piece> {
  var pieces: List<Piece> = [on_grain(1_000, 1_000)]
  while pieces.size < count {
    whole = pieces.remove(pieces.find_max_by(piece => area(piece)) else panic("no pieces"))
    percent = 20 + rng.below(61)
    if rng.below(2) == 0 {
      width = whole.width * percent / 100
      pieces += [on_grain(width, whole.length), on_grain(whole.width - width, whole.length)]
    } else {
      length = whole.length * percent / 100
      pieces += [on_grain(whole.width, length), on_grain(whole.width, whole.length - length)]
    }
  }

  rng.shuffle(edit pieces)
  pieces.map(piece => if rng.below(3) == 0 { free(piece.length, piece.width) } else { piece })
}

test "a square that's cut in four is put back together" {
  var rng = random.new(each(0..100))
  expect lay_out(cut_up_square(edit rng, 4), plain(1_000, 1_000)) is not none
}

test "larger projects are laid out when they need three quarters of the cloth" {
  var rng = random.new(each(0..100))
  expect lay_out(cut_up_square(edit rng, each(6, 10, 20, 50)), plain(1_150, 1_150)) is not none
}
