// What a layout has to be like, and what's left when part of a cloth is sold. Only claims use these
// definitions, and they call none of the code that they judge.
import ./geometry { Rect }
import ./sewing { Cloth, Cut, Piece }

// How far two rectangles run side by side, across the grain and along it. A gap is negative.
spec fn common_width(a: Rect, b: Rect) -> Int { min(a.right, b.right) - max(a.left, b.left) }
spec fn common_length(a: Rect, b: Rect) -> Int { min(a.bottom, b.bottom) - max(a.top, b.top) }

pub spec fn share_cloth(a: Rect, b: Rect) -> Bool {
  common_width(a, b) > 0 and common_length(a, b) > 0
}

// One point of an edge is enough.
pub spec fn touch(a: Rect, b: Rect) -> Bool { common_width(a, b) >= 0 and common_length(a, b) >= 0 }

pub spec fn is_good_cloth(place: Rect, cloth: Cloth) -> Bool {
  place.right <= cloth.width
    and place.bottom <= cloth.length
    and every flaw in cloth.flaws { not touch(place, flaw) }
}

spec fn is_full_size(cut: Cut) -> Bool {
  across = cut.place.right - cut.place.left
  along = cut.place.bottom - cut.place.top
  if cut.is_turned {
    across == cut.piece.length and along == cut.piece.width
  } else {
    across == cut.piece.width and along == cut.piece.length
  }
}

spec fn is_wrongly_turned(cut: Cut, cloth: Cloth) -> Bool {
  cut.is_turned and (cut.piece.follows_grain or cloth.is_one_way)
}

pub spec fn is_good_cut(cut: Cut, cloth: Cloth) -> Bool {
  is_full_size(cut) and not is_wrongly_turned(cut, cloth) and is_good_cloth(cut.place, cloth)
}

pub spec fn are_apart(cuts: [Cut]) -> Bool {
  every later in 0..cuts.size {
    every earlier in 0..later { not share_cloth(cuts[earlier].place, cuts[later].place) }
  }
}

pub spec fn is_good_layout(cuts: [Cut], pieces: [Piece], cloth: Cloth) -> Bool {
  is_permutation(cuts.map(cut => cut.piece), pieces)
    and are_apart(cuts)
    and every cut in cuts { is_good_cut(cut, cloth) }
}

// Whether `rest` is what lies below a cut across `whole`, that far from its top.
pub spec fn is_rest(rest: Cloth, whole: Cloth, cut: Int) -> Bool {
  kept = whole.flaws.filter(flaw => flaw.bottom > cut)
  rest.width == whole.width
    and rest.length == whole.length - cut
    and rest.is_one_way == whole.is_one_way
    and rest.flaws.size == kept.size
    and every at, flaw in rest.flaws { is_moved_up(flaw, kept[at], cut) }
}

spec fn is_moved_up(moved: Rect, flaw: Rect, cut: Int) -> Bool {
  moved.left == flaw.left
    and moved.right == flaw.right
    and moved.top == (if flaw.top < cut { 0 } else { flaw.top - cut })
    and moved.bottom == flaw.bottom - cut
}

// ## The harm that those rules prevent, said of each point of the cloth

spec fn has_square_at(rect: Rect, x: Int, y: Int) -> Bool {
  rect.left <= x < rect.right and rect.top <= y < rect.bottom
}

spec fn has_point(rect: Rect, x: Int, y: Int) -> Bool {
  rect.left <= x <= rect.right and rect.top <= y <= rect.bottom
}

pub proof fn no_square_millimeter_is_used_twice(
  cuts: [Cut],
  first: Size,
  second: Size,
  x: Int,
  y: Int,
) {
  require are_apart(cuts), first < cuts.size, second < cuts.size, first != second
  claim not (has_square_at(cuts[first].place, x, y) and has_square_at(cuts[second].place, x, y))
}

pub proof fn the_scissors_stay_on_sound_cloth(cut: Cut, cloth: Cloth, x: Int, y: Int) {
  require is_good_cut(cut, cloth), has_point(cut.place, x, y)
  claim 0 <= x <= cloth.width and 0 <= y <= cloth.length
  claim every flaw in cloth.flaws { not has_point(flaw, x, y) }
}

spec fn is_flawed_at(cloth: Cloth, x: Int, y: Int) -> Bool {
  any flaw in cloth.flaws { has_square_at(flaw, x, y) }
}

pub proof fn a_cut_neither_hides_a_flaw_nor_makes_one(
  rest: Cloth,
  whole: Cloth,
  cut: Size,
  x: Int,
  y: Size,
) {
  require is_rest(rest, whole, cut)
  claim is_flawed_at(rest, x, y) == is_flawed_at(whole, x, y + cut)
}
