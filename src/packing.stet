// Lays out a project's pieces on a cloth.
import ./cutting_rules { are_apart, is_good_cloth, is_good_cut, is_good_layout, share_cloth }
import ./free_space { FreeSpace }
import ./geometry { Length, Rect }
import ./sewing { Cloth, Cut, Piece }

// Which pieces are placed first.
type Order = largest | longest | widest | longest_side | grain_first | as_listed | smallest

// Which opening a piece goes in.
type Fit = topmost | leftmost | snuggest

// When a piece is turned, if it may be.
type Turning = when_needed | when_better

// Tries each order with each way of placing a piece, and returns the first layout that works. That
// isn't an exhaustive search, so it can miss a tight fit.
pub fn lay_out(pieces: [Piece], cloth: Cloth) -> List<Cut>? {
  claim if result is some(cuts) { is_good_layout(cuts, pieces, cloth) }

  // A single piece is refused only if there's nowhere at all to cut it.
  claim if pieces.size == 1 and result is none {
    every cut: Cut { not (cut.piece == pieces[0] and is_good_cut(cut, cloth)) }
  }

  if pieces.sum(piece => area(piece)) > cloth.width * cloth.length { return none }

  space = FreeSpace(cloth)
  if pieces.any(piece => place_piece(piece, cloth, space, :topmost, :when_needed) is none) {
    return none
  }

  for turning in Turning.all {
    for fit in Fit.all {
      for order in Order.all {
        ordered = pieces.sorted_by(piece => order.rank(piece))
        if place_in_order(ordered, cloth, copy space, fit, turning) is some(cuts) { return cuts }
      }
    }

    if not pieces.any(piece => may_turn(piece, cloth)) { break }
  }

  none
}

fn area(piece: Piece) -> Int { piece.width * piece.length }

fn may_turn(piece: Piece, cloth: Cloth) -> Bool { not piece.follows_grain and not cloth.is_one_way }

// The lowest rank comes first.
fn Order.rank(self, piece: Piece) -> (Int, Int) {
  match self {
    :largest => (-area(piece), -piece.length)
    :longest => (-piece.length, -piece.width)
    :widest => (-piece.width, -piece.length)
    :longest_side => (-max(piece.width, piece.length), -area(piece))
    :grain_first => (if piece.follows_grain { 0 } else { 1 }, -area(piece))
    :as_listed => (0, 0)
    :smallest => (area(piece), piece.length)
  }
}

// So a project is tried in several orders, unless all its pieces are the same size.
pub proof fn either_piece_gets_to_go_first(first: Piece, second: Piece) {
  require first.width != second.width or first.length != second.length
  claim any order in Order.all { order.rank(first) < order.rank(second) }
}

// The lowest rank is the best.
fn Fit.rank(self, place: Rect, opening: Rect) -> (Int, Int) {
  spare_width = opening.right - place.right
  spare_length = opening.bottom - place.bottom
  match self {
    :topmost => (place.bottom, place.left)
    :leftmost => (place.right, place.top)
    :snuggest => (min(spare_width, spare_length), max(spare_width, spare_length))
  }
}

fn place_in_order(
  pieces: [Piece],
  cloth: Cloth,
  take space: FreeSpace,
  fit: Fit,
  turning: Turning,
) -> List<Cut>? {
  proved require every place: Rect { space.is_free(place) == is_good_cloth(place, cloth) }
  claim if result is some(cuts) {
    cuts.map(cut => cut.piece) == pieces
      and are_apart(cuts)
      and every cut in cuts { is_good_cut(cut, cloth) }
  }

  claim if pieces.size == 1 and result is none {
    every cut: Cut { not (cut.piece == pieces[0] and is_good_cut(cut, cloth)) }
  }

  var cuts = List<Cut>()
  for at, piece in pieces {
    invariant are_apart(cuts) and every cut in cuts { is_good_cut(cut, cloth) }
    invariant every place: Rect {
      if space.is_free(place) {
        is_good_cloth(place, cloth) and every cut in cuts { not share_cloth(cut.place, place) }
      }
    }

    invariant if at == 0 { space == old space }

    cut = try place_piece(piece, cloth, space, fit, turning)
    space.remove(cut.place)
    cuts.push(cut)
  }

  cuts
}

fn place_piece(piece: Piece, cloth: Cloth, space: FreeSpace, fit: Fit, turning: Turning) -> Cut? {
  claim if result is none {
    every cut: Cut {
      not (cut.piece == piece and is_good_cut(cut, cloth) and space.is_free(cut.place))
    }
  }

  straight = best_spot(space, piece.width, piece.length, fit)
  if may_turn(piece, cloth) and (straight is none or turning is :when_better) {
    if best_spot(space, piece.length, piece.width, fit) is some(turned) and turned.beats(straight) {
      return Cut { piece, place: turned.place, is_turned: true }
    }
  }

  Cut { piece, place: (try straight).place, is_turned: false }
}

data Spot { place: Rect, rank: (Int, Int) }

fn Spot.beats(self, rival: Spot?) -> Bool { @rank < (rival else return true).rank }

// A spot is always in the top left corner of its opening.
fn best_spot(space: FreeSpace, width: Length, length: Length, fit: Fit) -> Spot? {
  claim if result is some(spot) {
    space.is_free(spot.place) and spot.place.width() == width and spot.place.length() == length
  } else {
    every opening in space.openings { opening.width() < width or opening.length() < length }
  }

  var best: Spot? = none
  for opening in space.openings {
    if opening.width() < width or opening.length() < length { continue }
    place = Rect { ..opening, right: opening.left + width, bottom: opening.top + length }
    spot = Spot { place, rank: fit.rank(place, opening) }
    if spot.beats(best) { best = spot }
  }

  best
}
