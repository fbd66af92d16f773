// The things that the broker matches.
import ./cutting_rules { is_rest }
import ./geometry { Length, Rect }
import ./name { Name }

// The width is across the grain, and the length is along it. The top of a one-way print is toward
// the top edge.
pub data Cloth { width: Length, length: Length, is_one_way: Bool, flaws: List<Rect> }

// What's left once `cut` millimeters are taken off the top, or none if that's all of it.
pub fn Cloth.below(self, cut: Length) -> Cloth? {
  claim (result is none) == (cut >= @length)
  claim if result is some(rest) { is_rest(rest, self, cut) }

  if cut >= @length { return none }
  Cloth { ..self, length: @length - cut, flaws: @flaws.filter_map(flaw => flaw.below(cut)) }
}

// A pattern piece. If it follows the grain, its length has to run along the cloth's.
pub data Piece { name: Name, width: Length, length: Length, follows_grain: Bool }

// Where to cut a piece. A turn is a quarter turn, so nothing is ever upside down.
pub data Cut { piece: Piece, place: Rect, is_turned: Bool }
