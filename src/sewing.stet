// The things that the broker matches.
import ./geometry { Length, Rect }

// The width is across the grain, and the length is along it. The top of a one-way print is toward
// the top edge.
pub data Cloth { width: Length, length: Length, is_one_way: Bool, flaws: List<Rect> }
