// What a layout has to be like. Only claims use these definitions, and they call none of the code
// that they judge.
import ./geometry { Rect }
import ./sewing { Cloth }

// How far two rectangles run side by side, across the grain and along it. A gap is negative.
spec fn common_width(a: Rect, b: Rect) -> Int { min(a.right, b.right) - max(a.left, b.left) }
spec fn common_length(a: Rect, b: Rect) -> Int { min(a.bottom, b.bottom) - max(a.top, b.top) }

pub spec fn share_cloth(a: Rect, b: Rect) -> Bool {
  common_width(a, b) > 0 and common_length(a, b) > 0
}

// One point of an edge is enough.
pub spec fn touch(a: Rect, b: Rect) -> Bool { common_width(a, b) >= 0 and common_length(a, b) >= 0 }

pub spec fn is_good_cloth(place: Rect, cloth: Cloth) -> Bool {
  place.right <= cloth.width
    and place.bottom <= cloth.length
    and every flaw in cloth.flaws { not touch(place, flaw) }
}
