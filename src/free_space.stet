// The part of a cloth that a piece can still be cut from.
import ./cutting_rules { is_good_cloth, share_cloth }
import ./geometry { Rect, max_millimeters }
import ./sewing { Cloth }

// An opening is a free rectangle that can't be made wider or longer. Openings overlap each other,
// so that every free rectangle lies wholly inside one. The method is known as MaxRects.
pub type FreeSpace { pub readonly openings: List<Rect> }

pub spec fn FreeSpace.is_free(self, place: Rect) -> Bool { is_inside_any(place, @openings) }

spec fn is_inside_any(place: Rect, rects: [Rect]) -> Bool {
  any rect in rects { rect.contains(place) }
}

pub fn FreeSpace.new(cloth: Cloth) -> FreeSpace {
  claim every place: Rect { result.is_free(place) == is_good_cloth(place, cloth) }

  whole = Rect { left: 0, top: 0, right: cloth.width, bottom: cloth.length }
  var space = FreeSpace { openings: [whole] }
  for flaw in cloth.flaws { space.remove(with_margin(flaw)) }
  space
}

// Whatever touches a rectangle overlaps the millimeter around it.
fn with_margin(rect: Rect) -> Rect {
  Rect {
    left: max(rect.left - 1, 0),
    top: max(rect.top - 1, 0),
    right: min(rect.right + 1, max_millimeters),
    bottom: min(rect.bottom + 1, max_millimeters),
  }
}

pub fn FreeSpace.remove(edit self, taken: Rect) {
  // What's taken is no longer free, and nothing else is lost.
  claim every place: Rect {
    @is_free(place) == ((old self).is_free(place) and not share_cloth(place, taken))
  }

  // Most of the time goes on comparing openings, and only those that touch `taken` can matter.
  reach = with_margin(taken)
  var nearby = FreeSpace { openings: @openings.filter(opening => opening.overlaps(reach)) }
  @openings.retain(opening => not opening.overlaps(reach))
  nearby.split_openings(taken)
  @openings.append(nearby.openings)
}

fn FreeSpace.split_openings(edit self, taken: Rect) {
  claim every place: Rect {
    @is_free(place) == ((old self).is_free(place) and not share_cloth(place, taken))
  }

  strips = strips_around(taken, @openings)
  @openings.retain(opening => not opening.overlaps(taken))

  // With the largest first, a strip can only be inside one that came before it.
  @add_openings(strips.sorted_by(strip => -strip.area()))
}

// Returns what's left of each opening that `taken` cuts into, on each of its four sides.
fn strips_around(taken: Rect, openings: [Rect]) -> List<Rect> {
  claim every place: Rect {
    is_inside_any(place, result) == is_beside(place, taken, openings)
  }

  var strips = List<Rect>()
  for opening in openings {
    if not opening.overlaps(taken) { continue }
    if opening.left < taken.left { strips.push(Rect { ..opening, right: taken.left }) }
    if taken.right < opening.right { strips.push(Rect { ..opening, left: taken.right }) }
    if opening.top < taken.top { strips.push(Rect { ..opening, bottom: taken.top }) }
    if taken.bottom < opening.bottom { strips.push(Rect { ..opening, top: taken.bottom }) }
  }

  strips
}

spec fn is_beside(place: Rect, taken: Rect, openings: [Rect]) -> Bool {
  not share_cloth(place, taken)
    and any opening in openings { opening.contains(place) and opening.overlaps(taken) }
}

fn FreeSpace.add_openings(edit self, strips: [Rect]) {
  claim every place: Rect {
    @is_free(place) == ((old self).is_free(place) or is_inside_any(place, strips))
  }

  for strip in strips {
    if not @openings.any(opening => opening.contains(strip)) { @openings.push(strip) }
  }
}
