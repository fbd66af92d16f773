// Rectangles on cloth, in whole millimeters. The origin is the cloth's top left corner. x runs
// across the grain, and y runs down along it.

pub const max_millimeters = 100_000  // That's longer than a whole bolt.

pub type Length = Int where 1 <= it <= max_millimeters
pub type Position = Int where 0 <= it <= max_millimeters

pub data Rect { left: Position, top: Position, right: Position, bottom: Position }
  where left < right and top < bottom

pub fn Rect.width(self) -> Length { @right - @left }

pub fn Rect.length(self) -> Length { @bottom - @top }

pub fn Rect.area(self) -> Int { @width() * @length() }

pub fn Rect.contains(self, inner: Rect) -> Bool {
  @left <= inner.left and inner.right <= @right and @top <= inner.top and inner.bottom <= @bottom
}

// Two rectangles that only share an edge or a corner don't overlap.
pub fn Rect.overlaps(self, other: Rect) -> Bool {
  // One test is faster than four, whose outcomes are hard for a processor to predict.
  min(min(other.right - @left, @right - other.left), min(other.bottom - @top, @bottom - other.top))
    > 0
}

// The part that's below the line at `y`, measured from that line, or none if there's no such part.
pub fn Rect.below(self, y: Position) -> Rect? {
  if @bottom <= y { return none }
  Rect { ..self, top: max(@top, y) - y, bottom: @bottom - y }
}
