// Rectangles on cloth, in whole millimeters. The origin is the cloth's top left corner. x runs
// across the grain, and y runs down along it.

pub const max_millimeters = 100_000  // That's longer than a whole bolt.

pub type Length = Int where 1 <= it <= max_millimeters
pub type Position = Int where 0 <= it <= max_millimeters

pub data Rect { left: Position, top: Position, right: Position, bottom: Position }
  where left < right and top < bottom

pub fn Rect.width(self) -> Length { @right - @left }

pub fn Rect.length(self) -> Length { @bottom - @top }
