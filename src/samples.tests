// Short ways for tests to make pieces and cloth.
import ./geometry { Length, Position, Rect }
import ./sewing { Cloth, Piece }

pub fn on_grain(width: Length, length: Length) -> Piece {
  Piece { name: "panel", width, length, follows_grain: true }
}

pub fn free(width: Length, length: Length) -> Piece {
  Piece { name: "strap", width, length, follows_grain: false }
}

pub fn plain(width: Length, length: Length, flaws: List<Rect> = []) -> Cloth {
  Cloth { width, length, is_one_way: false, flaws }
}

pub fn one_way(width: Length, length: Length) -> Cloth {
  Cloth { width, length, is_one_way: true, flaws: [] }
}

pub fn rect_at(left: Position, top: Position, width: Length, length: Length) -> Rect {
  Rect { left, top, right: left + width, bottom: top + length }
}
