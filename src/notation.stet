// What the protocol's words mean, as README.md gives it. Only claims use these definitions, and
// they call none of the code that reads or writes the words.
import ./geometry { Rect }
import ./sewing { Cloth, Piece }
import ./stock { Remnant }

pub spec fn means_number(word: [u8], number: Int) -> Bool {
  word.parse_digits(10) is some(value) and value == number
}

// WIDTHxLENGTH
pub spec fn means_size(word: [u8], width: Int, length: Int) -> Bool {
  parts = word.parts('x')
  parts.size == 2 and means_number(parts[0], width) and means_number(parts[1], length)
}

// X,Y
spec fn means_corner(word: [u8], left: Int, top: Int) -> Bool {
  parts = word.parts(',')
  parts.size == 2 and means_number(parts[0], left) and means_number(parts[1], top)
}

// WIDTHxLENGTH@X,Y
pub spec fn means_rect(word: [u8], rect: Rect) -> Bool {
  parts = word.parts('@')
  parts.size == 2
    and means_size(parts[0], rect.right - rect.left, rect.bottom - rect.top)
    and means_corner(parts[1], rect.left, rect.top)
}

// NAME:WIDTHxLENGTH:grain|free
pub spec fn means_piece(word: [u8], piece: Piece) -> Bool {
  parts = word.parts(':')
  parts.size == 3
    and parts[0] == piece.name
    and means_size(parts[1], piece.width, piece.length)
    and parts[2] == if piece.follows_grain { "grain" } else { "free" }
}

pub spec fn means_pieces(words: [[u8]], pieces: [Piece]) -> Bool {
  words.size == pieces.size and every at, piece in pieces { means_piece(words[at], piece) }
}

// WIDTHxLENGTH plain|one-way FLAW…
pub spec fn means_cloth(size: [u8], print: [u8], flaws: [[u8]], cloth: Cloth) -> Bool {
  means_size(size, cloth.width, cloth.length)
    and print == (if cloth.is_one_way { "one-way" } else { "plain" })
    and flaws.size == cloth.flaws.size
    and every at, flaw in cloth.flaws { means_rect(flaws[at], flaw) }
}

// A name, and then the cloth.
pub spec fn means_remnant(words: [[u8]], remnant: Remnant) -> Bool {
  words.size >= 3
    and words[0] == remnant.name
    and means_cloth(words[1], words[2], words[3..], remnant.cloth)
}

pub spec fn means_publish(words: [[u8]], remnant: Remnant) -> Bool {
  words.size >= 1 and words[0] == "PUBLISH" and means_remnant(words[1..], remnant)
}

pub spec fn means_subscribe(words: [[u8]], name: [u8], pieces: [Piece]) -> Bool {
  words.size >= 3
    and words[0] == "SUBSCRIBE"
    and words[1] == name
    and means_pieces(words[2..], pieces)
}
