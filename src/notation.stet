// What the protocol's words mean, as README.md gives it. Only claims use these definitions, and
// they call none of the code that reads or writes the words.
import ./geometry { Rect }
import ./offer { Offer }
import ./sewing { Cloth, Cut, Piece }
import ./stock { Remnant }

pub spec fn means_number(word: [u8], number: Int) -> Bool {
  word.parse_digits(10) is some(value) and value == number
}

// WIDTHxLENGTH
pub spec fn means_size(word: [u8], width: Int, length: Int) -> Bool {
  parts = word.parts('x')
  parts.size == 2 and means_number(parts[0], width) and means_number(parts[1], length)
}

// X,Y
pub spec fn means_corner(word: [u8], left: Int, top: Int) -> Bool {
  parts = word.parts(',')
  parts.size == 2 and means_number(parts[0], left) and means_number(parts[1], top)
}

// WIDTHxLENGTH@X,Y
pub spec fn means_rect(word: [u8], rect: Rect) -> Bool {
  parts = word.parts('@')
  parts.size == 2
    and means_size(parts[0], rect.right - rect.left, rect.bottom - rect.top)
    and means_corner(parts[1], rect.left, rect.top)
}

// NAME:WIDTHxLENGTH:grain|free
pub spec fn means_piece(word: [u8], piece: Piece) -> Bool {
  parts = word.parts(':')
  parts.size == 3
    and parts[0] == piece.name
    and means_size(parts[1], piece.width, piece.length)
    and parts[2] == if piece.follows_grain { "grain" } else { "free" }
}

pub spec fn means_pieces(words: [[u8]], pieces: [Piece]) -> Bool {
  words.size == pieces.size and every at, piece in pieces { means_piece(words[at], piece) }
}

// WIDTHxLENGTH plain|one-way FLAW…
pub spec fn means_cloth(size: [u8], print: [u8], flaws: [[u8]], cloth: Cloth) -> Bool {
  means_size(size, cloth.width, cloth.length)
    and print == (if cloth.is_one_way { "one-way" } else { "plain" })
    and flaws.size == cloth.flaws.size
    and every at, flaw in cloth.flaws { means_rect(flaws[at], flaw) }
}

// A name, and then the cloth.
pub spec fn means_remnant(words: [[u8]], remnant: Remnant) -> Bool {
  words.size >= 3
    and words[0] == remnant.name
    and means_cloth(words[1], words[2], words[3..], remnant.cloth)
}

// ## Requests

pub spec fn means_publish(words: [[u8]], remnant: Remnant) -> Bool {
  words.size >= 1 and words[0] == "PUBLISH" and means_remnant(words[1..], remnant)
}

pub spec fn means_subscribe(words: [[u8]], name: [u8], pieces: [Piece]) -> Bool {
  words.size >= 3
    and words[0] == "SUBSCRIBE"
    and words[1] == name
    and means_pieces(words[2..], pieces)
}

// ## Offers

// OFFER PROJECT NUMBER REMNANT
pub spec fn means_heading(line: [u8], offer: Offer) -> Bool {
  words = line.parts(' ')
  words.size >= 3
    and words[0] == "OFFER"
    and words[1] == offer.project_name
    and words[2] == signed_decimal(offer.remnant_id)
    and means_remnant(words[3..], offer.remnant)
}

// CUT PIECE WIDTHxLENGTH@X,Y straight|turned
pub spec fn means_cut(line: [u8], cut: Cut) -> Bool {
  words = line.parts(' ')
  words.size == 4
    and words[0] == "CUT"
    and words[1] == cut.piece.name
    and means_rect(words[2], cut.place)
    and words[3] == if cut.is_turned { "turned" } else { "straight" }
}

// A heading, a line for each cut, and END, each with a newline after it.
pub spec fn means_offer(text: [u8], offer: Offer) -> Bool {
  lines = text.parts('\n')
  lines.size == offer.cuts.size + 3
    and means_heading(lines[0], offer)
    and (every at, cut in offer.cuts { means_cut(lines[at + 1], cut) })
    and lines[lines.size - 2] == "END"
    and lines[lines.size - 1].is_empty()
}

// A student can't read one line as two different cuts.
pub proof fn a_cut_has_one_reading(line: [u8], first: Cut, second: Cut) {
  require means_cut(line, first), means_cut(line, second)
  claim first.piece.name == second.piece.name
  claim first.place == second.place and first.is_turned == second.is_turned
}
