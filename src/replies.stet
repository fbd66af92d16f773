// Writes the lines that the server sends. Remnants and pieces are written as they are in requests.
import ./geometry { Rect }
import ./name { Name }
import ./offer { Offer }
import ./rejection { Rejection }
import ./sewing { Piece }
import ./stock { Remnant, RemnantId }

pub const ok = "OK\n"
pub const not_saved = "ERR unavailable nothing was saved, so try again later\n"
pub const maybe_saved = "ERR unsure that may or may not have been saved\n"

pub fn rejected(reason: Rejection) -> Text { "ERR {reason.name} {reason.explanation}\n" }

pub fn remnant_line(id: RemnantId, remnant: Remnant) -> Text {
  "REMNANT {remnant_words(id, remnant)}\n"
}

pub fn project_line(name: Name, pieces: [Piece]) -> Text {
  "PROJECT {name} {pieces.map(piece => piece_word(piece)).join(" ")}\n"
}

pub fn sold_line(id: RemnantId) -> Text { "SOLD {id}\n" }

pub fn offer_lines(offer: Offer) -> Text {
  var lines = "OFFER {offer.project_name} {remnant_words(offer.remnant_id, offer.remnant)}\n"
  for cut in offer.cuts {
    direction = if cut.is_turned { "turned" } else { "straight" }
    lines.add("CUT {cut.piece.name} {rect_word(cut.place)} {direction}\n")
  }

  lines + "END\n"
}

fn piece_word(piece: Piece) -> Text {
  grain = if piece.follows_grain { "grain" } else { "free" }
  "{piece.name}:{piece.width}x{piece.length}:{grain}"
}

fn remnant_words(id: RemnantId, remnant: Remnant) -> Text {
  cloth = remnant.cloth
  print = if cloth.is_one_way { "one-way" } else { "plain" }
  flaws = cloth.flaws.map(flaw => " {rect_word(flaw)}").join("")
  "{id} {remnant.name} {cloth.width}x{cloth.length} {print}{flaws}"
}

fn rect_word(rect: Rect) -> Text { "{rect.width()}x{rect.length()}@{rect.left},{rect.top}" }
