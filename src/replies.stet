// Writes the lines that the server sends. Remnants and pieces are written as they are in requests.
import time
import ./geometry { Length, Rect }
import ./hold_feed { HoldNews }
import ./holds { Place }
import ./name { Name }
import ./notation {
  means_corner, means_cut, means_heading, means_offer, means_piece, means_rect, means_remnant,
  means_size,
}
import ./offer { Offer }
import ./projects { Project }
import ./rejection { Rejection }
import ./sewing { Cut, Piece }
import ./stock { Remnant, RemnantId }

pub const ok = "OK\n"
pub const not_saved = "ERR unavailable nothing was saved, so try again later\n"
pub const maybe_saved = "ERR unsure that may or may not have been saved\n"

pub fn rejected(reason: Rejection) -> Text { "ERR {reason.code()} {reason.explanation}\n" }

pub fn goodbye(reason: Rejection) -> Text { "BYE {reason.code()}\n" }

pub fn remnant_line(id: RemnantId, remnant: Remnant) -> Text {
  "REMNANT {id} {remnant_words(remnant)}\n"
}

pub fn project_lines(owned: [(Name, Project)]) -> Text {
  owned.map(((name, project)) => project_line(name, project.pieces)).join("")
}

fn project_line(name: Name, pieces: [Piece]) -> Text {
  "PROJECT {name} {pieces.map(piece => piece_word(piece)).join(" ")}\n"
}

pub fn place_lines(places: [Place]) -> Text { places.map(place => place_line(place)).join("") }

fn place_line(place: Place) -> Text {
  ending = if place.lapses_at is some(moment) { " {time_word(moment)}" } else { "" }
  "PLACE {place.remnant_id} {place.student} {place.number}{ending}\n"
}

pub fn hold_lines(news: [HoldNews]) -> Text { news.map(item => hold_line(item)).join("") }

fn hold_line(news: HoldNews) -> Text {
  match news {
    :held(id, lapses_at) => "HELD {id} {time_word(lapses_at)}\n"
    :released(id) => "RELEASED {id}\n"
  }
}

fn time_word(moment: Moment) -> Text { time.Timestamp.of(moment).format_fixed(0) }

pub fn sold_line(id: RemnantId) -> Text { "SOLD {id}\n" }

pub fn offer_lines(offer: Offer) -> Text {
  // A student who reads these lines gets exactly the layout that was proved good.
  claim means_offer(result, offer)

  lines = [heading(offer)] + offer.cuts.map(cut => cut_line(cut)) + ["END", ""]
  lines.join("\n")
}

fn heading(offer: Offer) -> Text {
  claim means_heading(result, offer) and not result.has('\n')

  "OFFER {offer.project_name} {offer.remnant_id} {remnant_words(offer.remnant)}"
}

fn cut_line(cut: Cut) -> Text {
  claim means_cut(result, cut) and not result.has('\n')

  direction = if cut.is_turned { "turned" } else { "straight" }
  "CUT {cut.piece.name} {rect_word(cut.place)} {direction}"
}

fn piece_word(piece: Piece) -> Text {
  claim means_piece(result, piece)

  grain = if piece.follows_grain { "grain" } else { "free" }
  "{piece.name}:{size_word(piece.width, piece.length)}:{grain}"
}

fn remnant_words(remnant: Remnant) -> Text {
  claim means_remnant(result.parts(' '), remnant) and not result.has('\n')

  cloth = remnant.cloth
  print = if cloth.is_one_way { "one-way" } else { "plain" }
  words: List<Text> = [remnant.name, size_word(cloth.width, cloth.length), print]
  (words + cloth.flaws.map(flaw => rect_word(flaw))).join(" ")
}

fn rect_word(rect: Rect) -> Text {
  claim means_rect(result, rect) and is_one_word(result)

  "{size_word(rect.width(), rect.length())}@{corner_word(rect)}"
}

fn corner_word(rect: Rect) -> Text {
  claim means_corner(result, rect.left, rect.top) and is_one_word(result) and not result.has('@')

  "{rect.left},{rect.top}"
}

fn size_word(width: Length, length: Length) -> Text {
  claim means_size(result, width, length) and is_one_word(result) and not result.has('@')

  "{width}x{length}"
}

spec fn is_one_word(text: [u8]) -> Bool { not text.has(' ') and not text.has('\n') }
